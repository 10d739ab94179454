# The scripts here start by reading this. It leaves them in a new project that has added the
# package as me/weave, with the package's own folder in $package. The project is removed on exit.
set -eu

package=$PWD
project=$(mktemp -d)
trap 'rm -rf "$project"' EXIT
cd "$project"
stet new . tool empty > /dev/null
stet add "$package" me/weave > added.txt 2>&1 || { cat added.txt; exit 1; }
