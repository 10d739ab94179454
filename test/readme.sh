#!/bin/sh
# Runs README.md's first program in a new project, and checks that it prints what's shown there.
. test/new-project.inc

# Prints the block of README.md whose opening fence has this label.
block() { sed -n '\|^```'"$1"'$|,/^```$/p' "$package/README.md" | sed '1d;$d'; }

block 'stet file=src/main.stet' > src/main.stet
stet run > printed.txt
block text | diff - printed.txt
