#!/bin/sh
# Checks what another project can call.
. test/new-project.inc

cat > src/main.stet <<'END'
import me/weave

fn main() {
  evens = weave.select([1, 2, 4]).matching(n => n % 2 == 0)
  woven = evens.apply(part => [part.sum()], close: :last)
  Console.print("{woven.groups[0].passing(woven.items, n => n > 0)}")
}
END

# The proof that nothing panics takes each `require` as given. So a user may only be offered the
# functions that README.md describes, and only range may ask anything of its caller. An alias such
# as weave.Group exports its type's pub methods too, so this asks stet for the list.
stet doc me/weave > doc.txt

# This keeps each function's name and every `require`, and drops its signature and its comment.
sed -n 's/^| pub fn //p' doc.txt \
  | sed -e 's| *//.*||' -e 's/ require /#&/' -e 's/[<(][^#]*//' -e 's/#//' \
  | LC_ALL=C sort > offered.txt

diff - offered.txt <<'END'
Selection.apply
Selection.apply_traced
Selection.group_by
Selection.matching
Selection.range require 0 <= start <= end
numbered
select
END

# A group's places are in the original list, so this would panic on the shorter one.
if stet check > checked.txt 2>&1; then
  echo "a user can call Group.passing"
  exit 1
fi

grep 'error: .*passing' checked.txt || { cat checked.txt; exit 1; }
