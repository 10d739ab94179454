# weave
A Stet package that runs any list function on just some of a list's items, or on each group separately, and weaves the output back among the items that were left alone.

Add it with `stet add PATH/TO/weave me/weave`, and write `import me/weave`. demo/main.stet sorts a playlist's unplayed songs and totals a report by customer: `stet run demo/main.stet`.

```stet
numbers = [8, 7, 4, 3, 6, 1]
evens = weave.select(numbers).matching(n => n % 2 == 0)
expect evens.apply(part => part.sorted()).items == [4, 7, 6, 3, 8, 1]

// Reverse the first two even numbers, and separately the first two odd ones.
pairs = weave.select(numbers).group_by(n => n % 2).range(0, 2)
expect pairs.apply(part => part.reversed()).items == [4, 3, 8, 7, 6, 1]

// Add the even numbers' total after the last of them.
woven = evens.apply(part => part + [part.sum()], grow: :last)
expect woven.items == [8, 7, 4, 3, 6, 18, 1]
expect woven.origins[5] == :made(place: 4, group: 0, output: 3)
expect woven.origins[6] == :kept(place: 5)
```

## Selecting
| Call | What it does |
|-|-|
| `weave.select(items)` | Selects the whole list, as one group. |
| `.matching(test)` | Keeps the items that pass. |
| `.range(start, end)` | Keeps each group's items from `start` up to but not including `end`, counting within the group from 0. `end` may be left out, or be past the group's end. It panics unless `0 <= start <= end`. |
| `.group_by(key)` | Splits each group by a key, which can be any value that a Map takes and a string can show. Put an optional key in a tuple or a `data` record. |
| `.apply(function, close, grow)` | Runs the function once on each group, and returns the new `items`, their `origins` and the `groups`. |

Chain these in any order to nest them. A selection can be kept and used again, and the original list never changes. No group is empty, so if nothing is selected the function isn't run. If your test, key or function fails, the call fails in the same way. Time and memory grow in proportion to the list and the output, including its `groups`. Each group has its own copy of the text of all its keys, so keep a key short if you split its group many ways.

## When lengths differ
The output goes into its group's places in order. `close` says what happens if it's shorter, and `grow` if it's longer. Here the dots of `a.b.c.d.e` are replaced by digits:

| Policy | `close`, given `12` | `grow`, given `123456` |
|-|-|-|
| `:first` | `abc1d2e` | `a123b4c5d6e` |
| `:last` | `a1b2cde` | `a1b2c3d456e` |
| `:evenly` | `a1bc2de` | `a12b3c45d6e` |

Both are `:refuse` unless you say otherwise. The call then fails with a `LengthMismatch`, which has the first offending `group`, with its `keys` and `places`, and the number of items `returned`. It prints as `group "ann" has 2 items, but the function returned 3`.

That message is one line. It has each key's text in double quotes, outermost first, as in `group "ann" / "2026"`, and calls a group with no keys `the selection`. Inside the quotes a key is written as it is when you print `keys`, with `\"` for a quote, `\\` for a backslash, `\n` for a line break, `\x09` for a tab, and so on. The `keys` themselves are plain. Like printed keys, the message leaves U+0085, U+2028 and U+2029 unescaped. Stet doesn't end a line at them, but some editors do.

`"{mismatch}"` and `Console.print` give the message exactly. `Log.line` and `Console.line` quote and escape it again, as they do any text. They cut it at 1,000 bytes, and so does a `main` that fails with it.

If your function calls `apply` itself, a mismatch from that inner call passes through unchanged. Its `places` count within the part that your function was given, and its `keys` leave out the outer group's. Chain the selections instead, to have the group named in full.

A policy goes by lengths alone. If your function drops an item, the place that closes is the policy's choice, and needn't be that item's.

## Where each item came from
A *place* is a position in the original list. `origins[i]` is `:kept(place)` if `items[i]` wasn't selected. Otherwise it's `:made(place, group, output)`: item number `output` of what the function returned for `groups[group]`, which was put in `place`.

The package can't see into your function. To learn which item a sort put where, number the items first:

```stet
rows = weave.numbered(["pear", "fig", "date"])
sorted = weave.select(rows).range(1).apply(part => part.sorted_by(row => row.item))
expect sorted.items.map(row => row.place) == [0, 2, 1]
```

## What's proved
- Every unselected item is in the result once, with its value, and they keep their order among themselves.
- A function that changes nothing gives back the original list.
- Everything that the function returns is in the result once, in order, and in the place of its own group that the policy gives it. Nothing else is there.
- `:first` and `:last` close or grow just the places at that end, and with `:evenly` no two places differ by more than one item.
- The function is given each group's items once, in order, and isn't run again after it fails or is refused.
- `apply` fails exactly when the function does or a policy refuses some group's length. A refusal names the first such group.
- Each origin is true of its item, and `numbered` pairs every item with its own position.
- Groups never overlap, and each group of a nested selection lies within one group of the outer one.
- `matching` and `range` select exactly the items that they should, and never split, rename or reorder groups.
- `group_by` leaves no item out, and two items of a group stay together exactly if they have the same key. The new groups follow the order of the outer ones, and then of their first items.
- A group's `keys` are true: `select` gives it none, and each `group_by` adds the text of its items' key.
- Nothing in the package panics, unless a range breaks `0 <= start <= end` or memory runs out. So a program that says `must not panic` can use it, and only has to prove its own code, including its ranges and closures.

proved.stet has the proofs that aren't beside the code.

### Where the proofs stop
They're for calls that end, on lists of Int, with keys that are Int or Text. Your function may keep state, as a shuffle does, or fail. So may a test or a key, but if one of those keeps state, it's only tested that the selected items, the groups and their names follow its answers. That a function which changes nothing gives back the list is proved for `part => part`.

These are only tested too:
- That a test or a key is asked once about each item, in order. tests/model.tests compares those calls, and whole results, with a slow model, using closures that keep state and functions that fail.
- The failure's message. tests/message.tests checks that it's one line, and reads the exact keys back from it, for generated keys and for every character.
- Other types of item and key, the defaults of `end`, `close` and `grow`, and that time grows in proportion to the list. These have examples.
- That another project can be released under `must not panic`. test/must-not-panic.sh releases one.
- That `range` is the only function that asks anything of its caller, which the proof about panics relies on. test/interface.sh lists what another project can call.

A range's bounds are checked at run time, unless your program proves them.
