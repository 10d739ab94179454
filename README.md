# weave
weave is a Stet package for changing part of a list. You select some of the items, and give it any function from a list to a list. It runs the function on just those items, or on each group of them separately, and weaves the output back among the items that you left alone. So you can sort only a playlist's unplayed songs, or keep running totals for each customer without reordering a report's rows.

## A first program
Make a project and add the package, where `PATH/TO/weave` is this folder:

```sh
stet new playlist tool empty
cd playlist
stet add PATH/TO/weave me/weave
```

Put this in src/main.stet. It sorts the unplayed songs, and leaves the played ones where they are.

```stet file=src/main.stet
import me/weave

data Song { title: Text, is_played: Bool = false }

fn main() {
  songs = [
    Song { title: "Waterloo" },
    Song { title: "Jolene", is_played: true },
    Song { title: "Respect" },
    Song { title: "Africa", is_played: true },
    Song { title: "Heroes" },
  ]

  playlist = weave.select(songs)
    .matching(song => not song.is_played)
    .apply(unplayed => unplayed.sorted_by(song => song.title))

  for song in playlist.items {
    note = if song.is_played { " (played)" } else { "" }
    Console.print("{song.title}{note}")
  }
}
```

Then `stet run` prints:

```text
Heroes
Jolene (played)
Respect
Africa (played)
Waterloo
```

## Choosing `apply` or `apply_traced`
Use `apply` when your function returns as many items as it was given, as a sort or a running total does. The output fills the selected places in order. If it's longer or shorter the call fails, unless you give [a policy](#when-lengths-differ) for which places close or grow. A policy goes by lengths alone, so if you drop an item, the place that closes needn't be that item's.

Use `apply_traced` to drop, repeat or merge items without moving the rest, or to learn which items made an output. Your function names each output's *sources*, so dropping an item closes that item's own place:

```stet
// Drop b from a playlist whose small letters are selected.
playlist = "aaXbYc".char_list()
edited = weave.select(playlist)
  .matching(song => song is 'a'..='z')
  .apply_traced(part => {
    wanted = weave.numbered(part).filter(row => row.item != 'b')
    wanted.map(row => weave.Output { item: row.item, sources: [row.place] })
  }, may_close: true)

expect edited.items == "aaXYc".char_list()
```

This folder has longer programs for both. `stet run demo/main.stet` uses `apply` on a playlist and a report, and `stet run demo/traced.stet` uses `apply_traced`.

## What's proved, in short
For lists of Int, it's proved that:
- The items that you didn't select keep their values and their order.
- Everything that your function returns is in the result once, in order, and in the place that your policy or sources give it.
- A function that changes nothing gives back the original list.
- The result says truthfully where each item came from, and a refused call names the first offending group.
- The package doesn't panic, unless you give it a bad range or memory runs out.

Other types of item, the wording of failures, default arguments, and time and memory are only tested. The [last section](#whats-proved-in-full) has the full list, with its exceptions.

That's enough to start with. The rest of this page has the fine points.

## Selecting
A *place* is a position in the original list, counted from 0.

| Call | What it does |
|-|-|
| `weave.select(items)` | Selects the whole list, as one group. |
| `.matching(test, before, after)` | Keeps the items that pass, and as many [neighbours](#neighbours) on each side as you ask for. |
| `.range(start, end)` | Keeps each group's items from `start` up to but not including `end`, counting within the group from 0. `end` may be left out, or be past the group's end. It panics unless `0 <= start <= end`. |
| `.group_by(key)` | Splits each group by a key, which can be any value that a Map takes and a string can show. Put an optional key in a tuple or a `data` record. |
| `.apply(function, close, grow)` | Runs the function once on each group, and returns the new `items`, their `origins` and the `groups`. |
| `.apply_traced(function, may_close, may_grow)` | Does the same for a function that names each output's sources, and also returns their places, as `sources`. |

Chain `matching`, `range` and `group_by` in any order to nest them. A selection can be kept and used again, and the original list never changes. No group is empty, so if nothing is selected the function isn't run. If your test, key or function fails, the call fails in the same way.

### Neighbours
Give `matching` a count `before` or `after`, and each item that passes brings along that many of the items directly before or after it, whether or not they pass. `stet run demo/neighbours.stet` drops a song with its introduction in this way.

```stet
// Reverse X along with the one letter before it and the two after it.
letters = "abXcde".char_list()
near = weave.select(letters).matching(letter => letter == 'X', before: 1, after: 2)
expect near.groups[0].places == [1, 2, 3, 4]
expect near.apply(part => part.reversed()).items == "adcXbe".char_list()
```

- Both counts are 0 unless you give them. A count of 0 or less adds nothing on its side, and one that reaches past the end of the list stops there.
- A neighbour brings no neighbours of its own, unless it passes too. In every other way it's a selected item like the rest.
- An item that's near several matches is selected once. Separate stretches stay in one group, in their original order.
- The test is asked once about each item, just as it is with no counts.

Distance is counted in places of the original list, even in a nested selection. There, **a match only brings neighbours from its own group.** An item that an earlier step left out, or put in another group, counts toward the distance but isn't brought along. To bring neighbours whatever their keys, call `matching` before `group_by`.

To reach a customer's own next row, however far away it is, group by customer and select again inside your function. The list there has just that customer's rows, so distance is counted among them:

```stet
// Refund a disputed row and that customer's next one.
rows: List<(Text, Text)> = [("ann", "disputed"), ("bo", "train"), ("ann", "fee")]
statement = weave.select(rows).group_by(row => row.0).apply(own_rows => {
  disputed = weave.select(own_rows).matching(row => row.1 == "disputed", after: 1)
  disputed.apply(part => part.map(row => (copy row.0, copy "refunded"))).items
})

expect statement.items == [("ann", "refunded"), ("bo", "train"), ("ann", "refunded")]
```

## When lengths differ
In `apply`, the output goes into its group's places in order. `close` says what happens if it's shorter, and `grow` if it's longer. Here the dots of `a.b.c.d.e` are replaced by digits:

| Policy | `close`, given `12` | `grow`, given `123456` |
|-|-|-|
| `:first` | `abc1d2e` | `a123b4c5d6e` |
| `:last` | `a1b2cde` | `a1b2c3d456e` |
| `:evenly` | `a1bc2de` | `a12b3c45d6e` |

Both are `:refuse` unless you say otherwise. The call then fails with a `LengthMismatch`, which has the first offending `group`, with its `keys` and `places`, and the number of items `returned`. It prints as `group "ann" has 2 items, but the function returned 3`.

That message is one line. It has each key's text in double quotes, outermost first, as in `group "ann" / "2026"`, and calls a group with no keys `the selection`. Inside the quotes a key is written as it is when you print `keys`, with `\"` for a quote, `\\` for a backslash, `\n` for a line break, `\x09` for a tab, and so on. The `keys` themselves are plain. Like printed keys, the message leaves U+0085, U+2028 and U+2029 unescaped. Stet doesn't end a line at them, but some editors do.

`"{mismatch}"` and `Console.print` give the message exactly. `Log.line` and `Console.line` quote and escape it again, as they do any text. They cut it at 1,000 bytes, and so does a `main` that fails with it.

If your function calls `apply` itself, a mismatch from that inner call passes through unchanged. Its `places` count within the part that your function was given, and its `keys` leave out the outer group's. Chain the selections instead, to have the group named in full.

## Where each item came from
`origins[i]` is `:kept(place)` if `items[i]` wasn't selected. Otherwise it's `:made(place, group, output)`: item number `output` of what the function returned for `groups[group]`, which was put in `place`.

The package can't see into your function. To learn which item a sort put where, make a traced call, or number the items first:

```stet
rows = weave.numbered(["pear", "fig", "date"])
sorted = weave.select(rows).range(1).apply(part => part.sorted_by(row => row.item))
expect sorted.items.map(row => row.place) == [0, 2, 1]
```

## Traced calls
Your function gets each group's items as it does from `apply`, and returns a list of `weave.Output { item, sources }`. The sources are none, one or several of the items that it was given, numbered from 0. The first one named is the output's *lead*.

```stet
// Merge each customer's rows into their sum.
sales: List<(Text, Int)> = [("ann", 10), ("bo", 5), ("ann", 3), ("bo", 7), ("ann", 20)]
report = weave.select(sales)
  .group_by(sale => sale.0)
  .apply_traced(rows => {
    total = (copy rows[0].0, rows.sum(sale => sale.1))
    [weave.Output { item: total, sources: List.filled_by(rows.size, at => at) }]
  }, may_close: true)

expect report.items == [("ann", 33), ("bo", 12)]
expect report.sources == [[0, 2, 4], [1, 3]]
```

The result is a `Traced`, whose `items`, `origins` and `groups` mean what they do for `apply`. `sources[i]` has the sources of `items[i]` as places in the original list, in the order named, repeats included. An unselected item's only source is its own place.

### Where outputs go
Within each group:
- A place is *open* if its item leads some output.
- Take the outputs in the order returned. One whose lead hasn't led an earlier output goes in the earliest open place that no such output has yet taken. So a sort moves items among the open places.
- Every other output goes in the same place as the output before it. Outputs with no sources at the very start go in the first open place, or, if none is open, in the group's first place.

So if your leads never go backward, each output that has a lead is in its lead's own place.

### When a traced call fails
A place *closes* if it gets no output, and *grows* if it gets several. Neither is allowed unless you pass `may_close: true` or `may_grow: true`, even if the group's length is unchanged. A place that gets just one output does neither, even if it isn't open, so a strict call may replace a group's only item by an output with no sources. The first group that fails ends the call, with a `TraceFailure` that has the `group` and a `reason`:

| `reason` | What it names | How the failure prints |
|-|-|-|
| `:bad_source(output, source)` | The group's first output with a source that isn't one of its items, and that output's first such source. | `group "bo" has 2 items, but output 1 names item 2` |
| `:would_close(place)` | The group's earliest offending place in the original list, if that one would close. | `group "ann" would close place 2` |
| `:would_grow(place)` | The same, if it would grow. | `the selection would grow place 0` |

A bad source fails the call whatever you allowed, and within a group it comes before a refusal. The message names the group as a `LengthMismatch` does. Your function's own failure passes through unchanged, even if it's from an inner `apply` or `apply_traced`.

## Time and memory
Beyond what your function uses, time and memory grow in proportion to the list and the output. That includes the result's `groups` and a traced call's sources, and it holds however large `before` and `after` are.

- Your function's own memory counts for one group at a time. After that, only what it returned counts, however long those lists once were. So it may copy a large catalog and `retain` one entry, whether for its outputs or for an output's sources.
- What an item holds inside itself is your own affair. If an item is or has a list or a text with spare room, the call may keep that room for every group. Call `shrink_to_fit` on such a list, or `copy` the item, before you return it.
- Each group has its own copy of the text of all its keys, so keep a key short if you split its group many ways.

## Other languages
The package is for Stet callers, and some of its types can't be exported. An `export fn` of yours that fails with a `LengthMismatch` or a `TraceFailure`, or takes a `Policy`, is refused for Python, Rust and Go. Catch the failure, and fail with a type of your own instead:

```stet
pub data Refused { message: Text }

export fn with_evens_replaced(numbers: [Int], others: [Int]) -> List<Int> fails Refused {
  evens = weave.select(numbers).matching(n => n % 2 == 0)
  evens.apply(_ => others).items catch mismatch { fail Refused { message: "{mismatch}" } }
}
```

## What's proved, in full
These rules are proved for calls that end, on lists of Int, with keys that are Int or Text. Your function may fail, or keep state as a shuffle does. [Where the proofs stop](#where-the-proofs-stop) has the exceptions.

**Selecting**
- Groups never overlap, and each group of a nested selection lies within one group of the outer one.
- Of the items already selected, `matching` keeps just those that pass, and their neighbours in the same group. With both counts 0 or less, it keeps just those that pass.
- `range` keeps just each group's items from `start` up to but not including `end`. Neither it nor `matching` splits, renames or reorders groups.
- `group_by` leaves no item out, and two items of a group stay together exactly if they have the same key. The new groups follow the order of the outer ones, and then of their first items.
- A group starts with no `keys`, and each `group_by` adds the text of its first item's key.
- `numbered` pairs every item with its own position.

**Both `apply` and `apply_traced`**
- Every unselected item is in the result once, with its value, and they keep their order among themselves.
- Your function is given each group's items once, in order, and isn't run again after it fails or is refused.
- Everything that it returns is in the result once, in order, and in its own group's places. The result has only those outputs and the unselected items.
- Each origin is true of its item.
- A function that changes nothing gives back the original list. That's proved for `part => part`, and for any traced function that returns each item in turn as its own source.

**`apply`**
- Each output goes where the policy says. `:first` and `:last` close or grow just the places at that end. With `:evenly`, no two places of a group differ by more than one item.
- It fails exactly when your function does or a policy refuses some group's length. A refusal names the first such group.

**`apply_traced`**
- Each output goes where [the rules above](#where-outputs-go) say. If a group's leads never go backward, each of its outputs that has a lead is in its lead's own place.
- The result's sources are exactly those that your function named, and an unselected item's only source is its own place.
- A function that only rearranges, naming each item as its own source, is never refused, and gets the items and origins that a strict `apply` gives.
- It fails exactly when your function does, a source is bad, or a place would close or grow that may not. A `TraceFailure` has the first such group, and the reason that [the table above](#when-a-traced-call-fails) gives.

**Panics**
- Nothing in the package panics, unless a range breaks `0 <= start <= end` or memory runs out. A range's bounds are checked at run time, unless your program proves them.

### Where the proofs stop
The proofs of which items are selected, and how they're grouped and named, need a test or a key whose answer depends on the item alone. It may fail, but it can't keep state or use a port, such as the clock. Ones that keep state are only tested.

These are only tested too:
- That a `LengthMismatch` or a `TraceFailure` from a call inside your function ends the outer call, and passes through unchanged. The proofs only cover failures of your own types.
- That a test or a key is asked once about each item, in order. tests/apply_model.tests compares those calls, and whole results, with a slow model, using closures that keep state and functions that fail. tests/traced_model.tests has a model of the traced call.
- A failure's message, for either call. tests/message.tests checks that it's one line, and reads the exact keys back from it, for generated keys and for every character.
- Other types of item and key, the defaults of `before`, `after`, `end`, `close`, `grow`, `may_close` and `may_grow`, and that time grows in proportion to the list, whatever the counts. These have examples.
- That memory doesn't depend on how long your function's lists once were. tests/memory.tests runs both calls under a memory limit, with spare room in their outputs and sources, and `group_by` with spare room in its keys.
- That a program which says `must not panic` can use the package, and only has to prove its own code, including its ranges and closures. test/must-not-panic.sh releases one.
- That `range` is the only function that asks anything of its caller, which the proof about panics relies on. test/interface.sh lists what another project can call.

### Running the proofs
In this folder, `stet prove proved.stet` proves the whole package. It leaves out the demos, and says so. The proofs that aren't beside the code are in proofs/.

A plain `stet prove` covers the demos too, and prints `Not proved, since this program doesn't build their code` with some lines of grouping.stet and other files. **Those lines are proved.** "This program" is a demo, and the lines are proof steps inside calls that the demo doesn't make. proved.stet makes every call, so both commands prove them there.
