# Notes

## Open questions about the spec
- **What does "where every output came from" mean for a function that the package can't see into?** A sort or a running total returns plain values, so which input became which output can't be known. An origin says what can be: the original position of an unselected item, or else the group, the position in the function's output and the place that it filled. To follow single items through a function, the caller numbers them first.
- **Should the function run when nothing is selected?** It doesn't, since no place was vacated for its output. So an empty range isn't a way to insert items.
- **Which policies are wanted?** The spec names none. Here the first places, the last places or evenly spread ones close or grow. No policy drops an output or brings back a replaced item, and a call is strict unless it says otherwise.
- **Should a dropped item's own place be the one that closes?** It needn't be, since a policy only sees lengths. Removing repeats from the nonzero items of `[1, 0, 1, 0, 2]` with `close: :last` gives `[1, 0, 2, 0]`, so the 2 moves. Closing the item's own place would need a second kind of call, whose function says which items it kept.
- **Should a range that ends before it starts be empty?** It panics, as the caller's mistake. So `range(1, items.size - 1)`, for all but the first and last, panics on a list of fewer than two items. Treating it as empty would suit that caller, and hide swapped bounds.
- **Should a mismatch from an `apply` inside the function name the outer group too?** It passes through unchanged, like any failure of the function, so a caller can't tell it from the outer call's own. Wrapping it would tell them apart, but callers would have a second type of failure to catch.
- **Should the failure's message escape Unicode's other line separators?** It doesn't, since a key is written as it is when `keys` is printed, which only escapes quotes, backslashes and the characters below a space. So U+0085, U+2028 and U+2029 stay as they are. Stet doesn't end a line at them, but some editors do. Escaping them would make the message spell a key differently from `keys`.

## Rules that must always hold
1. Items that I didn't select keep their values and their order among themselves.
2. A function that changes nothing gives me back my original list.
3. Everything that my function returns is in the result once, in the order it was returned, and only in places that its own group vacated.
4. When lengths differ, only my policy decides which places close or grow. If it refuses, the call fails and names the group.
5. The result says truthfully where each of its items came from.
6. A nested selection never takes in an item that the outer one left out, and never mixes two of its groups.
7. Grouping leaves no item out, and puts the items of a group that have the same key together.
8. A group's keys, and a numbered item's position, are true.
9. These rules hold even if my function keeps state, as a shuffle does.
10. The package doesn't panic unless I give it a bad range, so I can use it under `must not panic`.
11. A failure's message is one line, and I can read each of its group's keys from it exactly. Groups whose `keys` differ never print the same name.

## Other rules
- Groups come in the order in which their keys first appear, and nested groups follow their outer group's order. Narrowing a selection doesn't reorder them.
- A test or a key is asked once about each selected item, group by group, when the selection is made.
- The function isn't run on any group after one that fails or is refused.
- A key's text only names its group. Two keys that differ but print alike make two groups, which their `places` tell apart.
- With `:evenly`, output number k of m goes in the group's place number k × n / m of n, rounded down. So the first place only closes when they all do.
