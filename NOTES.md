# Notes

## Open questions about the spec
- **Should the failure's message escape Unicode's other line separators?** It doesn't, since a key is written as it is when `keys` is printed, which only escapes quotes, backslashes and the characters below a space. So U+0085, U+2028 and U+2029 stay as they are. Stet doesn't end a line at them, but some editors do. Escaping them would make the message spell a key differently from `keys`.

## Rules that must always hold
1. Items that I didn't select keep their values and their order among themselves.
2. A function that changes nothing gives me back my original list.
3. Everything that my function returns is in the result once, in the order it was returned, and only in places that its own group vacated.
4. When lengths differ, only my policy decides which places close or grow. If it refuses, the call fails and names the group.
5. The result says truthfully where each of its items came from.
6. A nested selection never takes in an item that the outer one left out, and never mixes two of its groups.
7. Grouping leaves no item out, and puts the items of a group that have the same key together.
8. A group's keys, and a numbered item's position, are true.
9. These rules hold even if my function keeps state, as a shuffle does.
10. The package doesn't panic unless I give it a bad range, so I can use it under `must not panic`.
11. A failure's message is one line, and I can read each of its group's keys from it exactly. Groups whose `keys` differ never print the same name.

## Other rules
- Groups come in the order in which their keys first appear, and nested groups follow their outer group's order. Narrowing a selection doesn't reorder them.
- A test or a key is asked once about each selected item, group by group, when the selection is made.
- The function isn't run on any group after one that fails or is refused.
- A key's text only names its group. Two keys that differ but print alike make two groups, which their `places` tell apart.
- With `:evenly`, output number k of m goes in the group's place number k × n / m of n, rounded down. So the first place only closes when they all do.
