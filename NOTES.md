# Notes

## Rules that must always hold
1. Items that I didn't select keep their values and their order among themselves.
2. A function that changes nothing gives me back my original list.
3. Everything that my function returns is in the result once, in the order it was returned, and only in places that its own group vacated.
4. When lengths differ in `apply`, only my policy decides which places close or grow. In a traced call my sources decide, and no place closes or grows unless I allowed that. A call that's refused fails and names the group.
5. The result says truthfully where each of its items came from. A traced result's sources are exactly those that my function named, in order and with repeats, and an unselected item's only source is its own place. A source that isn't one of the group's items fails the call.
6. In a traced call, if my outputs' leads never go backward, each output that has a lead is in its lead's own place.
7. A traced function that only rearranges, naming each item as its own source, gets the items and origins that `apply` gives.
8. Every item that passes my test is selected, and any other selected item is within my counts of one that passed, so with both counts 0 there are no others.
9. A nested selection never takes in an item that the outer one left out, and never mixes two of its groups.
10. Grouping leaves no item out, and puts the items of a group that have the same key together.
11. A group's keys, and a numbered item's position, are true.
12. A failure's message is one line, and I can read each of its group's keys from it exactly. Groups whose `keys` differ never print the same name.
13. The package doesn't panic unless I give it a bad range, whatever my function answers, so I can use it under `must not panic`.
14. Beyond one run of my function, a call's memory grows in proportion to my list and to what my function returned, however long those lists once were. That goes for an output's sources too. What an item holds inside itself is my own affair.

All of these hold even if my function keeps state, as a shuffle does.

## Other rules
- A test or a key is asked about the selected items group by group, when the selection is made. If it fails, it isn't asked again.
- A key's text only names its group. Two keys that differ but print alike make two groups, which their `places` tell apart.
- With `:evenly`, output number k of m goes in the group's place number k × n / m of n, rounded down. So the first place only closes when they all do.
- A message writes a group's size with commas, as in `has 1,200 items`, and its other numbers without.
