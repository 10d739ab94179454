# Reviews

## 2027-01-08, at 05701c6
**No bug found.** I tried these from other projects that added the package:
- **200,000 generated cases against a separate model,** written from README.md and NOTES.md. They had Text items, up to four nested steps, closures that keep state, every policy, both calls, and counts, ranges and sources as large as an Int allows. All results, messages and calls of the closures agreed.
- **Other types.** Items were borrowed text, NaN, optionals, `()`, bytes, lists and Frozen values. Keys were borrowed text, lists, tuples, records, decimals, durations, control characters and a text of 300 KB.
- **Other uses.** I reused a selection, made calls inside calls, and passed closures that use ports. Forging a selection, or changing its list while it's in use, doesn't compile. All 17 callers that I tried under `must not panic` were released.
- **1 and 4 million items,** in 14 ways, such as a group for each item, patterned keys, the largest counts and 200 chained steps. Time and memory grew about in proportion, and were at most 4.6 s and 1.8 GB.

### For the owner to decide
README.md documents each of these, but they could hurt a user.
1. **After `group_by`, a match can leave its neighbour behind without warning.** Take the rows `ann disputed`, `bo train`, `ann fee`. Grouping by customer, and then matching the dispute with `after: 1`, selects only row 0, so a refund would miss the fee. Matching first selects rows 0 and 1, so it would refund bo's train. The ticket counts places of the original list, so no count means "this customer's next row". Do you want a way to say that? See also the second question in NOTES.md.
2. **So can a match after an earlier `matching` or `range`.** On `a X b Y`, select the capitals, then match `Y` with `before: 1`, and drop the selection. That gives `a X b`, so the song goes and its introduction stays. The ticket's words would bring `b` too, but rule 6 forbids it. This is the first question in NOTES.md.
3. **A long key is copied into every group inside it.** One key of 10 KB, whose 100,000 items were then grouped singly, took 1.9 GB. With short keys, ten times as many groups took under 0.5 GB.
