# Reviews

## 2027-01-08, at 05701c6
**No bug found.** I tried these from other projects that added the package:
- **200,000 generated cases against a separate model,** written from README.md and NOTES.md. They had Text items, up to four nested steps, closures that keep state, every policy, both calls, and counts, ranges and sources as large as an Int allows. All results, messages and calls of the closures agreed.
- **Other types.** Items were borrowed text, NaN, optionals, `()`, bytes, lists and Frozen values. Keys were borrowed text, lists, tuples, records, decimals, durations, control characters and a text of 300 KB.
- **Other uses.** I reused a selection, made calls inside calls, and passed closures that use ports. Forging a selection, or changing its list while it's in use, doesn't compile. All 17 callers that I tried under `must not panic` were released.
- **1 and 4 million items,** in 14 ways, such as a group for each item, patterned keys, the largest counts and 200 chained steps. Time and memory grew about in proportion, and were at most 4.6 s and 1.8 GB.

### For the owner to decide
README.md documents each of these, but they could hurt a user.
1. **After `group_by`, a match can leave its neighbour behind without warning.** Take the rows `ann disputed`, `bo train`, `ann fee`. Grouping by customer, and then matching the dispute with `after: 1`, selects only row 0, so a refund would miss the fee. Matching first selects rows 0 and 1, so it would refund bo's train. The ticket counts places of the original list, so no count means "this customer's next row". Do you want a way to say that? See also the second question in NOTES.md.
2. **So can a match after an earlier `matching` or `range`.** On `a X b Y`, select the capitals, then match `Y` with `before: 1`, and drop the selection. That gives `a X b`, so the song goes and its introduction stays. The ticket's words would bring `b` too, but rule 6 forbids it. This is the first question in NOTES.md.
3. **A long key is copied into every group inside it.** One key of 10 KB, whose 100,000 items were then grouped singly, took 1.9 GB. With short keys, ten times as many groups took under 0.5 GB.

## 2027-01-08, a second review, at f2b39ba
**No bug found.** I looked where the review above didn't, again from other projects:
- **Callers built as JavaScript and as Wasm.** Each agreed with a new model on 1.3 million cases, which were enumerated and not drawn. They had every pair of policies for up to 40 places and 80 outputs, every sequence of up to 6 leads on up to 4 places, and every way to leave out, match and split in two a list of up to 6 items. Counts and ranges included 2^32, 2^53 and the largest Int.
- **Tasks and constants.** 200 tasks shared one selection, with functions that slept. I also had a function start tasks, reused a selection after an isolated panic, and computed a `const` with the package.
- **Failures.** 3 million calls, of which 2.4 million failed partway, took no more memory than 10,000 did. An inner call's failure passed unchanged through either call, and through a test or a key.
- **More keys.** Recursive variants, big integers, i128s, distant Moments and types with their own `Shown` all grouped rightly. Six kinds of key that a weak hash would confuse stayed fast at 400,000 groups. A key or an output that borrows a reused buffer doesn't compile.
- **Lopsided work on 1 and 4 million items,** in 9 ways, such as one place that gets every output, one output with every source, and one huge group among tiny ones. Each grew about in proportion, to at most 2.4 s and 0.8 GB.

### For the owner to decide
1. **An output's spare room counts toward memory, which README.md doesn't say.** Group the numbers 0 to 9,999 singly, and have the function copy a catalog of 50,000 Ints, `retain` one and return that list. The result is right, but its 10,000 Ints take 3.8 GB to make. `apply_traced` took 1.5 GB for 1,000 such groups. The same function takes at most 13 MB under `flat_map`, or if it returns a new list. README.md has memory grow with "the list and the output". I didn't count this as a bug, since the function allocates that room, and a plain `map` holds it too. Should the package release it, or README.md warn of it?
2. **A caller can't export some of the package's types to Python, Rust or Go.** An `export fn` that `fails weave.LengthMismatch` builds for C and JavaScript. For those three it's refused as not-exportable, since its `Group` "isn't pub, or is in a private module". Python refuses a `weave.Policy` parameter too. Failing with a type of the caller's own does build for Python. README.md only promises use from Stet.

Three documented gaps behaved as README.md says, and an earlier ticket settled the first two:
- `range(1, items.size)` panics on an empty list.
- A failure from an inner call names `the selection` and place 1 for what was customer bo's row 3.
- When `main` fails with a mismatch, a key of 1,000 bytes crowds out the inner keys and both counts.
