// A list keeps its room when items are removed. So a function that copies a catalog and retains one
// entry returns a short list with room for them all, and that would add up over a call's groups.
// Both calls therefore keep the function's answers through store_answer, which frees that room.

// Adds the next group's answer to those so far. `free_inside` frees the room of any list that the
// package asked for inside an output. What an item holds inside itself is the user's affair.
//
// It's inline so that a caller can see the push, which proves its indexes into the answers.
pub inline fn store_answer<T>(
  edit answers: List<List<T>>,
  take answer: List<T>,
  group_count: Size,
  free_inside: fn(edit T),
) {
  // Freeing room moves the items. The last group's is only one run's, so it's left alone, to keep
  // a call with one group fast.
  if answers.size + 1 < group_count { free_spare_room(edit answer, free_inside) }
  answers.push(answer)
}

// This is a function of its own for its claims, which tell the prover that a stored answer is still
// the one that was returned. Without them, the proofs of apply_traced fail.
fn free_spare_room<T>(edit answer: List<T>, free_inside: fn(edit T)) {
  claim answer.size == old answer.size  // A guard can use this, whatever free_inside does.
  claim identical(answer, old answer)

  answer.shrink_to_fit()
  for edit output in answer { free_inside(edit output) }
}
