// A list keeps its room when items are removed. So a function that copies a catalog and retains one
// entry returns a short list with room for them all, and that would add up over a call's groups.
// Both calls therefore keep the function's answers through store_answer, which frees that room.

// Adds the next group's answer to those so far. `free_inside` frees the room of any list that the
// package asked for inside an output. What an item holds inside itself is the user's affair.
//
// Its shape is for the prover, in two ways:
// - The answer is stored before its room is freed. The other way round, it takes a long and
//   unsteady search to show that the stored answers are the ones that the function returned.
// - It's inline, and leaves the test for the last group to free_spare_room. A caller then sees one
//   push and one edit of the newest answer, which is what proves its indexes into the answers.
pub inline fn store_answer<T>(
  edit answers: List<List<T>>,
  take answer: List<T>,
  group_count: Size,
  free_inside: fn(edit T),
) {
  number = answers.size
  answers.push(answer)
  free_spare_room(edit answers[number], free_inside, is_last: number + 1 == group_count)
}

fn free_spare_room<T>(edit answer: List<T>, free_inside: fn(edit T), is_last: Bool) {
  claim answer.size == old answer.size  // A guard can use this, whatever free_inside does.
  claim identical(answer, old answer)

  // Freeing room moves the items. The last group's is only one run's, so it's left alone, to keep
  // a call with one group fast.
  if is_last { return }
  answer.shrink_to_fit()
  for edit output in answer { free_inside(edit output) }
}
