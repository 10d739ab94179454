// This file is only here for its proofs. The package's users can't import it.
import ./policy { Policy, outputs_before }
import ./weave { Selection, Woven }

// How many items the place with this rank gets.
pub fn share_size(policy: Policy, place_count: Size, output_count: Size, rank: Size) -> Int {
  require rank < place_count
  require policy != :refuse or output_count == place_count

  // No place closes unless the output is shorter, and none grows unless it's longer.
  claim if output_count >= place_count { result >= 1 }
  claim if output_count <= place_count { 0 <= result <= 1 }

  spec extra = output_count - place_count

  claim if extra < 0 and policy == :first { (result == 0) == (rank < -extra) }
  claim if extra < 0 and policy == :last { (result == 0) == (rank >= output_count) }
  claim if extra > 0 and policy == :first {
    result == if rank == 0 { 1 + extra } else { 1 }
  }

  claim if extra > 0 and policy == :last {
    result == if rank == place_count - 1 { 1 + extra } else { 1 }
  }

  claim if policy == :evenly { 0 <= result - output_count / place_count <= 1 }

  outputs_before(policy, place_count, output_count, rank + 1)
    - outputs_before(policy, place_count, output_count, rank)
}

// A function that takes a closure is only proved for the closures that it's given. These look their
// answers up in tables, so they stand for any test and any key.

pub fn matching(take selection: Selection<Int>, passing: Set<Int>) -> Selection<Int> {
  selection.matching(item => passing.has(item))
}

pub fn group_by(take selection: Selection<Int>, keys: Map<Int, Int>) -> Selection<Int> {
  selection.group_by(item => keys.get(item) else item)
}

// The function's answers. A part that isn't listed is left as it is.
pub type Answers = Map<List<Int>, List<Int>>

pub fn apply(
  selection: Selection<Int>,
  answers: Answers,
  close: Policy,
  grow: Policy,
) -> Woven<Int> {
  selection.apply(part => answers.get(part) else part, close, grow)
}
