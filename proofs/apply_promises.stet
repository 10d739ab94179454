// What's proved of a whole call of apply, beyond the claims in apply.stet.
part of proved

// How many items the place with this rank gets.
pub fn share_size(policy: Policy, place_count: Size, output_count: Size, rank: Size) -> Int {
  require rank < place_count
  require policy != :refuse or output_count == place_count

  // No place closes unless the output is shorter, and none grows unless it's longer.
  claim if output_count >= place_count { result >= 1 }
  claim if output_count <= place_count { 0 <= result <= 1 }

  spec extra = output_count - place_count

  claim if extra < 0 and policy == :first { (result == 0) == (rank < -extra) }
  claim if extra < 0 and policy == :last { (result == 0) == (rank >= output_count) }
  claim if extra > 0 and policy == :first {
    result == if rank == 0 { 1 + extra } else { 1 }
  }

  claim if extra > 0 and policy == :last {
    result == if rank == place_count - 1 { 1 + extra } else { 1 }
  }

  claim if policy == :evenly { 0 <= result - output_count / place_count <= 1 }

  outputs_before(policy, place_count, output_count, rank + 1)
    - outputs_before(policy, place_count, output_count, rank)
}

// What the function returns for each part. A part that isn't listed is left as it is.
pub type Answers = Map<List<Int>, List<Int>>

pub fn apply_by_table(
  selection: Selection<Int>,
  answers: Answers,
  close: Policy,
  grow: Policy,
) -> Woven<Int> {
  claim if succeeds { does_no_harm(result.items, result.origins, selection) }

  woven = selection.apply(part => answers.get(part) else part, close, grow)
  proof keeps_the_rest(woven.origins, selection)
  woven
}

pub fn apply_or_fail(
  selection: Selection<Int>,
  answers: Answers,
  close: Policy,
  grow: Policy,
) -> Woven<Int> {
  selection.apply(part => answers.get(part) else fail Stopped {}, close, grow)
}

// `given` records the argument of each call of the function.
pub fn apply_in_turn(
  selection: Selection<Int>,
  answers: [List<Int>],
  close: Policy,
  grow: Policy,
  edit given: List<List<Int>>,
) -> Woven<Int> {
  require given.is_empty()

  spec groups = selection.groups
  spec parts = groups.map(group => group.places.map(place => selection.items[place]))
  spec fits_due = range_list(0, groups.size)
    .map(number => fit_for(groups[number], answers[number].size, close, grow))

  // The function gets each group's items once and in order, until the call ends.
  claim given.is_prefix_of(parts) and if succeeds { given == parts }

  claim succeeds
    == (answers.size >= groups.size and are_accepted(groups, answers, close, grow, groups.size))

  // Every unselected item and every output is there once, in the place that the policy gives it.
  claim if succeeds {
    is_layout(result.origins, selection.items.size, groups, fits_due)
  }

  // The origins are true.
  claim if succeeds {
    result.groups == groups
      and result.items.size == result.origins.size
      and every at, origin in result.origins {
        match origin {
          :kept(place) => identical(result.items[at], selection.items[place])
          :made(_, group, output) => identical(result.items[at], answers[group][output])
        }
      }
  }

  claim if succeeds { does_no_harm(result.items, result.origins, selection) }

  // The first refusal or failure is the one that's reported, and the function isn't run after it.
  claim if fails LengthMismatch(mismatch) {
    is_first_refusal(mismatch, groups, answers, close, grow, given.size - 1)
  }

  claim if fails Stopped(_) {
    given.size == answers.size + 1 and are_accepted(groups, answers, close, grow, answers.size)
  }

  woven = selection.apply(part => {
    given.push(part)
    answers.get(given.size - 1) else fail Stopped {}
  }, close, grow)

  proof keeps_the_rest(woven.origins, selection)
  woven
}

pub fn apply_unchanged(selection: Selection<Int>, close: Policy, grow: Policy) -> List<Int> {
  claim succeeds and result == selection.items

  woven = selection.apply(part => part, close, grow)
  proof is_the_original(woven.items, woven.origins, selection)
  woven.items
}
