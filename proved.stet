// This file is only here for its proofs. The package's users can't import it.
must not panic

import ./grouping { is_selected }
import ./layout { Origin, place_of }
import ./policy { Policy, outputs_before }
import ./weave { Selection, Woven }

// How many items the place with this rank gets.
pub fn share_size(policy: Policy, place_count: Size, output_count: Size, rank: Size) -> Int {
  require rank < place_count
  require policy != :refuse or output_count == place_count

  // No place closes unless the output is shorter, and none grows unless it's longer.
  claim if output_count >= place_count { result >= 1 }
  claim if output_count <= place_count { 0 <= result <= 1 }

  spec extra = output_count - place_count

  claim if extra < 0 and policy == :first { (result == 0) == (rank < -extra) }
  claim if extra < 0 and policy == :last { (result == 0) == (rank >= output_count) }
  claim if extra > 0 and policy == :first {
    result == if rank == 0 { 1 + extra } else { 1 }
  }

  claim if extra > 0 and policy == :last {
    result == if rank == place_count - 1 { 1 + extra } else { 1 }
  }

  claim if policy == :evenly { 0 <= result - output_count / place_count <= 1 }

  outputs_before(policy, place_count, output_count, rank + 1)
    - outputs_before(policy, place_count, output_count, rank)
}

// The claims of range are only proved if something here calls it.
pub fn range(take selection: Selection<Int>, start: Size, count: Size) -> Selection<Int> {
  selection.range(start, start + count)
}

// A function that takes a closure is only proved for the closures that it's given. These look their
// answers up in tables, so they stand for any test and any key.

pub fn matching(take selection: Selection<Int>, passing: Set<Int>) -> Selection<Int> {
  selection.matching(item => passing.has(item))
}

pub fn group_by(take selection: Selection<Int>, keys: Map<Int, Int>) -> Selection<Int> {
  selection.group_by(item => keys.get(item) else item)
}

// What the function returns for each part. A part that isn't listed is left as it is.
pub type Answers = Map<List<Int>, List<Int>>

pub fn apply(
  selection: Selection<Int>,
  answers: Answers,
  close: Policy,
  grow: Policy,
) -> Woven<Int> {
  // No unselected item is lost or changed.
  claim if succeeds {
    every place, item in selection.items {
      is_selected(selection.groups, place)
        or any at, origin in result.origins { origin == :kept(place) and result.items[at] == item }
    }
  }

  // No selected item is brought back, and no output leaves its own group's places.
  claim if succeeds {
    every origin in result.origins {
      match origin {
        :kept(place) => not is_selected(selection.groups, place)
        :made(place, group, _) => selection.groups[group].places.has(place)
      }
    }
  }

  // Neither the unselected items nor one group's outputs are repeated, or change their order.
  claim if succeeds {
    every later in 0..result.origins.size {
      every earlier in 0..later {
        keep_their_order(result.origins[earlier], result.origins[later])
      }
    }
  }

  woven = selection.apply(part => answers.get(part) else part, close, grow)
  prove every place in 0..selection.items.size {
    is_selected(selection.groups, place) or woven.origins.has(:kept(place))
  }

  woven
}

spec fn keep_their_order(earlier: Origin, later: Origin) -> Bool {
  match (earlier, later) {
    (:kept(place), :kept(later_place)) => place < later_place
    (:made(_, group, output), :made(_, later_group, later_output)) =>
      group != later_group or output < later_output
    else => true
  }
}

pub fn unchanged(selection: Selection<Int>, close: Policy, grow: Policy) -> List<Int> {
  claim succeeds and result == selection.items

  woven = selection.apply(part => part, close, grow)
  prove every place in 0..selection.items.size {
    is_selected(selection.groups, place) or woven.origins.has(:kept(place))
  }

  prove every number, group in selection.groups {
    every rank, place in group.places { woven.origins.has(:made(place, number, rank)) }
  }

  prove every place in 0..selection.items.size {
    any origin in woven.origins { place_of(origin) == place }
  }

  proof counts_up(woven.origins.map(place_of), selection.items.size)
  prove every at, origin in woven.origins { woven.items[at] == selection.items[place_of(origin)] }
  woven.items
}

// Rising numbers that cover a range, and nothing else, are that range.
proof fn counts_up(numbers: [Int], size: Int) {
  require size >= 0
  require every number in numbers { 0 <= number < size }
  require every number in 0..size { numbers.has(number) }
  require every later in 0..numbers.size {
    every earlier in 0..later { numbers[earlier] < numbers[later] }
  }

  claim numbers.size == size and every at, number in numbers { number == at }

  prove every at in 0..numbers.size { numbers[at] >= at }
  prove every at in 0..numbers.size { numbers.has(at) and numbers[at] == at }
  prove if numbers.size < size { numbers.has(numbers.size) }
}
