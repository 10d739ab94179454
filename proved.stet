// This file is only here for its proofs. The package's users can't import it.
must not panic

part proofs/traced

import ./grouping { Group, is_selected }
import ./layout { Origin, is_in_order, is_layout, place_of, ranks_of }
import ./placement { rank_by_leads, ranks_by_leads, rearranged_in_place, rising_leads_stay }
import ./policy { Policy, outputs_before }
import ./weave {
  LengthMismatch, Output, Selection, TraceFailure, Traced, Woven, are_accepted, first_sources,
  fit_for, is_acceptable, is_first_reason, is_first_refusal,
}

// How many items the place with this rank gets.
pub fn share_size(policy: Policy, place_count: Size, output_count: Size, rank: Size) -> Int {
  require rank < place_count
  require policy != :refuse or output_count == place_count

  // No place closes unless the output is shorter, and none grows unless it's longer.
  claim if output_count >= place_count { result >= 1 }
  claim if output_count <= place_count { 0 <= result <= 1 }

  spec extra = output_count - place_count

  claim if extra < 0 and policy == :first { (result == 0) == (rank < -extra) }
  claim if extra < 0 and policy == :last { (result == 0) == (rank >= output_count) }
  claim if extra > 0 and policy == :first {
    result == if rank == 0 { 1 + extra } else { 1 }
  }

  claim if extra > 0 and policy == :last {
    result == if rank == place_count - 1 { 1 + extra } else { 1 }
  }

  claim if policy == :evenly { 0 <= result - output_count / place_count <= 1 }

  outputs_before(policy, place_count, output_count, rank + 1)
    - outputs_before(policy, place_count, output_count, rank)
}

// The claims of range are only proved if something here calls it.
pub fn range(take selection: Selection<Int>, start: Size, count: Size) -> Selection<Int> {
  selection.range(start, start + count)
}

// A function that takes a closure is only proved for the closures that it's given. These look their
// answers up in tables, so they stand for any test and any key.

pub fn matching(
  take selection: Selection<Int>,
  passing: Set<Int>,
  before: Int,
  after: Int,
) -> Selection<Int> {
  spec items = old selection.items
  spec outer = old selection.groups

  // No match is lost, and nothing that was left out comes back.
  claim every place, item in items {
    if is_selected(outer, place) and passing.has(item) { is_selected(result.groups, place) }
  }

  claim every place in 0..items.size {
    if is_selected(result.groups, place) { is_selected(outer, place) }
  }

  // Any other selected item is within the counts of a match.
  claim every place, item in items {
    if is_selected(result.groups, place) and not passing.has(item) {
      any other in 0..items.size {
        is_selected(outer, other)
          and passing.has(items[other])
          and (0 < other - place <= before or 0 < place - other <= after)
      }
    }
  }

  selection.matching(item => passing.has(item), before, after)
}

pub fn group_by(take selection: Selection<Int>, keys: Map<Int, Int>) -> Selection<Int> {
  selection.group_by(item => keys.get(item) else item)
}

// What the function returns for each part. A part that isn't listed is left as it is.
pub type Answers = Map<List<Int>, List<Int>>

pub fn apply(
  selection: Selection<Int>,
  answers: Answers,
  close: Policy,
  grow: Policy,
) -> Woven<Int> {
  claim if succeeds { does_no_harm(result.items, result.origins, selection) }

  woven = selection.apply(part => answers.get(part) else part, close, grow)
  prove every place in 0..selection.items.size {
    is_selected(selection.groups, place) or woven.origins.has(:kept(place))
  }

  woven
}

pub data Stopped {}

// These fail when their tables have no answer.

pub fn matching_or_fail(
  take selection: Selection<Int>,
  answers: Map<Int, Bool>,
  before: Int,
  after: Int,
) -> Selection<Int> {
  selection.matching(item => answers.get(item) else fail Stopped {}, before, after)
}

pub fn group_by_or_fail(take selection: Selection<Int>, keys: Map<Int, Text>) -> Selection<Int> {
  selection.group_by(item => copy keys.get(item) else fail Stopped {})
}

pub fn apply_or_fail(
  selection: Selection<Int>,
  answers: Answers,
  close: Policy,
  grow: Policy,
) -> Woven<Int> {
  selection.apply(part => answers.get(part) else fail Stopped {}, close, grow)
}

// A closure that keeps state, as a shuffle does, can give any answer on any call, or fail. So these
// give out a list of answers in turn, and fail when it runs out.

fn next<T>(edit answers: List<T>) -> T { answers.pop() else fail Stopped {} }

pub fn matching_in_turn(
  take selection: Selection<Int>,
  take answers: List<Bool>,
  before: Int,
  after: Int,
) -> Selection<Int> {
  selection.matching(_ => next(edit answers), before, after)
}

pub fn group_by_in_turn(take selection: Selection<Int>, take answers: List<Int>) -> Selection<Int> {
  selection.group_by(_ => next(edit answers))
}

// `given` records the argument of each call of the function.
pub fn apply_in_turn(
  selection: Selection<Int>,
  answers: [List<Int>],
  close: Policy,
  grow: Policy,
  edit given: List<List<Int>>,
) -> Woven<Int> {
  require given.is_empty()

  spec groups = selection.groups
  spec parts = groups.map(group => group.places.map(place => selection.items[place]))
  spec fits_due = range_list(0, groups.size)
    .map(number => fit_for(groups[number], answers[number].size, close, grow))

  // The function gets each group's items once and in order, until the call ends.
  claim given.is_prefix_of(parts) and if succeeds { given == parts }

  claim succeeds
    == (answers.size >= groups.size and are_accepted(groups, answers, close, grow, groups.size))

  // Every unselected item and every output is there once, in the place that the policy gives it.
  claim if succeeds {
    is_layout(result.origins, selection.items.size, groups, ranks_of(groups, fits_due))
  }

  // The origins are true.
  claim if succeeds {
    result.groups == groups
      and result.items.size == result.origins.size
      and every at, origin in result.origins {
        match origin {
          :kept(place) => identical(result.items[at], selection.items[place])
          :made(_, group, output) => identical(result.items[at], answers[group][output])
        }
      }
  }

  claim if succeeds { does_no_harm(result.items, result.origins, selection) }

  // The first refusal or failure is the one that's reported, and the function isn't run after it.
  claim if fails LengthMismatch(mismatch) {
    is_first_refusal(mismatch, groups, answers, close, grow, given.size - 1)
  }

  claim if fails Stopped(_) {
    given.size == answers.size + 1 and are_accepted(groups, answers, close, grow, answers.size)
  }

  woven = selection.apply(part => {
    given.push(part)
    answers.get(given.size - 1) else fail Stopped {}
  }, close, grow)

  prove every place in 0..selection.items.size {
    is_selected(selection.groups, place) or woven.origins.has(:kept(place))
  }

  woven
}

spec fn does_no_harm(items: [Int], origins: [Origin], selection: Selection<Int>) -> Bool {
  // No unselected item is lost or changed.
  loses_nothing = every place, item in selection.items {
    is_selected(selection.groups, place)
      or any at, origin in origins { origin == :kept(place) and items[at] == item }
  }

  // No selected item is brought back, and no output leaves its own group's places.
  misplaces_nothing = every origin in origins {
    match origin {
      :kept(place) => not is_selected(selection.groups, place)
      :made(place, group, _) => selection.groups[group].places.has(place)
    }
  }

  // Neither the unselected items nor one group's outputs are repeated, or change their order.
  reorders_nothing = every later in 0..origins.size {
    every earlier in 0..later { keep_their_order(origins[earlier], origins[later]) }
  }

  loses_nothing and misplaces_nothing and reorders_nothing
}

spec fn keep_their_order(earlier: Origin, later: Origin) -> Bool {
  match (earlier, later) {
    (:kept(place), :kept(later_place)) => place < later_place
    (:made(_, group, output), :made(_, later_group, later_output)) =>
      group != later_group or output < later_output
    else => true
  }
}

pub fn unchanged(selection: Selection<Int>, close: Policy, grow: Policy) -> List<Int> {
  claim succeeds and result == selection.items

  woven = selection.apply(part => part, close, grow)
  prove every place in 0..selection.items.size {
    is_selected(selection.groups, place) or woven.origins.has(:kept(place))
  }

  prove every number, group in selection.groups {
    every rank, place in group.places { woven.origins.has(:made(place, number, rank)) }
  }

  prove every place in 0..selection.items.size {
    any origin in woven.origins { place_of(origin) == place }
  }

  proof counts_up(woven.origins.map(place_of), selection.items.size)
  prove every at, origin in woven.origins { woven.items[at] == selection.items[place_of(origin)] }
  woven.items
}

// Rising numbers that cover a range, and nothing else, are that range.
proof fn counts_up(numbers: [Int], size: Int) {
  require size >= 0
  require every number in numbers { 0 <= number < size }
  require every number in 0..size { numbers.has(number) }
  require every later in 0..numbers.size {
    every earlier in 0..later { numbers[earlier] < numbers[later] }
  }

  claim numbers.size == size and every at, number in numbers { number == at }

  prove every at in 0..numbers.size { numbers[at] >= at }
  prove every at in 0..numbers.size { numbers.has(at) and numbers[at] == at }
  prove if numbers.size < size { numbers.has(numbers.size) }
}
