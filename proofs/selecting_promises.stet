// What's proved of matching, range and group_by, beyond the claims in weave.stet.
part of proved

// The claims of range are only proved if something here calls it.
pub fn range_of_count(take selection: Selection<Int>, start: Size, count: Size) -> Selection<Int> {
  selection.range(start, start + count)
}

pub fn matching_by_table(
  take selection: Selection<Int>,
  passing: Set<Int>,
  before: Int,
  after: Int,
) -> Selection<Int> {
  spec items = old selection.items
  spec outer = old selection.groups

  // No match is lost, and nothing that was left out comes back.
  claim every place, item in items {
    if is_selected(outer, place) and passing.has(item) { is_selected(result.groups, place) }
  }

  claim every place in 0..items.size {
    if is_selected(result.groups, place) { is_selected(outer, place) }
  }

  // Any other selected item is within the counts of a match.
  claim every place, item in items {
    if is_selected(result.groups, place) and not passing.has(item) {
      any other in 0..items.size {
        is_selected(outer, other)
          and passing.has(items[other])
          and (0 < other - place <= before or 0 < place - other <= after)
      }
    }
  }

  selection.matching(item => passing.has(item), before, after)
}

pub fn group_by_table(take selection: Selection<Int>, keys: Map<Int, Int>) -> Selection<Int> {
  selection.group_by(item => keys.get(item) else item)
}

pub fn matching_or_fail(
  take selection: Selection<Int>,
  answers: Map<Int, Bool>,
  before: Int,
  after: Int,
) -> Selection<Int> {
  selection.matching(item => answers.get(item) else fail Stopped {}, before, after)
}

pub fn group_by_or_fail(take selection: Selection<Int>, keys: Map<Int, Text>) -> Selection<Int> {
  selection.group_by(item => copy keys.get(item) else fail Stopped {})
}

// Fails when the answers run out.
fn next<T>(edit answers: List<T>) -> T { answers.pop() else fail Stopped {} }

pub fn matching_in_turn(
  take selection: Selection<Int>,
  take answers: List<Bool>,
  before: Int,
  after: Int,
) -> Selection<Int> {
  selection.matching(_ => next(edit answers), before, after)
}

pub fn group_by_in_turn(take selection: Selection<Int>, take answers: List<Int>) -> Selection<Int> {
  selection.group_by(_ => next(edit answers))
}
