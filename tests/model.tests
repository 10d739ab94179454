// Compares the package, as its users see it, with a slow model that shares none of its code.
import random
import weave { Group, LengthMismatch, Origin, Policy }

// With so few values, tests match often and keys collide.
type Small = Int where 0 <= it <= 7
type Step = at_least(Small) | range(start: Small, count: Small) | by_remainder(Small)
type Steps = List<Step> where it.size <= 4
type Change = unchanged | reversed | doubled | odd_only | emptied | with_total | resized(Small)

fn changed(part: [Int], change: Change) -> List<Int> {
  match change {
    :unchanged => part
    :reversed => part.reversed()
    :doubled => part.flat_map(n => [n, -n])
    :odd_only => part.filter(n => n % 2 == 1)
    :emptied => []
    :with_total => part + [part.sum()]
    :resized(size) => List.filled_by(size, at => 100 * part[0] + at)
  }
}

fn selected(items: [Int], steps: [Step]) -> weave.Selection<Int> {
  var selection = weave.select(items)
  for step in steps {
    selection = match step {
      :at_least(low) => selection.matching(n => n >= low)
      :range(start, count) => selection.range(start, start + count)
      :by_remainder(divisor) => selection.group_by(n => n % (divisor + 1))
    }
  }

  selection
}

// Takes the first step, and then the rest inside each group that it leaves.
fn model_groups(items: [Int], group: Group, steps: [Step]) -> List<Group> {
  if group.places.is_empty() { return [] }
  step = steps.first() else return [group]
  var inner = List<Group>()
  for rank, place in group.places {
    (is_selected, keys) = match step {
      :at_least(low) => (items[place] >= low, group.keys)
      :range(start, count) => (start <= rank < start + count, group.keys)
      :by_remainder(divisor) => (true, group.keys + ["{items[place] % (divisor + 1)}"])
    }

    if not is_selected { continue }
    if not inner.any(other => other.keys == keys) { inner.push(Group { keys, places: [] }) }
    for edit other in inner {
      if other.keys == keys { other.places.push(place) }
    }
  }

  inner.flat_map(other => model_groups(items, other, steps[1..]))
}

// Which of a group's places gets item number `output`.
fn model_rank(policy: Policy, place_count: Int, output_count: Int, output: Int) -> Int {
  match policy {
    :refuse => output
    :first => max(place_count - output_count + output, 0)
    :last => min(output, place_count - 1)
    :evenly => output * place_count / output_count
  }
}

data Entry { place: Int, item: Int, origin: Origin }

// Gives every item a place, and sorts them by it.
fn model_apply(
  items: [Int],
  groups: [Group],
  change: Change,
  close: Policy,
  grow: Policy,
) -> List<Entry> {
  var entries = List<Entry>()
  for place, item in items {
    if not groups.any(group => group.places.has(place)) {
      entries.push(Entry { place, item, origin: :kept(place) })
    }
  }

  for number, group in groups {
    outputs = changed(group.places.map(place => items[place]), change)
    var policy = Policy.refuse
    if outputs.size != group.places.size {
      policy = if outputs.size > group.places.size { grow } else { close }
      if policy == :refuse { fail LengthMismatch { group, returned: outputs.size } }
    }

    for output, item in outputs {
      place = group.places[model_rank(policy, group.places.size, outputs.size, output)]
      entries.push(Entry { place, item, origin: :made(place, number, output) })
    }
  }

  entries.sorted_by(entry => entry.place)
}

fn expect_agreement(items: [Int], steps: [Step], change: Change, close: Policy, grow: Policy) {
  whole = Group { keys: [], places: List.filled_by(items.size, place => place) }
  groups = model_groups(items, whole, steps)
  selection = selected(items, steps)
  expect selection.groups == groups

  var refusal: LengthMismatch? = none, model_refusal: LengthMismatch? = none
  woven = selection.apply(part => changed(part, change), close, grow) catch mismatch {
    refusal = mismatch
    weave.Woven<Int> { items: [], origins: [], groups }
  }

  entries = model_apply(items, groups, change, close, grow) catch mismatch {
    model_refusal = mismatch
    []
  }

  expect refusal == model_refusal
  expect woven.items == entries.map(entry => entry.item)
  expect woven.origins == entries.map(entry => entry.origin)
  expect woven.groups == groups
}

test "any selection, function and policies agree with the model" (
  items: List<Small>,
  steps: Steps,
  change: Change,
) {
  for close in Policy.all {
    for grow in Policy.all {
      expect_agreement(items.map(n => n), steps, change, close, grow)
    }
  }
}

// Generated lists are mostly short, and then little is left after a few steps.
test "nested selections of a longer list agree with the model" (
  seed: u64,
  steps: Steps,
  change: Change,
  close: Policy,
  grow: Policy,
) {
  var generator = random.new(seed)
  expect_agreement(List.filled_by(60, _ => generator.below(12)), steps, change, close, grow)
}

test "every small pair of lengths agrees with the model" {
  for size in 0..=9 {
    items = List.filled_by(size, place => place)
    for returned in 0..=7 {
      for policy in Policy.all {
        expect_agreement(items, [], :resized(returned), policy, policy)
      }
    }
  }
}

test "a function that changes nothing gives back the list, whatever is selected" (
  items: List<Small>,
  steps: Steps,
  close: Policy,
  grow: Policy,
) {
  numbers: List<Int> = items.map(n => n)
  expect selected(numbers, steps).apply(part => part, close, grow).items == numbers
}
