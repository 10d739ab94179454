// Compares selecting and apply, as users see them, with a slow model that shares none of its code.
import random
import weave { Group, LengthMismatch, Origin, Policy, Selection }
import ./helpers { Stopped, place_of }
import ./model_helpers { Caller, Small, Step, Steps, ending_of, selected }

type Change =
  | unchanged
  | reversed
  | doubled
  | odd_only
  | emptied
  | with_total
  | resized(Small)
  | shuffled
  | resized_by_chance
  | stopped_by_chance

fn answer(edit caller: Caller, part: [Int], change: Change) -> List<Int> {
  caller.given.push(part)
  match change {
    :unchanged => part
    :reversed => part.reversed()
    :doubled => part.flat_map(n => [n, -n])
    :odd_only => part.filter(n => n % 2 == 1)
    :emptied => []
    :with_total => part + [part.sum()]
    :resized(size) => List.filled_by(size, at => 100 * part[0] + at)
    :shuffled => {
      var order = copy part
      caller.generator.shuffle(edit order)
      order
    }
    :resized_by_chance =>
      List.filled_by(part.size - 1 + caller.generator.below(3), at => 100 * caller.given.size + at)
    :stopped_by_chance => if caller.generator.below(3) == 0 { fail Stopped { part } } else { part }
  }
}

// Takes each step inside every group that the one before it left.
fn model_groups(items: [Int], steps: [Step], edit caller: Caller) -> List<Group> {
  if items.is_empty() { return [] }
  var groups: List<Group> = [Group { keys: [], places: List.filled_by(items.size, place => place) }]
  for step in steps {
    groups = groups.flat_map(group => model_step(items, group, step, edit caller))
  }

  groups
}

fn model_step(items: [Int], group: Group, step: Step, edit caller: Caller) -> List<Group> {
  places = group.places
  match step {
    :at_least(low) => narrowed(group, places.filter(place => items[place] >= low))
    :range(start, count) => narrowed(
      group,
      places.filter(place => start <= places.count(other => other < place) < start + count),
    )
    :by_remainder(divisor) => split(group, places.map(place => items[place] % (divisor + 1)))
    :kept_by_chance => narrowed(group, places.filter(place => caller.roll(items[place], 4) > 0))
    :by_chance(most) => split(group, places.map(place => caller.roll(items[place], most + 1)))
    :near_at_least(low, before, after) =>
      near(group, places.filter(place => items[place] >= low), before, after)
    :near_by_chance(before, after) =>
      near(group, places.filter(place => caller.roll(items[place], 6) == 0), before, after)
  }
}

fn narrowed(group: Group, places: [Size]) -> List<Group> {
  if places.is_empty() { [] } else { [Group { keys: group.keys, places }] }
}

// There's a key for each of the group's places.
fn split(group: Group, keys: [Int]) -> List<Group> {
  var inner = List<Group>()
  for rank, place in group.places {
    name = group.keys + ["{keys[rank]}"]
    if not inner.any(other => other.keys == name) { inner.push(Group { keys: name, places: [] }) }
    for edit other in inner {
      if other.keys == name { other.places.push(place) }
    }
  }

  inner
}

fn near(group: Group, matches: [Size], before: Int, after: Int) -> List<Group> {
  narrowed(group, group.places.filter(place => model_is_near(place, matches, before, after)))
}

fn model_is_near(place: Size, matches: [Size], before: Int, after: Int) -> Bool {
  matches.has(place)
    or matches.any(passed => (place - passed).abs() <= if place < passed { before } else { after })
}

// Which of a group's places gets item number `output`.
fn model_rank(policy: Policy, place_count: Int, output_count: Int, output: Int) -> Int {
  match policy {
    :refuse => output
    :first => max(place_count - output_count + output, 0)
    :last => min(output, place_count - 1)
    :evenly => output * place_count / output_count
  }
}

data Entry { item: Int, origin: Origin }

// Gives every item a place, and sorts them by it.
fn model_entries(
  items: [Int],
  groups: [Group],
  change: Change,
  close: Policy,
  grow: Policy,
  edit caller: Caller,
) -> List<Entry> {
  var entries = List<Entry>()
  for place, item in items {
    if not groups.any(group => group.places.has(place)) {
      entries.push(Entry { item, origin: :kept(place) })
    }
  }

  for number, group in groups {
    outputs = answer(edit caller, group.places.map(place => items[place]), change)
    var policy = Policy.refuse
    if outputs.size != group.places.size {
      policy = if outputs.size > group.places.size { grow } else { close }
      if policy == :refuse { fail LengthMismatch { group, returned: outputs.size } }
    }

    for output, item in outputs {
      place = group.places[model_rank(policy, group.places.size, outputs.size, output)]
      entries.push(Entry { item, origin: :made(place, number, output) })
    }
  }

  entries.sorted_by(entry => place_of(entry.origin))
}

fn real_entries(
  selection: Selection<Int>,
  change: Change,
  close: Policy,
  grow: Policy,
  edit caller: Caller,
) -> List<Entry> {
  woven = selection.apply(part => answer(edit caller, part, change), close, grow)
  expect woven.groups == selection.groups
  expect woven.origins.size == woven.items.size
  List.filled_by(woven.items.size, at => Entry { item: woven.items[at], origin: woven.origins[at] })
}

fn expect_agreement(
  items: [Int],
  steps: [Step],
  change: Change,
  close: Policy,
  grow: Policy,
  seed: u64 = 0,
) {
  var caller = Caller { generator: random.new(seed) }
  var model_caller = Caller { generator: random.new(seed) }
  groups = model_groups(items, steps, edit model_caller)
  selection = selected(items, steps, edit caller)
  expect selection.groups == groups

  expect ending_of(() => real_entries(selection, change, close, grow, edit caller))
    == ending_of(() => model_entries(items, groups, change, close, grow, edit model_caller))

  expect caller.asked == model_caller.asked
  expect caller.given == model_caller.given
}

test "any selection, function and policies agree with the model" (
  items: List<Small>,
  steps: Steps,
  change: Change,
  seed: u64,
) {
  for close in Policy.all {
    for grow in Policy.all {
      expect_agreement(items.map(n => n), steps, change, close, grow, seed)
    }
  }
}

// Generated lists are mostly short, and then little is left after a few steps.
test "nested selections of a longer list agree with the model" (
  seed: u64,
  steps: Steps,
  change: Change,
  close: Policy,
  grow: Policy,
) {
  var generator = random.new(seed)
  expect_agreement(List.filled_by(60, _ => generator.below(12)), steps, change, close, grow, seed)
}

// The groups are small and their items are alike, so the same part gets different answers.
test "closures that keep state or fail agree with the model" (
  seed: u64,
  close: Policy,
  grow: Policy,
) {
  items = List.filled_by(30, place => place % 2)
  for change in [Change.shuffled, :resized_by_chance, :stopped_by_chance] {
    expect_agreement(
      items,
      [:by_chance(3), :kept_by_chance, :by_chance(2)],
      change,
      close,
      grow,
      seed,
    )
  }
}

test "shuffling large groups agrees with the model" {
  items = List.filled_by(2000, place => place)
  expect_agreement(items, [:kept_by_chance, :by_chance(2)], :shuffled, :refuse, :refuse)
}

test "every small pair of lengths agrees with the model" {
  for size in 0..=9 {
    items = List.filled_by(size, place => place)
    for returned in 0..=7 {
      for policy in Policy.all {
        expect_agreement(items, [], :resized(returned), policy, policy)
      }
    }
  }
}

test "every choice of matches among six items, with every count, agrees with the model" {
  outer_steps: List<List<Step>> = [[], [:kept_by_chance], [:by_chance(1)]]
  for code in 0..64 {
    items = List.filled_by(6, place => (code >> place) & 1)
    for outer in outer_steps {
      for before in -1..=6 {
        for after in -1..=6 {
          steps = outer + [Step.near_at_least(1, before, after)]
          expect_agreement(items, steps, :reversed, :refuse, :refuse, u64(code))
        }
      }
    }
  }
}

test "a function that changes nothing gives back the list, whatever is selected" (
  items: List<Small>,
  steps: Steps,
  close: Policy,
  grow: Policy,
  seed: u64,
) {
  numbers: List<Int> = items.map(n => n)
  var caller = Caller { generator: random.new(seed) }
  expect selected(numbers, steps, edit caller).apply(part => part, close, grow).items == numbers
}
