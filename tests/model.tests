// Compares the package, as its users see it, with a slow model that shares none of its code.
import random
import weave { Group, LengthMismatch, Origin, Policy }

// With so few values, tests match often and keys collide.
pub type Small = Int where 0 <= it <= 7

pub type Step =
  | at_least(Small)
  | range(start: Small, count: Small)
  | by_remainder(Small)
  | kept_by_chance
  | by_chance(Small)
  | near_at_least(low: Small, before: Int, after: Int)
  | near_by_chance(before: Small, after: Small)

pub type Steps = List<Step> where it.size <= 4

type Change =
  | unchanged
  | reversed
  | doubled
  | odd_only
  | emptied
  | with_total
  | resized(Small)
  | shuffled
  | resized_by_chance
  | stopped_by_chance

pub data Stopped { part: List<Int> }

// The state of a user's closures. The package and the model each get their own, so they only agree
// if they make the same calls in the same order.
pub data Caller { generator: random.Rng, asked: List<Int> = [], given: List<List<Int>> = [] }

fn Caller.roll(edit self, item: Int, sides: Int) -> Int {
  @asked.push(item)
  @generator.below(sides)
}

fn Caller.changed(edit self, part: [Int], change: Change) -> List<Int> {
  @given.push(part)
  match change {
    :unchanged => part
    :reversed => part.reversed()
    :doubled => part.flat_map(n => [n, -n])
    :odd_only => part.filter(n => n % 2 == 1)
    :emptied => []
    :with_total => part + [part.sum()]
    :resized(size) => List.filled_by(size, at => 100 * part[0] + at)
    :shuffled => {
      var order = copy part
      @generator.shuffle(edit order)
      order
    }
    :resized_by_chance =>
      List.filled_by(part.size - 1 + @generator.below(3), at => 100 * @given.size + at)
    :stopped_by_chance => if @generator.below(3) == 0 { fail Stopped { part } } else { part }
  }
}

pub fn selected(items: [Int], steps: [Step], edit caller: Caller) -> weave.Selection<Int> {
  from items

  var selection = weave.select(items)
  for step in steps {
    selection = match step {
      :at_least(low) => selection.matching(n => n >= low)
      :range(start, count) => selection.range(start, start + count)
      :by_remainder(divisor) => selection.group_by(n => n % (divisor + 1))
      :kept_by_chance => selection.matching(n => caller.roll(n, 4) > 0)
      :by_chance(most) => selection.group_by(n => caller.roll(n, most + 1))
      :near_at_least(low, before, after) => selection.matching(n => n >= low, before, after)
      :near_by_chance(before, after) =>
        selection.matching(n => caller.roll(n, 6) == 0, before, after)
    }
  }

  selection
}

// Takes each step inside every group that the one before it left.
fn model_groups(items: [Int], steps: [Step], edit caller: Caller) -> List<Group> {
  if items.is_empty() { return [] }
  var groups: List<Group> = [Group { keys: [], places: List.filled_by(items.size, place => place) }]
  for step in steps {
    groups = groups.flat_map(group => model_step(items, group, step, edit caller))
  }

  groups
}

fn model_step(items: [Int], group: Group, step: Step, edit caller: Caller) -> List<Group> {
  matches = group.places.filter(place => match step {
    :near_at_least(low, _, _) => items[place] >= low
    :near_by_chance(_, _) => caller.roll(items[place], 6) == 0
    else => false
  })

  var inner = List<Group>()
  for rank, place in group.places {
    (is_selected, keys) = match step {
      :at_least(low) => (items[place] >= low, group.keys)
      :range(start, count) => (start <= rank < start + count, group.keys)
      :by_remainder(divisor) => (true, group.keys + ["{items[place] % (divisor + 1)}"])
      :kept_by_chance => (caller.roll(items[place], 4) > 0, group.keys)
      :by_chance(most) => (true, group.keys + ["{caller.roll(items[place], most + 1)}"])
      :near_at_least(_, before, after) => (model_is_near(place, matches, before, after), group.keys)
      :near_by_chance(before, after) => (model_is_near(place, matches, before, after), group.keys)
    }

    if not is_selected { continue }
    if not inner.any(other => other.keys == keys) { inner.push(Group { keys, places: [] }) }
    for edit other in inner {
      if other.keys == keys { other.places.push(place) }
    }
  }

  inner
}

fn model_is_near(place: Size, matches: [Size], before: Int, after: Int) -> Bool {
  matches.has(place)
    or matches.any(passed => (place - passed).abs() <= if place < passed { before } else { after })
}

// Which of a group's places gets item number `output`.
fn model_rank(policy: Policy, place_count: Int, output_count: Int, output: Int) -> Int {
  match policy {
    :refuse => output
    :first => max(place_count - output_count + output, 0)
    :last => min(output, place_count - 1)
    :evenly => output * place_count / output_count
  }
}

data Entry { place: Int, item: Int, origin: Origin }

// Gives every item a place, and sorts them by it.
fn model_apply(
  items: [Int],
  groups: [Group],
  change: Change,
  close: Policy,
  grow: Policy,
  edit caller: Caller,
) -> List<Entry> {
  var entries = List<Entry>()
  for place, item in items {
    if not groups.any(group => group.places.has(place)) {
      entries.push(Entry { place, item, origin: :kept(place) })
    }
  }

  for number, group in groups {
    outputs = caller.changed(group.places.map(place => items[place]), change)
    var policy = Policy.refuse
    if outputs.size != group.places.size {
      policy = if outputs.size > group.places.size { grow } else { close }
      if policy == :refuse { fail LengthMismatch { group, returned: outputs.size } }
    }

    for output, item in outputs {
      place = group.places[model_rank(policy, group.places.size, outputs.size, output)]
      entries.push(Entry { place, item, origin: :made(place, number, output) })
    }
  }

  entries.sorted_by(entry => entry.place)
}

type Ending = returned | refused(LengthMismatch) | stopped(Stopped)

fn expect_agreement(
  items: [Int],
  steps: [Step],
  change: Change,
  close: Policy,
  grow: Policy,
  seed: u64 = 0,
) {
  var caller = Caller { generator: random.new(seed) }
  var model_caller = Caller { generator: random.new(seed) }
  groups = model_groups(items, steps, edit model_caller)
  selection = selected(items, steps, edit caller)
  expect selection.groups == groups

  var ending = Ending.returned, model_ending = Ending.returned
  woven = selection.apply(part => caller.changed(part, change), close, grow) catch problem {
    ending = match problem {
      LengthMismatch(mismatch) => :refused(mismatch)
      Stopped(stopped) => :stopped(stopped)
    }

    weave.Woven<Int> { items: [], origins: [], groups }
  }

  entries = model_apply(items, groups, change, close, grow, edit model_caller) catch problem {
    model_ending = match problem {
      LengthMismatch(mismatch) => :refused(mismatch)
      Stopped(stopped) => :stopped(stopped)
    }

    []
  }

  expect ending == model_ending
  expect caller.asked == model_caller.asked
  expect caller.given == model_caller.given
  expect woven.items == entries.map(entry => entry.item)
  expect woven.origins == entries.map(entry => entry.origin)
  expect woven.groups == groups
}

test "any selection, function and policies agree with the model" (
  items: List<Small>,
  steps: Steps,
  change: Change,
  seed: u64,
) {
  for close in Policy.all {
    for grow in Policy.all {
      expect_agreement(items.map(n => n), steps, change, close, grow, seed)
    }
  }
}

// Generated lists are mostly short, and then little is left after a few steps.
test "nested selections of a longer list agree with the model" (
  seed: u64,
  steps: Steps,
  change: Change,
  close: Policy,
  grow: Policy,
) {
  var generator = random.new(seed)
  expect_agreement(List.filled_by(60, _ => generator.below(12)), steps, change, close, grow, seed)
}

// The groups are small and their items are alike, so the same part gets different answers.
test "closures that keep state or fail agree with the model" (
  seed: u64,
  close: Policy,
  grow: Policy,
) {
  items = List.filled_by(30, place => place % 2)
  for change in [Change.shuffled, :resized_by_chance, :stopped_by_chance] {
    expect_agreement(
      items,
      [:by_chance(3), :kept_by_chance, :by_chance(2)],
      change,
      close,
      grow,
      seed,
    )
  }
}

test "shuffling large groups agrees with the model" {
  items = List.filled_by(2000, place => place)
  expect_agreement(items, [:kept_by_chance, :by_chance(2)], :shuffled, :refuse, :refuse)
}

test "every small pair of lengths agrees with the model" {
  for size in 0..=9 {
    items = List.filled_by(size, place => place)
    for returned in 0..=7 {
      for policy in Policy.all {
        expect_agreement(items, [], :resized(returned), policy, policy)
      }
    }
  }
}

test "every choice of matches among six items, with every count, agrees with the model" {
  outer_steps: List<List<Step>> = [[], [:kept_by_chance], [:by_chance(1)]]
  for code in 0..64 {
    items = List.filled_by(6, place => (code >> place) & 1)
    for outer in outer_steps {
      for before in -1..=6 {
        for after in -1..=6 {
          steps = outer + [Step.near_at_least(1, before, after)]
          expect_agreement(items, steps, :reversed, :refuse, :refuse, u64(code))
        }
      }
    }
  }
}

test "a function that changes nothing gives back the list, whatever is selected" (
  items: List<Small>,
  steps: Steps,
  close: Policy,
  grow: Policy,
  seed: u64,
) {
  numbers: List<Int> = items.map(n => n)
  var caller = Caller { generator: random.new(seed) }
  expect selected(numbers, steps, edit caller).apply(part => part, close, grow).items == numbers
}
