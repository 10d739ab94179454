// Compares the traced call with a slow model of its rules, and checks its promises.
import random
import weave { Group, Origin, Output, Selection, TraceFailure }
import ./helpers { Stopped, place_of }
import ./model_helpers { Caller, Small, Steps, ending_of, longer, selected }

// Which sources the function names. It picks them by chance, so it keeps state.
type Habit =
  | shuffles
  | never_goes_back
  | names_any_items
  | rarely_slips  // It mostly changes nothing, so that later groups fail too.

fn answer(edit caller: Caller, part: [Int], habit: Habit) -> List<Output<Int>> {
  caller.given.push(part)
  edit generator = caller.generator
  var named: List<List<Int>> = List.filled_by(part.size, at => [at])
  match habit {
    :shuffles => generator.shuffle(edit named)
    :never_goes_back => named = any_sources(edit generator, part.size)
      .map(sources => (sources.first() else generator.below(part.size), sources))
      .sorted_by(pair => pair.0)
      .map(pair => pair.1)
    :names_any_items => named = any_sources(edit generator, part.size)
    :rarely_slips => for _ in 0..2 {
      at = generator.below(part.size)
      match generator.below(16) {
        0 => fail Stopped { part }
        1 => named[at].push(-1 - generator.below(2))
        2 => named[at].insert(0, part.size + generator.below(2))
        3 => named[at] = []
        4 => named[at] = [generator.below(part.size)]
        else => {}
      }
    }
  }

  List.filled_by(named.size, at => Output {
    item: 1000 * caller.given.size + at,
    sources: named[at],
  })
}

fn any_sources(edit generator: random.Rng, item_count: Size) -> List<List<Int>> {
  output_count = generator.below(2 * item_count + 1)
  List.filled_by(output_count, _ => {
    source_count = generator.below(4)
    List.filled_by(source_count, _ => generator.below(item_count))
  })
}

// The place of each output.
fn model_places(group: Group, outputs: [Output<Int>]) -> List<Size> {
  leads = outputs.map(output => output.sources.first().map(lead => group.places[lead]))
  open = group.places.filter(place => leads.has(place))
  var untaken = copy open, places = List<Size>()
  for at, lead in leads {
    is_new = lead is not none and not leads[..at].has(lead)
    place = if is_new {
      untaken.remove(0)
    } else {
      places.last() else open.first() else group.places[0]
    }

    places.push(place)
  }

  places
}

data Entry { item: Int, origin: Origin, sources: List<Size> }

// Gives every item a place, and sorts them by it.
fn model_entries(
  selection: Selection<Int>,
  habit: Habit,
  may_close: Bool,
  may_grow: Bool,
  edit caller: Caller,
) -> List<Entry> {
  var entries = List<Entry>()
  for place, item in selection.items {
    if not selection.groups.any(group => group.places.has(place)) {
      entries.push(Entry { item, origin: :kept(place), sources: [place] })
    }
  }

  for number, group in selection.groups {
    outputs = answer(edit caller, group.places.map(place => selection.items[place]), habit)
    for at, output in outputs {
      if output.sources.first_where(named => group.places.get(named) is none) is some(source) {
        fail TraceFailure { group, reason: :bad_source(at, source) }
      }
    }

    places = model_places(group, outputs)
    closed = group.places.filter(place => not may_close and not places.has(place))
    grown = places.filter(place => not may_grow and places.count(other => other == place) > 1)
    if (closed + grown).min() is some(place) {
      fail TraceFailure {
        group,
        reason: if closed.has(place) { :would_close(place) } else { :would_grow(place) },
      }
    }

    for at, output in outputs {
      sources = output.sources.map(source => group.places[source])
      entries.push(Entry { item: output.item, origin: :made(places[at], number, at), sources })
    }
  }

  entries.sorted_by(entry => place_of(entry.origin))
}

fn real_entries(
  selection: Selection<Int>,
  habit: Habit,
  may_close: Bool,
  may_grow: Bool,
  edit caller: Caller,
) -> List<Entry> {
  traced = selection.apply_traced(part => answer(edit caller, part, habit), may_close, may_grow)
  expect traced.groups == selection.groups
  expect traced.origins.size == traced.items.size and traced.sources.size == traced.items.size
  List.filled_by(traced.items.size, at => Entry {
    item: traced.items[at],
    origin: traced.origins[at],
    sources: traced.sources[at],
  })
}

fn expect_agreement(items: [Int], steps: Steps, habit: Habit, seed: u64) {
  var caller = Caller { generator: random.new(seed) }
  selection = selected(items, steps, edit caller)
  var model_caller = copy caller
  for may_close in [false, true] {
    for may_grow in [false, true] {
      expect ending_of(() => real_entries(selection, habit, may_close, may_grow, edit caller))
        == ending_of(() => model_entries(selection, habit, may_close, may_grow, edit model_caller))

      expect caller.given == model_caller.given
    }
  }
}

test "any traced call agrees with the model" (
  items: List<Small>,
  steps: Steps,
  habit: Habit,
  seed: u64,
) {
  expect_agreement(items.map(n => n), steps, habit, seed)
}

test "traced calls on a longer list agree with the model" (steps: Steps, seed: u64) {
  for habit in Habit.all {
    expect_agreement(longer, steps, habit, seed)
    expect_agreement(longer, [:by_chance(3), :kept_by_chance, :by_chance(2)], habit, seed)
  }
}

test "every choice of leads for up to five outputs of four items agrees with the model" {
  items = [0, 1, 1, 0, 1, 0, 1]
  ones = weave.select(items).matching(n => n == 1)
  choices: List<List<Int>> = [[], [0], [1], [2], [3]]
  for count in 0..=5 {
    for code in 0..choices.size.pow(count) {
      outputs = List.filled_by(count, at => Output<Int> {
        item: 1,
        sources: choices[code / choices.size.pow(at) % choices.size],
      })

      origins = ones.apply_traced(_ => outputs, may_close: true, may_grow: true).origins
      expect origins.filter(origin => origin is not :kept(_)).map(place_of)
        == model_places(ones.groups[0], outputs)
    }
  }
}

test "if leads never go backward, each output is in its lead's place" (steps: Steps, seed: u64) {
  var caller = Caller { generator: random.new(seed) }
  selection = selected(longer, steps, edit caller)
  for entry in real_entries(selection, :never_goes_back, true, true, edit caller) {
    if entry.sources.first() is some(lead) { expect place_of(entry.origin) == lead }
  }
}

test "a function that only rearranges gets what apply gives" (steps: Steps, seed: u64) {
  var caller = Caller { generator: random.new(seed) }
  selection = selected(longer, steps, edit caller)
  var twin = copy caller
  traced = selection.apply_traced(part => answer(edit caller, part, :shuffles))
  woven = selection.apply(part => answer(edit twin, part, :shuffles).map(output => output.item))
  expect traced.items == woven.items
  expect traced.origins == woven.origins
}

test "a traced function that changes nothing gives back the list" (steps: Steps, seed: u64) {
  var caller = Caller { generator: random.new(seed) }
  traced = selected(longer, steps, edit caller)
    .apply_traced(part => List.filled_by(part.size, at => Output { item: part[at], sources: [at] }))

  expect traced.items == longer
  for place, sources in traced.sources { expect sources == [place] }
}
