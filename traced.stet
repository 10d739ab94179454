// The traced call, whose function says which items each of its outputs came from.
part of weave

// An output of a traced call's function. Its sources are the items that it came from, numbered from
// 0 within the group. The first of them is its lead, which decides where it goes.
pub data Output<T> { item: T, sources: List<Int> }

// Like a Woven, but `sources[i]` also has the places in the original list of `items[i]`'s sources,
// in the order named. An unselected item's only source is its own place.
pub data Traced<T> {
  items: List<T>,
  origins: List<Origin>,
  groups: List<Group>,
  sources: List<List<Size>>,
}

// The first group whose outputs a traced call couldn't accept.
pub data TraceFailure { group: Group, reason: TraceReason }

// - `:bad_source(output, source)`: that output names a source that isn't one of the group's items.
// - `:would_close(place)`: that place in the original list would get no output, and may not close.
// - `:would_grow(place)`: it would get several, and may not grow.
pub type TraceReason =
  | bad_source(output: Size, source: Int)
  | would_close(place: Size)
  | would_grow(place: Size)

// Like apply, but transform names the sources of each output, and their leads decide which of the
// group's places they go in. Unless `may_close` or `may_grow` allows otherwise, each place has to
// get just one output. The first failure ends the call.
pub fn Selection.apply_traced<T: Copy, E>(
  self,
  // It may call this itself.
  transform: fn(take List<T>) -> List<Output<T>> fails E | TraceFailure,
  may_close: Bool = false,
  may_grow: Bool = false,
) -> Traced<T> fails TraceFailure | E {
  var outputs = List<List<Output<T>>>(), placements = List<Placement>()
  for done, group in @groups {
    // These three don't depend on the function, and prove the guards below for any that's passed.
    invariant outputs.size == done and placements.size == done
    invariant every number in 0..done {
      placements[number].leads.size == outputs[number].size
        and placements[number].suits(@groups[number])
    }

    invariant every number in 0..done { name_real_items(outputs[number], @groups[number]) }

    invariant every number in 0..done {
      placements[number].leads == first_sources(outputs[number])
        and is_acceptable(@groups[number], outputs[number], may_close, may_grow)
    }

    answer = transform(group.places.map(place => @items[place]))
    store_answer(
      edit outputs,
      answer,
      @groups.size,
      (edit output) => output.sources.shrink_to_fit(),
    )
    placements.push(place_answer(group, outputs[done], may_close, may_grow))
  }

  origins = lay_out_by_leads(@items.size, @groups, placements)

  // The outputs are scattered in memory, so one pass over them is faster than two.
  var items = List<T>(), sources = List<List<Size>>()
  items.reserve(origins.size)
  sources.reserve(origins.size)
  for origin in origins {
    match origin {
      :kept(place) => {
        items.push(@items[place])
        sources.push([place])
      }
      :made(_, group, number) => {
        output = outputs[group][number]
        items.push(output.item)
        sources.push(output.sources.map(source => @groups[group].places[source]))
      }
    }
  }

  Traced { items, origins, groups: @groups, sources }
}

// Shares a group's outputs among its places, unless it has a reason not to.
fn place_answer<T>(group: Group, outputs: [Output<T>], may_close: Bool, may_grow: Bool) -> Placement
    fails TraceFailure {
  claim if succeeds { result.leads.size == outputs.size and result.suits(group) }
  claim if succeeds { name_real_items(outputs, group) }
  claim if succeeds { result.leads == first_sources(outputs) }
  claim succeeds == is_acceptable(group, outputs, may_close, may_grow)
  claim if fails TraceFailure(failure) {
    failure.group == group and is_first_reason(failure.reason, group, outputs, may_close, may_grow)
  }

  if first_bad_source(group, outputs) is some(reason) { fail TraceFailure { group, reason } }
  placed = place_outputs(leads_of(outputs), group.places.size)
  for rank, place in group.places {
    invariant are_allowed(group, outputs, may_close, may_grow, rank)

    count = placed.count_in(rank)
    if count == 0 and not may_close { fail TraceFailure { group, reason: :would_close(place) } }
    if count > 1 and not may_grow { fail TraceFailure { group, reason: :would_grow(place) } }
  }

  placed
}

fn first_bad_source<T>(group: Group, outputs: [Output<T>]) -> TraceReason? {
  claim (result is none) == name_real_items(outputs, group)
  claim if result is some(reason) {
    reason is :bad_source(output, source) and is_first_bad_source(group, outputs, output, source)
  }

  for number, output in outputs {
    for source in output.sources {
      if not (0 <= source < group.places.size) { return :bad_source(number, source) }
    }
  }

  none
}

inline fn leads_of<T>(outputs: [Output<T>]) -> List<Int?> {
  outputs.map(output => output.sources.first())
}

inline fn name_real_items<T>(outputs: [Output<T>], group: Group) -> Bool {
  outputs.all(output => output.sources.all(source => 0 <= source < group.places.size))
}

// The rest of this file says what a traced call has to do, without using any of the code above.

internal spec fn first_sources<T>(outputs: [Output<T>]) -> [Int?] {
  outputs.map(output => output.sources.get(0))
}

internal spec fn is_acceptable<T>(
  group: Group,
  outputs: [Output<T>],
  may_close: Bool,
  may_grow: Bool,
) -> Bool {
  have_good_sources(group, outputs, outputs.size)
    and are_allowed(group, outputs, may_close, may_grow, group.places.size)
}

// The reason is true, and no other comes before it.
internal spec fn is_first_reason<T>(
  reason: TraceReason,
  group: Group,
  outputs: [Output<T>],
  may_close: Bool,
  may_grow: Bool,
) -> Bool {
  match reason {
    :bad_source(output, source) => is_first_bad_source(group, outputs, output, source)
    else => have_good_sources(group, outputs, outputs.size) and any rank, place in group.places {
      are_allowed(group, outputs, may_close, may_grow, rank)
        and ((reason == :would_close(place)
            and not may_close
            and closes(first_sources(outputs), group.places.size, rank))
          or (reason == :would_grow(place)
            and not may_grow
            and grows(first_sources(outputs), group.places.size, rank)))
    }
  }
}

spec fn is_first_bad_source<T>(
  group: Group,
  outputs: [Output<T>],
  output: Int,
  source: Int,
) -> Bool {
  0 <= output < outputs.size
    and have_good_sources(group, outputs, output)
    and not is_item(group, source)
    and any at, named in outputs[output].sources {
      named == source
        and every earlier in 0..at { is_item(group, outputs[output].sources[earlier]) }
    }
}

// The first few outputs only name the group's items.
spec fn have_good_sources<T>(group: Group, outputs: [Output<T>], count: Int) -> Bool {
  every output in 0..count {
    every source in outputs[output].sources { is_item(group, source) }
  }
}

spec fn is_item(group: Group, source: Int) -> Bool { 0 <= source < group.places.size }

// None of the group's first few places closes or grows, unless it may.
spec fn are_allowed<T>(
  group: Group,
  outputs: [Output<T>],
  may_close: Bool,
  may_grow: Bool,
  count: Int,
) -> Bool {
  leads = first_sources(outputs)
  every rank in 0..count {
    (may_close or not closes(leads, group.places.size, rank))
      and (may_grow or not grows(leads, group.places.size, rank))
  }
}
