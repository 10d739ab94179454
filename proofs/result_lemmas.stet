// The terms and lemmas about a result that both calls' promises use.
part of proved

spec fn does_no_harm(items: [Int], origins: [Origin], selection: Selection<Int>) -> Bool {
  // No unselected item is lost or changed.
  loses_nothing = every place, item in selection.items {
    is_selected(selection.groups, place)
      or any at, origin in origins { origin == :kept(place) and items[at] == item }
  }

  // No selected item is brought back, and no output leaves its own group's places.
  misplaces_nothing = every origin in origins {
    match origin {
      :kept(place) => not is_selected(selection.groups, place)
      :made(place, group, _) => selection.groups[group].places.has(place)
    }
  }

  // Neither the unselected items nor one group's outputs are repeated, or change their order.
  reorders_nothing = every later in 0..origins.size {
    every earlier in 0..later { keep_their_order(origins[earlier], origins[later]) }
  }

  loses_nothing and misplaces_nothing and reorders_nothing
}

spec fn keep_their_order(earlier: Origin, later: Origin) -> Bool {
  match (earlier, later) {
    (:kept(place), :kept(later_place)) => place < later_place
    (:made(_, group, output), :made(_, later_group, later_output)) =>
      group != later_group or output < later_output
    else => true
  }
}

// Every unselected place has its kept origin. A layout says so of any origin, but the prover only
// tries those that something mentions, so this restates it for each place.
proof fn keeps_the_rest(origins: [Origin], selection: Selection<Int>) {
  require every origin: Origin {
    if origin is :kept(place) and place < selection.items.size {
      is_selected(selection.groups, place) or origins.has(origin)
    }
  }

  claim every place in 0..selection.items.size {
    is_selected(selection.groups, place) or origins.has(:kept(place))
  }
}

// If each group's outputs are its own items, one to a place, the result is the original list.
proof fn is_the_original(items: [Int], origins: [Origin], selection: Selection<Int>) {
  spec groups = selection.groups
  spec size = selection.items.size

  require is_layout(
    origins,
    size,
    groups,
    groups.map(group => fit_for(group, group.places.size, :refuse, :refuse)),
  )
  require items.size == origins.size
  require every at, origin in origins { items[at] == selection.items[place_of(origin)] }

  claim items == selection.items

  keeps_the_rest(origins, selection)
  prove every number, group in groups {
    every rank, place in group.places { origins.has(:made(place, number, rank)) }
  }

  // So every place has an origin, and they're in order.
  prove every place in 0..size {
    any origin in origins { place_of(origin) == place }
  }

  counts_up(origins.map(place_of), size)
}

// Rising numbers that cover a range, and nothing else, are that range.
proof fn counts_up(numbers: [Int], size: Int) {
  require size >= 0
  require every number in numbers { 0 <= number < size }
  require every number in 0..size { numbers.has(number) }
  require every later in 0..numbers.size {
    every earlier in 0..later { numbers[earlier] < numbers[later] }
  }

  claim numbers.size == size and every at, number in numbers { number == at }

  prove every at in 0..numbers.size { numbers[at] >= at }
  prove every at in 0..numbers.size { numbers.has(at) and numbers[at] == at }
  prove if numbers.size < size { numbers.has(numbers.size) }
}

// The same origins can only be put in order in one way.
proof fn have_one_order(these: [Origin], those: [Origin]) {
  require is_in_order(these) and is_in_order(those)
  require every origin: Origin { these.has(origin) == those.has(origin) }

  claim these == those

  prove if these.size < those.size { these.has(those[these.size]) }
  prove if those.size < these.size { those.has(these[those.size]) }
}
