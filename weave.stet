// Runs a list function on part of a list, and weaves its output back among the items that were left
// alone.
//
//     unplayed = weave.select(songs).matching(song => not song.is_played)
//     playlist = unplayed.apply(part => part.sorted_by(song => song.title)).items
//
// To drop, repeat or merge items without moving the rest, use apply_traced.

pub module

part traced

import ./grouping {
  add_group, add_one_key, are_sound, is_near, is_selected, is_split_by_key, keep_keys, keep_order,
  follow_first_items, lie_below, narrows,
}
import ./layout { Fit, Sharing, is_layout, lay_out_by_leads, lay_out_by_policy, ranks_of }
import ./placement { Placement, closes, grows, place_outputs }
import ./policy

// Which of a group's places close or grow: :first, :last, :evenly, or :refuse to fail instead.
pub type Policy = policy.Policy

// Items that are given to the function together. `keys` has the key that each call of group_by gave
// them, outermost first, and `places` has their positions in the original list, in order.
pub type Group = grouping.Group

// Some of a list's items, in groups. It borrows the list, and never changes it.
pub type Selection<T> { pub readonly items: [T], pub readonly groups: List<Group> }
  // The claim implies this. But an index that's proved by a claim has to be proved again by each
  // program that says `must not panic`, for its own closures, and one proved by a `where` doesn't.
  where lie_below(groups, items.size)
  claim are_sound(@groups, @items.size)

// The function returned too few or too many items for this group, and the policy was to refuse.
// This is why keys are kept as text: one function can't fail with two versions of a generic type,
// so a caller couldn't otherwise use selections with different types of key side by side.
pub data LengthMismatch { group: Group, returned: Size }

LengthMismatch is Shown {
  fn text(self) -> Text {
    "{name_of(@group)} has {item_count(@group)}, but the function returned {@returned}"
  }
}

fn name_of(group: Group) -> Text {
  keys = group.keys.map(quoted).join(" / ")
  if group.keys.is_empty() { "the selection" } else { "group {keys}" }
}

fn item_count(group: Group) -> Text { group.places.size.with_noun("item", "items") }

// A key in quotes, escaped just as it is when a list of keys is printed.
fn quoted(key: Text) -> Text { "{[key]}".trim_prefix("[").trim_suffix("]") }

// Where an item of the result came from. A place is a position in the original list.
// - `:kept(place)`: it wasn't selected, and is the item that was at that place.
// - `:made(place, group, output)`: it's item number `output` of what the function returned for
//   `groups[group]`, and was put in that place, which may have held another item, as after a sort.
pub type Origin = layout.Origin

// The new list. `origins[i]` says where `items[i]` came from, and `groups` are the selection's.
pub data Woven<T> { items: List<T>, origins: List<Origin>, groups: List<Group> }

// An item, with the position that it had in its list.
pub data Numbered<T> { place: Size, item: T }

// Pairs each item with its position. The package can't see into a function, so to learn which item
// a sort or a filter put where, select from this list.
pub fn numbered<T: Copy>(items: [T]) -> List<Numbered<T>> {
  claim result.size == items.size
  claim every place, row in result { row.place == place and identical(row.item, items[place]) }

  List.filled_by(items.size, place => Numbered { place, item: items[place] })
}

// Selects a whole list, as one group.
pub fn select<T>(items: [T]) -> Selection<T> {
  claim identical(result.items, items) and result.groups.size <= 1
  claim every place in 0..items.size { is_selected(result.groups, place) }
  claim every group in result.groups { group.keys.is_empty() }

  var groups = List<Group>()
  add_group(edit groups, [], List.filled_by(items.size, place => place))
  Selection { items, groups }
}

// Narrows each group to the items that pass a test, and their neighbours. A match's neighbours are
// the items of its own group that are at most `before` places before it in the original list, or
// `after` places after it. A count of 0 or less adds nothing.
pub fn Selection.matching<T, E>(
  take self,
  passes: fn(T) -> Bool fails E,
  before: Int = 0,
  after: Int = 0,
) -> Selection<T> fails E {
  claim if succeeds {
    identical(result.items, old @items) and narrows(result.groups, old @groups)
  }

  // An item stays selected exactly if it passes, or is near one in its own group that does.
  claim if succeeds {
    every group in old @groups, place in group.places {
      is_selected(result.groups, place) == any other in group.places {
        passes((old @items)[other]) and is_near(place, other, before, after)
      }
    }
  }

  // With no counts, it selects just the items that pass.
  claim if succeeds and before <= 0 and after <= 0 {
    every place, item in old @items {
      is_selected(result.groups, place) == (is_selected(old @groups, place) and passes(item))
    }
  }

  // The groups that are left keep their names and their order, and none is split.
  claim if succeeds {
    keep_keys(result.groups, old @groups) and keep_order(result.groups, old @groups)
  }

  var groups = List<Group>()
  for done, group in @groups {
    invariant are_sound(groups, @items.size) and narrows(groups, @groups[..done])
    invariant keep_keys(groups, @groups[..done]) and keep_order(groups, @groups)
    invariant every earlier in @groups[..done] {
      every place in earlier.places { passes(@items[place]) succeeds }
    }

    // Here and in range, a call would keep a guard if it said `group` for `@groups[done]`.
    matches = @groups[done].passing(@items, passes)
    add_group(edit groups, group.keys, @groups[done].around(matches, before, after, @items.size))
  }

  Selection { items: @items, groups }
}

// Narrows each group to its items from number start up to, but not including, number end. It counts
// a group's own items, from 0. Groups differ in size, so a range may go past a group's last item.
pub fn Selection.range(take self, start: Int, end: Int = Int.max_value()) -> Selection<T> {
  require 0 <= start <= end
  claim identical(result.items, old @items) and narrows(result.groups, old @groups)
  claim every group in old @groups {
    every rank, place in group.places { is_selected(result.groups, place) == (start <= rank < end) }
  }

  // The groups that are left keep their names and their order, and none is split.
  claim keep_keys(result.groups, old @groups) and keep_order(result.groups, old @groups)

  var groups = List<Group>()
  for done, group in @groups {
    invariant are_sound(groups, @items.size) and narrows(groups, @groups[..done])
    invariant keep_keys(groups, @groups[..done]) and keep_order(groups, @groups)
    invariant every earlier in @groups[..done] {
      every rank, place in earlier.places { is_selected(groups, place) == (start <= rank < end) }
    }

    add_group(edit groups, group.keys, @groups[done].between(start, end, @items.size))
  }

  Selection { items: @items, groups }
}

// Splits each group into one for each key, in the order in which the keys first appear. Keys are
// compared as values, and their text only names the groups.
pub fn Selection.group_by<T, K: Key + Copy + Shown, E>(
  take self,
  key_of: fn(T) -> K fails E,
) -> Selection<T> fails E {
  claim if succeeds {
    identical(result.items, old @items) and narrows(result.groups, old @groups)
  }

  claim if succeeds {
    every group in result.groups {
      every place in group.places {
        key_of((old @items)[place]) == key_of((old @items)[group.places[0]])
      }
    }
  }

  // No item is left out.
  claim if succeeds {
    every place in 0..old @items.size {
      is_selected(result.groups, place) == is_selected(old @groups, place)
    }
  }

  // Two items of a group stay together exactly if they have the same key.
  claim if succeeds {
    every group in old @groups { is_split_by_key(group, result.groups, old @items, key_of) }
  }

  // The new groups are in order, and their names are true.
  claim if succeeds { follow_first_items(result.groups, old @groups) }
  claim if succeeds { add_one_key(result.groups, old @groups, old @items, key_of) }

  var groups = List<Group>()
  for done, group in @groups {
    invariant are_sound(groups, @items.size) and narrows(groups, @groups[..done])
    invariant follow_first_items(groups, @groups)
    invariant add_one_key(groups, @groups[..done], @items, key_of)
    invariant every earlier in @groups[..done] {
      every place in earlier.places { is_selected(groups, place) }
    }

    invariant every earlier in @groups[..done] { is_split_by_key(earlier, groups, @items, key_of) }
    invariant every made in groups {
      every place in made.places { key_of(@items[place]) == key_of(@items[made.places[0]]) }
    }

    groups.append(group.split(@items, key_of))
  }

  Selection { items: @items, groups }
}

// Runs transform on each group in turn, and puts what it returns in that group's places, in order.
// If that is fewer items than it was given, `close` says which places close, and if it's more,
// `grow` says which grow. The first failure ends the call.
pub fn Selection.apply<T: Copy, E>(
  self,
  transform: fn(take List<T>) -> List<T> fails E | LengthMismatch,  // It may call apply itself.
  close: Policy = :refuse,
  grow: Policy = :refuse,
) -> Woven<T> fails LengthMismatch | E {
  // These claims are about a function whose answer depends on its input alone. proved.stet has them
  // for one that keeps state.
  spec always_answers = every group in @groups {
    transform(group.places.map(place => @items[place])) succeeds
  }

  spec returned = @groups.map(group => transform(group.places.map(place => @items[place])))
  spec fits_due = range_list(0, @groups.size)
    .map(number => fit_for(@groups[number], returned[number].size, close, grow))

  // A call only fails if the function does or a policy refuses. A refusal names its first group.
  claim succeeds == (always_answers and are_accepted(@groups, returned, close, grow, @groups.size))
  claim if always_answers and fails LengthMismatch(mismatch) {
    any number in 0..@groups.size {
      is_first_refusal(mismatch, @groups, returned, close, grow, number)
    }
  }

  // Every unselected item and every output is there once, in the place that the policy gives it.
  claim if succeeds {
    is_layout(result.origins, @items.size, @groups, ranks_of(@groups, fits_due))
  }

  // The origins are true.
  claim if succeeds {
    result.groups == @groups
      and result.items.size == result.origins.size
      and every at, origin in result.origins {
        match origin {
          :kept(place) => identical(result.items[at], @items[place])
          :made(_, group, output) => identical(result.items[at], returned[group][output])
        }
      }
  }

  var outputs = List<List<T>>(), fits = List<Fit>()
  for done, group in @groups {
    // These two don't depend on the function, and prove the guards below for any that's passed.
    invariant outputs.size == done and fits.size == done
    invariant every number in 0..done {
      fits[number].count == outputs[number].size and fits[number].suits(@groups[number])
    }

    invariant every number, fit in fits { fit == fit_for(@groups[number], fit.count, close, grow) }
    invariant every earlier in @groups[..done] {
      transform(earlier.places.map(place => @items[place])) succeeds
    }

    invariant if always_answers {
      identical(outputs, returned[..done]) and fits == fits_due[..done]
    }

    var output = transform(group.places.map(place => @items[place]))
    prove if always_answers { identical(output, returned[done]) }
    chosen = if output.size < group.places.size { close } else { grow }
    if chosen == :refuse and output.size != group.places.size {
      fail LengthMismatch { group, returned: output.size }
    }

    // A list keeps its room when items are removed, and that would add up over the groups. Freeing
    // it moves the items, so the last group's is left alone, to keep a call with one group fast.
    if done + 1 < @groups.size { output.shrink_to_fit() }
    fits.push(Fit { count: output.size, policy: chosen })
    outputs.push(output)
  }

  origins = lay_out_by_policy(@items.size, @groups, fits)
  items = origins.map(origin => match origin {
    :kept(place) => @items[place]
    :made(_, group, output) => outputs[group][output]
  })

  Woven { items, origins, groups: @groups }
}

// The group with this number is the first that's refused, and the mismatch is true of it.
internal spec fn is_first_refusal<T: Exact>(
  mismatch: LengthMismatch,
  groups: [Group],
  outputs: [List<T>],
  close: Policy,
  grow: Policy,
  number: Int,
) -> Bool {
  mismatch.group == groups[number]
    and mismatch.returned == outputs[number].size
    and is_refused(groups[number], mismatch.returned, close, grow)
    and are_accepted(groups, outputs, close, grow, number)
}

// None of the first few groups is refused.
internal spec fn are_accepted<T: Exact>(
  groups: [Group],
  outputs: [List<T>],
  close: Policy,
  grow: Policy,
  count: Int,
) -> Bool {
  every number in 0..count {
    not is_refused(groups[number], outputs[number].size, close, grow)
  }
}

internal spec fn fit_for(group: Group, count: Size, close: Policy, grow: Policy) -> Fit {
  Fit { count, policy: if count < group.places.size { close } else { grow } }
}

spec fn is_refused(group: Group, count: Int, close: Policy, grow: Policy) -> Bool {
  (count < group.places.size and close == :refuse)
    or (count > group.places.size and grow == :refuse)
}
