// Runs a list function on part of a list, and weaves its output back among the items that were left
// alone.
//
//     unplayed = weave.select(songs).matching(song => not song.is_played)
//     playlist = unplayed.apply(part => part.sorted_by(song => song.title)).items
//
// To drop, repeat or merge items without moving the rest, use apply_traced.

pub module

// This file has selecting, and the types that both calls use.
part apply, traced, message

import ./grouping {
  add_group, add_one_key, are_sound, is_near, is_selected, is_split_by_key, keep_keys, keep_order,
  follow_first_items, lie_below, narrows,
}
import ./layout { Fit, Rule, Sharing, is_layout, lay_out_by_leads, lay_out_by_policy }
import ./placement { Placement, closes, grows, place_outputs }
import ./policy
import ./spare_room { store_answer }

// Which of a group's places close or grow: :first, :last, :evenly, or :refuse to fail instead.
pub type Policy = policy.Policy

// Items that are given to the function together. `keys` has the key that each call of group_by gave
// them, outermost first, and `places` has their positions in the original list, in order.
pub type Group = grouping.Group

// Some of a list's items, in groups. It borrows the list, and never changes it.
pub type Selection<T> { pub readonly items: [T], pub readonly groups: List<Group> }
  // The claim implies this. But an index that's proved by a claim has to be proved again by each
  // program that says `must not panic`, for its own closures, and one proved by a `where` doesn't.
  where lie_below(groups, items.size)
  claim are_sound(@groups, @items.size)

// Where an item of the result came from. A place is a position in the original list.
// - `:kept(place)`: it wasn't selected, and is the item that was at that place.
// - `:made(place, group, output)`: it's item number `output` of what the function returned for
//   `groups[group]`, and was put in that place, which may have held another item, as after a sort.
pub type Origin = layout.Origin

// An item, with the position that it had in its list.
pub data Numbered<T> { place: Size, item: T }

// Pairs each item with its position. The package can't see into a function, so to learn which item
// a sort or a filter put where, select from this list.
pub fn numbered<T: Copy>(items: [T]) -> List<Numbered<T>> {
  claim result.size == items.size
  claim every place, row in result { row.place == place and identical(row.item, items[place]) }

  List.filled_by(items.size, place => Numbered { place, item: items[place] })
}

// Selects a whole list, as one group.
pub fn select<T>(items: [T]) -> Selection<T> {
  claim identical(result.items, items) and result.groups.size <= 1
  claim every place in 0..items.size { is_selected(result.groups, place) }
  claim every group in result.groups { group.keys.is_empty() }

  var groups = List<Group>()
  add_group(edit groups, [], List.filled_by(items.size, place => place))
  Selection { items, groups }
}

// Narrows each group to the items that pass a test, and their neighbours. A match's neighbours are
// the items of its own group that are at most `before` places before it in the original list, or
// `after` places after it. A count of 0 or less adds nothing.
pub fn Selection.matching<T, E>(
  take self,
  passes: fn(T) -> Bool fails E,
  before: Int = 0,
  after: Int = 0,
) -> Selection<T> fails E {
  claim if succeeds {
    identical(result.items, old @items) and narrows(result.groups, old @groups)
  }

  // An item stays selected exactly if it passes, or is near one in its own group that does.
  claim if succeeds {
    every group in old @groups, place in group.places {
      is_selected(result.groups, place) == any other in group.places {
        passes((old @items)[other]) and is_near(place, other, before, after)
      }
    }
  }

  // With no counts, it selects just the items that pass.
  claim if succeeds and before <= 0 and after <= 0 {
    every place, item in old @items {
      is_selected(result.groups, place) == (is_selected(old @groups, place) and passes(item))
    }
  }

  // The groups that are left keep their names and their order, and none is split.
  claim if succeeds {
    keep_keys(result.groups, old @groups) and keep_order(result.groups, old @groups)
  }

  var groups = List<Group>()
  for done, group in @groups {
    invariant are_sound(groups, @items.size) and narrows(groups, @groups[..done])
    invariant keep_keys(groups, @groups[..done]) and keep_order(groups, @groups)
    invariant every earlier in @groups[..done] {
      every place in earlier.places { passes(@items[place]) succeeds }
    }

    // Here and in range, a call would keep a guard if it said `group` for `@groups[done]`.
    matches = @groups[done].passing(@items, passes)
    add_group(edit groups, group.keys, @groups[done].around(matches, before, after, @items.size))
  }

  Selection { items: @items, groups }
}

// Narrows each group to its items from number start up to, but not including, number end. It counts
// a group's own items, from 0. Groups differ in size, so a range may go past a group's last item.
pub fn Selection.range(take self, start: Int, end: Int = Int.max_value()) -> Selection<T> {
  require 0 <= start <= end
  claim identical(result.items, old @items) and narrows(result.groups, old @groups)
  claim every group in old @groups {
    every rank, place in group.places { is_selected(result.groups, place) == (start <= rank < end) }
  }

  // The groups that are left keep their names and their order, and none is split.
  claim keep_keys(result.groups, old @groups) and keep_order(result.groups, old @groups)

  var groups = List<Group>()
  for done, group in @groups {
    invariant are_sound(groups, @items.size) and narrows(groups, @groups[..done])
    invariant keep_keys(groups, @groups[..done]) and keep_order(groups, @groups)
    invariant every earlier in @groups[..done] {
      every rank, place in earlier.places { is_selected(groups, place) == (start <= rank < end) }
    }

    add_group(edit groups, group.keys, @groups[done].between(start, end, @items.size))
  }

  Selection { items: @items, groups }
}

// Splits each group into one for each key, in the order in which the keys first appear. Keys are
// compared as values, and their text only names the groups.
pub fn Selection.group_by<T, K: Key + Copy + Shown, E>(
  take self,
  key_of: fn(T) -> K fails E,
) -> Selection<T> fails E {
  claim if succeeds {
    identical(result.items, old @items) and narrows(result.groups, old @groups)
  }

  claim if succeeds {
    every group in result.groups {
      every place in group.places {
        key_of((old @items)[place]) == key_of((old @items)[group.places[0]])
      }
    }
  }

  // No item is left out.
  claim if succeeds {
    every place in 0..old @items.size {
      is_selected(result.groups, place) == is_selected(old @groups, place)
    }
  }

  // Two items of a group stay together exactly if they have the same key.
  claim if succeeds {
    every group in old @groups { is_split_by_key(group, result.groups, old @items, key_of) }
  }

  // The new groups are in order, and their names are true.
  claim if succeeds { follow_first_items(result.groups, old @groups) }
  claim if succeeds { add_one_key(result.groups, old @groups, old @items, key_of) }

  var groups = List<Group>()
  for done, group in @groups {
    invariant are_sound(groups, @items.size) and narrows(groups, @groups[..done])
    invariant follow_first_items(groups, @groups)
    invariant add_one_key(groups, @groups[..done], @items, key_of)
    invariant every earlier in @groups[..done] {
      every place in earlier.places { is_selected(groups, place) }
    }

    invariant every earlier in @groups[..done] { is_split_by_key(earlier, groups, @items, key_of) }
    invariant every made in groups {
      every place in made.places { key_of(@items[place]) == key_of(@items[made.places[0]]) }
    }

    groups.append(group.split(@items, key_of))
  }

  Selection { items: @items, groups }
}
