// Runs a list function on part of a list, and weaves its output back among the items that were left
// alone.
//
//     unplayed = weave.select(songs).matching(song => not song.is_played)
//     playlist = unplayed.apply(part => part.sorted_by(song => song.title)).items

pub module

import ./groups { gather }

// Some of a list's items, in groups that are named by keys of type K. It borrows the list, and
// never changes it. `keys` has the key of each item's group, or none for an item that isn't
// selected.
pub type Selection<T, K: Owned> { items: [T], keys: List<K?> } where keys.size == items.size

// The key of the only group in a selection that hasn't been split.
pub type Ungrouped = selection

// Keeps group_by from being called on groups, where it would forget their keys and mix them.
trait IsUngrouped {}

pub Ungrouped is IsUngrouped

// The function returned a different number of items than it was given, for the group with this key.
pub data LengthMismatch<K> { key: K, given: Size, returned: Size }

LengthMismatch<K: Shown> is Shown {
  fn text(self) -> Text {
    "{@key}: the function was given {@given.with_noun("item", "items")} and returned {@returned}"
  }
}

pub data Woven<T> { items: List<T> }

// Selects a whole list, as one group.
pub fn select<T>(items: [T]) -> Selection<T, Ungrouped> {
  Selection { items, keys: List.filled(items.size, some(Ungrouped.selection)) }
}

// Narrows the selection to the items that pass a test, which only sees those that are selected.
pub fn Selection.matching<T, K: Copy + Owned, E>(
  take self,
  passes: fn(T) -> Bool fails E,
) -> Selection<T, K> fails E {
  @rekeyed((key, item) => if passes(item) { some(key) } else { none })
}

// Splits the selection into a group for each key. A group's items needn't be next to each other.
pub fn Selection.group_by<T, K: IsUngrouped + Owned, NewKey: Owned, E>(
  take self,
  key_of: fn(T) -> NewKey fails E,
) -> Selection<T, NewKey> fails E {
  @rekeyed((_, item) => some(key_of(item)))
}

// Gives each selected item a new key, in the list's order, or leaves it out if that is none.
fn Selection.rekeyed<T, K: Owned, NewKey: Owned, E>(
  take self,
  new_key: fn(K, T) -> NewKey? fails E,
) -> Selection<T, NewKey> fails E {
  keys = List.filled_by(@items.size, at => new_key(try @keys[at], @items[at]))
  Selection { items: @items, keys }
}

// Runs transform on each group, and puts what it returns in that group's places. The groups are
// taken in the order of their first items, and none is empty. The first failure ends the call.
pub fn Selection.apply<T: Copy, K: Key + Copy + Owned, E>(
  self,
  transform: fn(take List<T>) -> List<T> fails E,
) -> Woven<T> fails LengthMismatch<K> | E {
  grouping = gather(@keys)
  var outputs = List<List<T>>()
  for group in grouping.groups {
    output = transform(group.places.map(place => @items[place]))
    if output.size != group.places.size {
      fail LengthMismatch { key: group.key, given: group.places.size, returned: output.size }
    }

    outputs.push(output)
  }

  items = List.filled_by(@items.size, place => match grouping.members[place] {
    none => @items[place]
    some(member) => outputs[member.group][member.rank]
  })

  Woven { items }
}
