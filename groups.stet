// Gathers the selected items of a list into groups by their keys.

// The items that one call of the function was given. `places` has their positions in the original
// list, in order.
pub data Group<K> { key: K, places: List<Size> }

// A selected item is number `rank` in group number `group`, counting both from 0.
pub data Member { group: Size, rank: Size }

// `members` has an entry for each item of the list, which is none if it isn't selected.
pub data Grouping<K> { groups: List<Group<K>>, members: List<Member?> }

// Returns the groups in the order in which their keys first appear.
pub fn gather<K: Key + Copy>(keys: [K?]) -> Grouping<K> {
  var groups = List<Group<K>>(), members = List<Member?>(), numbers = Map<K, Size>()
  for place, entry in keys {
    key = entry else {
      members.push(none)
      continue
    }

    group = numbers.get_or_insert(key, groups.size)
    if group == groups.size { groups.push(Group { key, places: [] }) }
    members.push(Member { group, rank: groups[group].places.size })
    groups[group].places.push(place)
  }

  Grouping { groups, members }
}
