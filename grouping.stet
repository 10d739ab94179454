// The groups of a selection, and the rules that they keep.

pub data Group { keys: List<Text>, places: List<Size> }

// A group with no items is left out, since it would have no place for the function's output.
pub fn add_group(edit groups: List<Group>, take keys: List<Text>, take places: List<Size>) {
  if not places.is_empty() { groups.push(Group { keys, places }) }
}

// Each group has some of the places of a list of this size, in order, and no place is in two
// groups.
pub spec fn are_sound(groups: [Group], size: Int) -> Bool {
  (every group in groups { group.places.size > 0 and rise_below(group.places, size) })
    and every later in 0..groups.size {
      every earlier in 0..later { are_apart(groups[earlier].places, groups[later].places) }
    }
}

pub spec fn rise_below(places: [Size], size: Int) -> Bool {
  (every place in places { place < size }) and every later in 0..places.size {
    every earlier in 0..later { places[earlier] < places[later] }
  }
}

pub spec fn are_apart(these: [Size], those: [Size]) -> Bool {
  every one in these {
    every other in those { one != other }
  }
}

pub spec fn is_within(inner: [Size], outer: [Size]) -> Bool {
  every place in inner { outer.has(place) }
}

// Each inner group lies within a single outer one.
pub spec fn narrows(inner: [Group], outer: [Group]) -> Bool {
  every group in inner {
    any parent in outer { is_within(group.places, parent.places) }
  }
}

pub spec fn is_selected(groups: [Group], place: Int) -> Bool {
  any group in groups { group.places.has(place) }
}
