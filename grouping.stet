// The groups of a selection, and the rules that they keep.

// weave.stet exports this type, and any pub method with it, so its helpers are internal.
pub data Group { keys: List<Text>, places: List<Size> }

// A group with no items is left out, since it would have no place for the function's output.
pub inline fn add_group(edit groups: List<Group>, take keys: List<Text>, take places: List<Size>) {
  if not places.is_empty() { groups.push(Group { keys, places }) }
}

// The places of a group's items that pass a test. This and `split` don't use a list's filter and
// group_by, so that a check can see that their places stay in range, whatever closure is passed.
internal fn Group.passing<T, E>(self, items: [T], passes: fn(T) -> Bool fails E) -> List<Size>
    fails E {
  require are_below(@places, items.size)
  claim if succeeds { are_below(result, items.size) }
  claim if succeeds and rise_below(@places, items.size) {
    rise_below(result, items.size) and is_within(result, @places)
  }

  claim if succeeds {
    every place in @places {
      passes(items[place]) returns answer and result.has(place) == answer
    }
  }

  var passed = List<Size>()
  for place in @places {
    if passes(items[place]) { passed.push(place) }
  }

  passed
}

// The places of a group's matches and their neighbours, in a list of this size.
internal fn Group.around(
  self,
  take matches: List<Size>,
  before: Int,
  after: Int,
  size: Size,
) -> List<Size> {
  require are_below(@places, size) and are_below(matches, size)
  claim are_below(result, size)

  spec is_sound =
    rise_below(@places, size) and rise_below(old matches, size) and is_within(old matches, @places)

  claim if is_sound {
    rise_below(result, size) and is_within(result, @places) and every place in @places {
      result.has(place) == any passed in old matches { is_near(place, passed, before, after) }
    }
  }

  if before <= 0 and after <= 0 { return matches }  // This only saves time.

  // `next` is the first match that isn't too far behind. If it's too far ahead, so are the rest.
  // A count is never added to a place, since that could overflow.
  var near = List<Size>(), next = 0
  for rank, place in @places {
    invariant is_within(near, @places[..rank])
    invariant if is_sound {
      every skipped in matches[..next], later in @places[rank..] { later - skipped > max(after, 0) }
    }

    // The places so far were kept exactly if they're near a match.
    invariant if is_sound {
      rise_below(near, size) and every earlier in @places[..rank] {
        near.has(earlier) == any passed in matches { is_near(earlier, passed, before, after) }
      }
    }

    while next < matches.size and place - matches[next] > max(after, 0) { next += 1 }
    if next < matches.size and matches[next] - place <= max(before, 0) { near.push(place) }
  }

  near
}

// The places of a range of a group's own items, in a list of this size.
internal fn Group.between(self, start: Int, end: Int, size: Size) -> List<Size> {
  require 0 <= start <= end and are_below(@places, size)
  claim are_below(result, size)

  @places[min(start, @places.size)..min(end, @places.size)]
}

// A group's parts, one for each key, in the order in which the keys first appear.
internal fn Group.split<T, K: Key + Copy + Shown, E>(
  self,
  items: [T],
  key_of: fn(T) -> K fails E,
) -> List<Group> fails E {
  require are_below(@places, items.size)
  claim if succeeds { lie_below(result, items.size) }
  claim if succeeds and rise_below(@places, items.size) { are_parts(result, @places, items.size) }
  claim if succeeds {
    every part in result {
      every place in part.places { key_of(items[place]) == key_of(items[part.places[0]]) }
    }
  }

  claim if succeeds {
    every place in @places { is_selected(result, place) }
  }

  claim if succeeds { is_split_by_key(self, result, items, key_of) }
  claim if succeeds and rise_below(@places, items.size) {
    every later in 0..result.size, earlier in 0..later {
      result[earlier].places[0] < result[later].places[0]
    }
  }

  claim if succeeds {
    every part in result { is_named_by_key(part, self, items, key_of) }
  }

  // With very many keys, two passes are faster than one that looks up and fills a part in turn.
  (keys, numbers) = @number_keys(items, key_of)
  var parts = List.filled_by(keys.size, number => Group {
    keys: @keys + ["{keys.key_at(number)}"],
    places: [],
  })

  for rank, place in @places {
    // There's a part for each key, and its places stay in range, whatever closure is passed.
    invariant parts.size == keys.size and lie_below(parts, items.size)
    invariant every number, part in parts {
      every member in part.places {
        any done in 0..rank { @places[done] == member and numbers[done] == number }
      }
    }

    invariant every number, part in parts { part.keys == @keys + ["{keys.key_at(number)}"] }
    invariant every done in 0..rank { parts[numbers[done]].places.has(@places[done]) }
    invariant if rise_below(@places, items.size) {
      every part in parts { rise_below(part.places, items.size) }
    }

    parts[numbers[rank]].places.push(place)
  }

  prove if rise_below(@places, items.size) {
    every rank, place in @places {
      every earlier in 0..numbers[rank] { parts[earlier].places[0] < place }
    }
  }

  parts
}

// Returns a group's different keys, and for each of its items, the position of its key among them.
fn Group.number_keys<T, K: Key + Copy, E>(
  self,
  items: [T],
  key_of: fn(T) -> K fails E,
) -> (Map<K, ()>, List<Size>) fails E {
  require are_below(@places, items.size)
  claim if succeeds {
    result.1.size == @places.size and are_below(result.1, result.0.size)
  }

  claim if succeeds {
    every number in 0..result.0.size { result.1.has(number) }
  }

  claim if succeeds { first_appear_in_order(result.1) }

  claim if succeeds {
    every rank, place in @places { result.0.position(key_of(items[place])) == result.1[rank] }
  }

  var keys = Map<K, ()>(), numbers = List<Size>()
  for place in @places {
    numbers.push(keys.position_or_insert(key_of(items[place]), ()))
  }

  (keys, numbers)
}

pub inline fn lie_below(groups: [Group], size: Size) -> Bool {
  groups.all(group => are_below(group.places, size))
}

inline fn are_below(places: [Size], size: Size) -> Bool { places.all(place => place < size) }

// Sound groups that have only these places.
pub spec fn are_parts(parts: [Group], places: [Size], size: Int) -> Bool {
  are_sound(parts, size) and every part in parts { is_within(part.places, places) }
}

// Each group has some of the places of a list of this size, in order, and no place is in two
// groups.
pub spec fn are_sound(groups: [Group], size: Int) -> Bool {
  (every group in groups { group.places.size > 0 and rise_below(group.places, size) })
    and every later in 0..groups.size {
      every earlier in 0..later { are_apart(groups[earlier].places, groups[later].places) }
    }
}

pub spec fn rise_below(places: [Size], size: Int) -> Bool {
  (every place in places { place < size }) and every later in 0..places.size {
    every earlier in 0..later { places[earlier] < places[later] }
  }
}

pub spec fn are_apart(these: [Size], those: [Size]) -> Bool {
  every one in these {
    every other in those { one != other }
  }
}

pub spec fn is_within(inner: [Size], outer: [Size]) -> Bool {
  every place in inner { outer.has(place) }
}

// Each inner group lies within a single outer one.
pub spec fn narrows(inner: [Group], outer: [Group]) -> Bool {
  every group in inner {
    any parent in outer { is_within(group.places, parent.places) }
  }
}

pub spec fn is_selected(groups: [Group], place: Int) -> Bool {
  any group in groups { group.places.has(place) }
}

// A place is a match's own, or one of the few directly before it or after it.
pub spec fn is_near(place: Int, passed: Int, before: Int, after: Int) -> Bool {
  place == passed or passed - before <= place < passed or passed < place <= passed + after
}

spec fn are_together(groups: [Group], one: Int, other: Int) -> Bool {
  any group in groups { group.places.has(one) and group.places.has(other) }
}

// Two of the parent's items share a group exactly if they have the same key.
pub spec fn is_split_by_key<T, K: Key, E>(
  parent: Group,
  groups: [Group],
  items: [T],
  key_of: fn(T) -> K fails E,
) -> Bool {
  every one in parent.places, other in parent.places {
    are_together(groups, one, other) == (key_of(items[one]) == key_of(items[other]))
  }
}

// Each inner group has the keys of the outer one that it lies within.
pub spec fn keep_keys(inner: [Group], outer: [Group]) -> Bool {
  every group in inner {
    any parent in outer {
      is_within(group.places, parent.places) and group.keys == parent.keys
    }
  }
}

// Each inner group has those keys, and then its own.
pub spec fn add_one_key<T, K: Shown, E>(
  inner: [Group],
  outer: [Group],
  items: [T],
  key_of: fn(T) -> K fails E,
) -> Bool {
  every group in inner {
    any parent in outer {
      is_within(group.places, parent.places) and is_named_by_key(group, parent, items, key_of)
    }
  }
}

// Equal keys needn't print alike, so a group is named by its first item's.
spec fn is_named_by_key<T, K: Shown, E>(
  group: Group,
  parent: Group,
  items: [T],
  key_of: fn(T) -> K fails E,
) -> Bool {
  key = key_of(items[group.places[0]]) catch _ { return false }
  group.keys == parent.keys + ["{key}"]
}

// Inner groups come in the order of their outer ones, and no two have the same outer one.
pub spec fn keep_order(inner: [Group], outer: [Group]) -> Bool {
  every later in 0..inner.size, earlier in 0..later {
    parent_of(inner[earlier], outer) < parent_of(inner[later], outer)
  }
}

// Inner groups come in the order of their outer ones, and then of their own first items.
pub spec fn follow_first_items(inner: [Group], outer: [Group]) -> Bool {
  every later in 0..inner.size, earlier in 0..later {
    parent_of(inner[earlier], outer) < parent_of(inner[later], outer)
      or (parent_of(inner[earlier], outer) == parent_of(inner[later], outer)
        and inner[earlier].places[0] < inner[later].places[0])
  }
}

// The number of the outer group that has this group's first item, or -1.
spec fn parent_of(group: Group, outer: [Group]) -> Int {
  outer.find_where(parent => parent.places.has(group.places[0])) else -1
}

// No number appears until all the smaller ones have.
spec fn first_appear_in_order(numbers: [Size]) -> Bool {
  every at, number in numbers {
    every smaller in 0..number { numbers[..at].has(smaller) }
  }
}
