// Runs a list function on part of a list, and weaves its output back among the items that were left
// alone.
//
//     unplayed = weave.select(songs).matching(song => not song.is_played)
//     playlist = unplayed.apply(part => part.sorted_by(song => song.title)).items

pub module

// Some of a list's items. It borrows the list, and never changes it.
pub type Selection<T> { items: [T], is_selected: List<Bool> } where is_selected.size == items.size

// The function returned a different number of items than it was given.
pub data LengthMismatch { given: Size, returned: Size }

pub data Woven<T> { items: List<T> }

// Selects a whole list.
pub fn select<T>(items: [T]) -> Selection<T> {
  Selection { items, is_selected: List.filled(items.size, true) }
}

// Narrows the selection to the items that pass a test, which only sees those that are selected.
pub fn Selection.matching<T, E>(self, passes: fn(T) -> Bool fails E) -> Selection<T> fails E {
  is_selected = List.filled_by(@items.size, at => @is_selected[at] and passes(@items[at]))
  Selection { items: @items, is_selected }
}

// Runs transform on the selected items, and puts what it returns in their places.
pub fn Selection.apply<T: Copy, E>(self, transform: fn(take List<T>) -> List<T> fails E) -> Woven<T>
    fails LengthMismatch | E {
  var places = List<Size>()
  for at, is_selected in @is_selected {
    if is_selected { places.push(at) }
  }

  var items = copy @items
  if places.is_empty() { return Woven { items } }
  output = transform(places.map(at => @items[at]))
  if output.size != places.size {
    fail LengthMismatch { given: places.size, returned: output.size }
  }

  for rank, place in places { items[place] = output[rank] }
  Woven { items }
}
