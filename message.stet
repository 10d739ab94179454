// What each call's failure prints.
part of weave

LengthMismatch is Shown {
  fn text(self) -> Text {
    "{name_of(@group)} has {item_count(@group)}, but the function returned {@returned}"
  }
}

TraceFailure is Shown {
  fn text(self) -> Text {
    name = name_of(@group)
    match @reason {
      :bad_source(output, source) =>
        "{name} has {item_count(@group)}, but output {output} names item {source}"
      :would_close(place) => "{name} would close place {place}"
      :would_grow(place) => "{name} would grow place {place}"
    }
  }
}

fn name_of(group: Group) -> Text {
  keys = group.keys.map(quoted).join(" / ")
  if group.keys.is_empty() { "the selection" } else { "group {keys}" }
}

fn item_count(group: Group) -> Text { group.places.size.with_noun("item", "items") }

// A key in quotes, escaped just as it is when a list of keys is printed.
fn quoted(key: Text) -> Text { "{[key]}".trim_prefix("[").trim_suffix("]") }
