// What a strict call prints when it fails.
import weave { Group, LengthMismatch, Selection, TraceFailure }

fn message(keys: List<Text>, places: List<Size>, returned: Size) -> Text {
  "{LengthMismatch { group: Group { keys, places }, returned }}"
}

test message {
  [], [4], 0                 => "the selection has 1 item, but the function returned 0"
  ["ann", "2026"], [1, 4], 3 => `group "ann" / "2026" has 2 items, but the function returned 3`
}

// How a strict call fails if its function keeps just the first few items of each group.
fn refusal<T: Copy>(selection: Selection<T>, kept: Size = 0) -> LengthMismatch {
  _ = selection.apply(part => part.first_items(kept)) catch mismatch { return mismatch }
  panic("the call wasn't refused")
}

test "a group whose key is blank is named" {
  customers: List<Text> = ["ann", "", ""]
  by_customer = weave.select(customers).group_by(customer => customer)
  mismatch = refusal(by_customer, kept: 1)
  expect "{mismatch}" == `group "" has 2 items, but the function returned 1`
  expect mismatch.group.keys == [""]
  expect mismatch.group.places == [1, 2]
}

// The message for one row that's grouped by each of these keys in turn.
fn message_for(keys: [Text]) -> Text {
  rows = [0]
  var selection = weave.select(rows)
  for key in keys { selection = selection.group_by(_ => key) }
  "{refusal(selection)}"
}

test message_for {
  ["a / b", "c"] => `group "a / b" / "c" has 1 item, but the function returned 0`
  ["a", "b / c"] => `group "a" / "b / c" has 1 item, but the function returned 0`
  [`a" / "b`]    => `group "a\" / \"b" has 1 item, but the function returned 0`
  ["Zoë\\\nx "]  => `group "Zoë\\\nx " has 1 item, but the function returned 0`
  ["a\tb"]       => `group "a\x09b" has 1 item, but the function returned 0`
}

test "Unicode's other line separators aren't escaped" {
  key = "a\u{85}b\u{2028}c\u{2029}"
  expect message_for([key]) == "group \"{key}\" has 1 item, but the function returned 0"
}

test "a number is quoted in the message, and plain in the keys" {
  mismatch = refusal(weave.select([3, 4, 5]).group_by(n => n % 2))
  expect "{mismatch}" == `group "1" has 2 items, but the function returned 0`
  expect mismatch.group.keys == ["1"]
}

test "a group with no keys is called the selection" {
  mismatch = refusal(weave.select([3, 4, 5]).matching(n => n % 2 == 1))
  expect "{mismatch}" == "the selection has 2 items, but the function returned 0"
}

test "only a group's size is written with commas" {
  group = Group { keys: [], places: List.filled_by(1200, place => place) }
  expect "{TraceFailure { group, reason: :bad_source(1000, 1200) }}"
    == "the selection has 1,200 items, but output 1000 names item 1200"
}

// Reads the keys back from such a message, as a user would.
fn keys_in(message: Str) -> List<Text>? {
  name = try message.strip_suffix(" has 1 item, but the function returned 0")
  var keys = List<Text>()
  if name == "the selection" { return keys }
  var rest = try name.strip_prefix("group ")
  loop {
    keys.push(try read_key(edit rest))
    if rest.is_empty() { return keys }
    rest = try rest.strip_prefix(" / ")
  }
}

fn read_key(edit rest: Str) -> Text? {
  if rest.next_char() != '"' { return none }
  var key = ""
  loop {
    match try rest.next_char() {
      '"' => return key
      '\\' => key.push_char(try read_escape(edit rest))
      plain => key.push_char(plain)
    }
  }
}

fn read_escape(edit rest: Str) -> Char? {
  match try rest.next_char() {
    '"' => '"'
    '\\' => '\\'
    'n' => '\n'
    'x' => {
      high = try (try rest.next_char()).to_digit(16)
      low = try (try rest.next_char()).to_digit(16)
      Char(u8(16 * high + low))
    }
    else => none
  }
}

// If the keys can be read back, then no other keys print the same name.
fn expect_readable(keys: List<Text>) {
  message = message_for(keys)
  expect keys_in(message) == keys
  expect message.bytes.all(byte => byte >= ' ')  // So it has no line feed, return or form feed.

  // A traced call's failures name the group in the same way.
  name = message.cut_last_text(" has ").0
  group = Group { keys, places: [0] }
  expect "{TraceFailure { group, reason: :would_close(0) }}" == "{name} would close place 0"
  expect "{TraceFailure { group, reason: :would_grow(0) }}" == "{name} would grow place 0"
  expect "{TraceFailure { group, reason: :bad_source(2, -1) }}"
    == "{name} has 1 item, but output 2 names item -1"
}

test "the message is one line, and any keys can be read back from it" (keys: List<Text>) {
  expect_readable(keys)
}

// Generated text seldom looks like the message's own punctuation.
const pieces: List<Text> = ["", " ", " / ", `"`, `\`, "\n", "n", "x09", "[", "]", ", "]

test "so can keys that look like parts of the message" {
  pairs = pieces.flat_map(first => pieces.map(second => first + second))
  for outer in pairs {
    for inner in pairs { expect_readable([outer, inner]) }
  }
}

test "every character can be read back, and is written as it is when the keys are printed" {
  var every_char = ""
  for code in u32(0)..=0x10ffff {
    if Char.of(code) is some(char) { every_char.push_char(char) }
  }

  // This key is also megabytes long, so it shows that none is cut short.
  keys: List<Text> = [every_char]
  expect_readable(keys)
  name = message_for(keys).trim_prefix("group ").cut_last_text(" has ").0
  expect "[{name}]" == "{keys}"
}
