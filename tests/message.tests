// What a strict call prints when it fails.
import weave { LengthMismatch, Selection }

// How a strict call fails if its function keeps just the first few items of each group.
fn refusal<T: Copy>(selection: Selection<T>, kept: Size = 0) -> LengthMismatch {
  _ = selection.apply(part => part.first_items(kept)) catch mismatch { return mismatch }
  panic("the call wasn't refused")
}

test "a group whose key is blank is named" {
  customers: List<Text> = ["ann", "", ""]
  by_customer = weave.select(customers).group_by(customer => customer)
  mismatch = refusal(by_customer, kept: 1)
  expect "{mismatch}" == `group "" has 2 items, but the function returned 1`
  expect mismatch.group.keys == [""]
  expect mismatch.group.places == [1, 2]
}

// The message for one row that's grouped by each of these keys in turn.
fn message_for(keys: [Text]) -> Text {
  rows = [0]
  var selection = weave.select(rows)
  for key in keys { selection = selection.group_by(_ => key) }
  "{refusal(selection)}"
}

test message_for {
  ["a / b", "c"] => `group "a / b" / "c" has 1 item, but the function returned 0`
  ["a", "b / c"] => `group "a" / "b / c" has 1 item, but the function returned 0`
  [`a" / "b`]    => `group "a\" / \"b" has 1 item, but the function returned 0`
  ["Zoë\\\nx "]  => `group "Zoë\\\nx " has 1 item, but the function returned 0`
  ["a\tb"]       => `group "a\x09b" has 1 item, but the function returned 0`
}

test "a number is quoted in the message, and plain in the keys" {
  mismatch = refusal(weave.select([3, 4, 5]).group_by(n => n % 2))
  expect "{mismatch}" == `group "1" has 2 items, but the function returned 0`
  expect mismatch.group.keys == ["1"]
}

test "a group with no keys is called the selection" {
  mismatch = refusal(weave.select([3, 4, 5]).matching(n => n % 2 == 1))
  expect "{mismatch}" == "the selection has 2 items, but the function returned 0"
}
