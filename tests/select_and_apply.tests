// Examples of selecting, and of apply.
import sim
import tasks
import weave { Group, LengthMismatch, Policy, Selection, numbered, select }
import ./helpers { Stopped, place_of }

fn is_even(number: Int) -> Bool { number % 2 == 0 }

test "only the matching items are sorted" {
  woven = select([8, 7, 4, 3, 6, 1]).matching(is_even).apply(part => part.sorted())
  expect woven.items == [4, 7, 6, 3, 8, 1]
}

test "a function that changes nothing gives back the original list" (numbers: List<Int>) {
  expect select(numbers).matching(is_even).apply(part => part).items == numbers
}

test "a selection can be kept, narrowed and used again" {
  numbers = [8, 7, 4, 3, 6, 1]
  evens = select(numbers).matching(is_even)
  expect evens.matching(n => n > 4).apply(part => part.sorted()).items == [6, 7, 4, 3, 8, 1]
  expect evens.apply(part => part.reversed()).items == [6, 7, 4, 3, 8, 1]
}

test "a selection can be sorted, nested and grown" {
  numbers = [8, 7, 4, 3, 6, 1]
  evens = select(numbers).matching(n => n % 2 == 0)
  expect evens.apply(part => part.sorted()).items == [4, 7, 6, 3, 8, 1]

  // Reverse the first two even numbers, and separately the first two odd ones.
  pairs = select(numbers).group_by(n => n % 2).range(0, 2)
  expect pairs.apply(part => part.reversed()).items == [4, 3, 8, 7, 6, 1]

  // Add the even numbers' total after the last of them.
  woven = evens.apply(part => part + [part.sum()], grow: :last)
  expect woven.items == [8, 7, 4, 3, 6, 18, 1]
  expect woven.origins[5] == :made(place: 4, group: 0, output: 3)
  expect woven.origins[6] == :kept(place: 5)
}

test "an inner test only sees what the outer one selected" {
  var seen = List<Int>()
  _ = select([1, 2, 3, 4]).matching(is_even).matching(number => {
    seen.push(number)
    true
  })

  expect seen == [2, 4]
}

test "the function isn't run when nothing is selected" {
  expect select([1, 3]).matching(is_even).apply(_ => fail Stopped {}).items == [1, 3]
  expect select(List<Int>()).apply(_ => fail Stopped {}).items == []
}

test "a call is strict about lengths" {
  evens = select([2, 3, 4]).matching(is_even)
  expect evens.apply(_ => [0]) fails LengthMismatch {
    group: Group { keys: [], places: [0, 2] },
    returned: 1,
  }

  expect evens.apply(part => part + [0]) fails LengthMismatch {
    group: Group { keys: [], places: [0, 2] },
    returned: 3,
  }
}

test "the caller's own failures pass through" {
  expect select([1]).matching(_ => fail Stopped {}) fails Stopped { .. }
  expect select([1]).apply(_ => fail Stopped {}) fails Stopped { .. }
}

data Sale { customer: Text, amount: Int }

const sales: List<Sale> = [
  Sale { customer: "bo", amount: 5 },
  Sale { customer: "ann", amount: 10 },
  Sale { customer: "bo", amount: -2 },
  Sale { customer: "cy", amount: 7 },
  Sale { customer: "ann", amount: 1 },
  Sale { customer: "ann", amount: 4 },
]

fn by_customer() -> Selection<Sale> { select(sales).group_by(sale => sale.customer) }

fn running_totals(part: [Sale]) -> List<Sale> {
  var total = 0
  part.map(sale => {
    total += sale.amount
    Sale { ..sale, amount: total }
  })
}

fn amounts(rows: [Sale]) -> List<Int> { rows.map(sale => sale.amount) }

test "each customer gets running totals, and the rows keep their order" {
  rows = by_customer().apply(running_totals).items
  expect amounts(rows) == [5, 10, 3, 7, 11, 15]
  expect rows.map(sale => sale.customer) == sales.map(sale => sale.customer)
}

test "the function runs once for each group, in the order of their first items" {
  var calls = List<List<Int>>()
  _ = by_customer().apply(part => {
    calls.push(amounts(part))
    part
  })

  expect calls == [[5, -2], [10, 1, 4], [7]]
}

test "keys that differ make different groups, even if they print alike" {
  keys: List<List<Text>> = [["a, b"], ["a", "b"], ["a, b"]]
  expect select(keys).group_by(key => key).groups.map(group => group.places) == [[0, 2], [1]]
}

test "a strict call names the first offending group, and runs no later one" {
  var call_count = 0
  expect by_customer().apply(part => {
    call_count += 1
    [part[0], part[0]]
  }) fails LengthMismatch { group: Group { keys: ["ann"], places: [1, 4, 5] }, returned: 2 }

  expect call_count == 2
}

fn reversed_between(start: Int, end: Int) -> List<Int> {
  select([0, 1, 2, 3, 4]).range(start, end).apply(part => part.reversed()).items
}

test reversed_between {
  1, 4               => [0, 3, 2, 1, 4]
  0, 5               => [4, 3, 2, 1, 0]
  3, Int.max_value() => [0, 1, 2, 4, 3]
  2, 2               => [0, 1, 2, 3, 4]
  5, 9               => [0, 1, 2, 3, 4]
}

// The claims of range are about any end, so they can't notice a wrong default.
test "a range with no end reaches the last item of a long list" {
  numbers = List.filled_by(200_000, place => place)
  expect select(numbers).range(2).apply(_ => [], close: :last).items == [0, 1]
}

test "a nested range counts the selected items, and a nested test looks inside the range" {
  numbers = [1, 2, 3, 4, 6, 8]
  first_two_evens = select(numbers).matching(is_even).range(0, 2)
  expect first_two_evens.apply(part => part.map(n => -n)).items == [1, -2, 3, -4, 6, 8]
  evens_of_first_two = select(numbers).range(0, 2).matching(is_even)
  expect evens_of_first_two.apply(part => part.map(n => -n)).items == [1, -2, 3, 4, 6, 8]
}

test "a range applies to each group, and a group that it empties is left alone" {
  var calls = List<List<Int>>()
  _ = by_customer().range(1).apply(part => {
    calls.push(amounts(part))
    part
  })

  expect calls == [[-2], [1, 4]]
}

test "nested groups with the same inner key stay apart" {
  nested = by_customer().group_by(sale => is_even(sale.amount))
  expect amounts(nested.apply(running_totals).items) == [5, 10, -2, 7, 1, 14]
}

test "a nested group is named by both of its keys" {
  nested = by_customer().group_by(sale => is_even(sale.amount))
  expect nested.apply(part => [part[0]]) fails LengthMismatch {
    group: Group { keys: ["ann", "true"], places: [1, 5] },
    returned: 1,
  }
}

test "the function may make a selection of its own" {
  woven = by_customer().apply(part => {
    select(part).matching(sale => is_even(sale.amount)).apply(evens => evens.reversed()).items
  })

  expect amounts(woven.items) == [5, 4, -2, 7, 1, 10]
}

// Replaces the dots in a text with some digits.
fn dots_replaced(text: Str, digits: Str, close: Policy, grow: Policy) -> Text {
  letters = text.char_list()
  woven = select(letters).matching(c => c == '.').apply(_ => digits.char_list(), close, grow)
  woven.items.map(c => "{c}").join("")
}

test dots_replaced {
  "a.b.c.d", "12", :first, :refuse        => "ab1c2d"
  "a.b.c.d", "12", :last, :refuse         => "a1b2cd"
  "a.b.c.d", "1", :evenly, :refuse        => "a1bcd"
  "a.b.c.d", "", :last, :refuse           => "abcd"
  "a.b.c.d", "12345", :refuse, :first     => "a123b4c5d"
  "a.b.c.d", "12345", :refuse, :last      => "a1b2c345d"
  "a.b.c.d", "123456", :refuse, :evenly   => "a12b34c56d"
  "a.b.c.d", "123", :evenly, :first       => "a1b2c3d"

  // These are the table in README.md.
  "a.b.c.d.e", "12", :first, :first       => "abc1d2e"
  "a.b.c.d.e", "12", :last, :last         => "a1b2cde"
  "a.b.c.d.e", "12", :evenly, :evenly     => "a1bc2de"
  "a.b.c.d.e", "123456", :first, :first   => "a123b4c5d6e"
  "a.b.c.d.e", "123456", :last, :last     => "a1b2c3d456e"
  "a.b.c.d.e", "123456", :evenly, :evenly => "a12b3c45d6e"
}

test "allowing one direction doesn't allow the other" {
  expect dots_replaced("a.b.c.d", "1234", :last, :refuse) fails LengthMismatch { returned: 4, .. }
  expect dots_replaced("a.b.c.d", "12", :refuse, :last) fails LengthMismatch { returned: 2, .. }
}

test "one group can close while another grows" {
  woven = by_customer().apply(part => [part[0], part[0]], close: :first, grow: :last)
  expect amounts(woven.items) == [5, 5, 7, 7, 10, 10]
}

test "the result says where each item came from" {
  // The odd group's first place closes, and the even group's only place grows.
  woven = select([1, 50, 2, 3, 5])
    .matching(n => n < 10)
    .group_by(is_even)
    .apply(part => [part[0] * 10, part[0] * 100], close: :first, grow: :last)

  expect woven.items == [50, 20, 200, 10, 100]
  expect woven.origins == [
    :kept(place: 1),
    :made(place: 2, group: 1, output: 0),
    :made(place: 2, group: 1, output: 1),
    :made(place: 3, group: 0, output: 0),
    :made(place: 4, group: 0, output: 1),
  ]

  expect woven.groups
    == [Group { keys: ["false"], places: [0, 3, 4] }, Group { keys: ["true"], places: [2] }]
}

test "numbered items can be followed through a sort" {
  rows = numbered([8, 7, 4, 8, 2])
  woven =
    select(rows).matching(row => is_even(row.item)).apply(part => part.sorted_by(row => row.item))
  expect woven.items.map(row => (row.item, row.place)) == [(2, 4), (7, 1), (4, 2), (8, 0), (8, 3)]
}

test "numbered items can be followed in a list whose places don't fit in 16 bits" {
  numbers = List.filled_by(70_000, place => -place)
  rows = numbered(numbers)
  woven = select(rows).apply(part => part.reversed())
  expect woven.items.map(row => row.item) == numbers.reversed()
  expect woven.items.all(row => numbers[row.place] == row.item)
}

test "a key is asked for once for each item, so it may keep state" {
  var asked = 0
  pairs = select([1, 2, 3, 4, 5]).group_by(_ => {
    asked += 1
    (asked - 1) / 2
  })

  expect pairs.apply(part => part.reversed()).items == [2, 1, 4, 3, 5]
  expect asked == 5
}

test "a key's own failure passes through" {
  expect select([1]).group_by(n => if n == 1 { fail Stopped {} } else { n }) fails Stopped { .. }
}

data Manager { name: Text? }

test "an optional key works inside a record" {
  managers: List<Text?> = ["ann", none, "ann", none]
  groups = select(managers).group_by(name => Manager { name }).groups
  expect groups.map(group => group.places) == [[0, 2], [1, 3]]
}

test "a list can be replaced by its own result" {
  var numbers: List<Int> = [4, 1, 2]
  numbers = select(numbers).matching(is_even).apply(part => part.sorted()).items
  expect numbers == [2, 1, 4]
}

// This would run out of time if the work for each group depended on the size of the whole list.
test "a long list can have very many groups" {
  numbers = List.filled_by(200_000, place => place)
  woven = select(numbers).group_by(n => n / 2).range(1).apply(part => part + part, grow: :last)
  expect woven.items == numbers.flat_map(n => if is_even(n) { [n] } else { [n, n] })
}

test "a mismatch from a call inside the function can be caught outside it" {
  var refused = List<Size>()
  _ = select([7, 8]).apply(part => select(part).range(1).apply(_ => []).items) catch mismatch {
    refused = mismatch.group.places
  }

  expect refused == [1]
}

test "a mismatch from a call inside the function is about the part that it was given" {
  // The refund is row 2 of the sales, and row 1 of bo's.
  expect by_customer().apply(part => {
    select(part).matching(sale => sale.amount < 0).apply(_ => []).items
  }, close: :last) fails LengthMismatch { group: Group { keys: [], places: [1] }, returned: 0 }
}

test "narrowing keeps the groups in order, though it takes the first one's first item" {
  numbers = [1, 2, 3, 4]
  var calls = List<List<Int>>()
  woven = select(numbers).group_by(n => n % 2).matching(n => n > 1).apply(part => {
    calls.push(part)
    part.reversed()
  })

  expect calls == [[3], [2, 4]]
  expect woven.items == [1, 4, 3, 2]
  expect woven.origins[1] == :made(place: 1, group: 1, output: 0)
}

test "one group can close evenly while another grows evenly" {
  letters = "aAbBcC".char_list()
  woven = select(letters)
    .group_by(letter => letter is 'a'..='z')
    .apply(part => {
      if part[0] == 'a' { "12".char_list() } else { "34567".char_list() }
    }, close: :evenly, grow: :evenly)

  expect woven.items == "1342567".char_list()
  expect woven.origins.map(place_of) == [0, 1, 1, 2, 3, 3, 5]
}

test "an inner key is asked group by group, and isn't asked again once it fails" {
  var asked = List<Int>()
  expect select([1, 2, 3, 4]).group_by(n => n % 2).group_by(n => {
    asked.push(n)
    if n == 2 { fail Stopped {} }
    n
  }) fails Stopped { .. }

  expect asked == [1, 3, 2]
}

fn groups_between(start: Int, end: Int) -> List<Group> {
  select([1, 2, 3, 4]).range(start, end).groups
}

test "a range panics if it goes backward or starts below 0" {
  (start, end) = each((3, 2), (-1, 2))
  sim.allow_panics(1)
  expect tasks.isolated(() => groups_between(start, end)) fails tasks.StopReport {
    reason: :panic,
    ..,
  }
}

test "an empty range at the end of the list has no groups" { expect groups_between(4, 4) == [] }
