fn is_even(number: Int) -> Bool { number % 2 == 0 }

data Stopped {}

test "only the matching items are sorted" {
  woven = select([8, 7, 4, 3, 6, 1]).matching(is_even).apply(part => part.sorted())
  expect woven.items == [4, 7, 6, 3, 8, 1]
}

test "a function that changes nothing gives back the original list" (numbers: List<Int>) {
  expect select(numbers).matching(is_even).apply(part => part).items == numbers
}

test "a selection can be kept, narrowed and used again" {
  numbers = [8, 7, 4, 3, 6, 1]
  evens = select(numbers).matching(is_even)
  expect evens.matching(n => n > 4).apply(part => part.sorted()).items == [6, 7, 4, 3, 8, 1]
  expect evens.apply(part => part.reversed()).items == [6, 7, 4, 3, 8, 1]
}

test "an inner test only sees what the outer one selected" {
  var seen = List<Int>()
  _ = select([1, 2, 3, 4]).matching(is_even).matching(number => {
    seen.push(number)
    true
  })

  expect seen == [2, 4]
}

test "the function isn't run when nothing is selected" {
  expect select([1, 3]).matching(is_even).apply(_ => fail Stopped {}).items == [1, 3]
  expect select(List<Int>()).apply(_ => fail Stopped {}).items == []
}

test "a call is strict about lengths" {
  evens = select([2, 3, 4]).matching(is_even)
  expect evens.apply(_ => [0]) fails LengthMismatch { given: 2, returned: 1, .. }
  expect evens.apply(part => part + [0]) fails LengthMismatch { given: 2, returned: 3, .. }
}

test "the caller's own failures pass through" {
  expect select([1]).matching(_ => fail Stopped {}) fails Stopped {}
  expect select([1]).apply(_ => fail Stopped {}) fails Stopped {}
}

data Sale { customer: Text, amount: Int }

const sales: List<Sale> = [
  Sale { customer: "bo", amount: 5 },
  Sale { customer: "ann", amount: 10 },
  Sale { customer: "bo", amount: -2 },
  Sale { customer: "cy", amount: 7 },
  Sale { customer: "ann", amount: 1 },
  Sale { customer: "ann", amount: 4 },
]

fn by_customer() -> Selection<Sale, Text> { select(sales).group_by(sale => sale.customer) }

fn running_totals(part: [Sale]) -> List<Sale> {
  var total = 0
  part.map(sale => {
    total += sale.amount
    Sale { ..sale, amount: total }
  })
}

fn amounts(rows: [Sale]) -> List<Int> { rows.map(sale => sale.amount) }

test "each customer gets running totals, and the rows keep their order" {
  rows = by_customer().apply(running_totals).items
  expect amounts(rows) == [5, 10, 3, 7, 11, 15]
  expect rows.map(sale => sale.customer) == sales.map(sale => sale.customer)
}

test "the function runs once for each group, in the order of their first items" {
  var calls = List<List<Int>>()
  _ = by_customer().apply(part => {
    calls.push(amounts(part))
    part
  })

  expect calls == [[5, -2], [10, 1, 4], [7]]
}

test "a key may itself be none" {
  woven = select([1, 2, 3, 4]).group_by(n => if is_even(n) { some(0) } else { none })
  expect woven.apply(part => part.reversed()).items == [3, 4, 1, 2]
}

test "a strict call names the first offending group, and runs no later one" {
  var call_count = 0
  expect by_customer().apply(part => {
    call_count += 1
    [part[0], part[0]]
  }) fails LengthMismatch { key: "ann", given: 3, returned: 2 }

  expect call_count == 2
}

test "a mismatch reads as a sentence" {
  expect "{LengthMismatch<Text> { key: "ann", given: 3, returned: 2 }}"
    == "ann: the function was given 3 items and returned 2"
  expect "{LengthMismatch { key: Ungrouped.selection, given: 1, returned: 0 }}"
    == "selection: the function was given 1 item and returned 0"
}
