// The examples in README.md, as they're written there. test/readme.sh runs its first program, and
// its table of policies is among the cases of dots_replaced, in select_and_apply.tests.
import weave

test "following items through a sort" {
  rows = weave.numbered(["pear", "fig", "date"])
  sorted = weave.select(rows).range(1).apply(part => part.sorted_by(row => row.item))
  expect sorted.items.map(row => row.place) == [0, 2, 1]
}

test "the traced playlist" {
  // Drop b from a playlist whose small letters are selected.
  playlist = "aaXbYc".char_list()
  edited = weave.select(playlist)
    .matching(song => song is 'a'..='z')
    .apply_traced(part => {
      wanted = weave.numbered(part).filter(row => row.item != 'b')
      wanted.map(row => weave.Output { item: row.item, sources: [row.place] })
    }, may_close: true)

  expect edited.items == "aaXYc".char_list()
}

test "the traced report" {
  // Merge each customer's rows into their sum.
  sales: List<(Text, Int)> = [("ann", 10), ("bo", 5), ("ann", 3), ("bo", 7), ("ann", 20)]
  report = weave.select(sales)
    .group_by(sale => sale.0)
    .apply_traced(rows => {
      total = (copy rows[0].0, rows.sum(sale => sale.1))
      [weave.Output { item: total, sources: List.filled_by(rows.size, at => at) }]
    }, may_close: true)

  expect report.items == [("ann", 33), ("bo", 12)]
  expect report.sources == [[0, 2, 4], [1, 3]]
}

test "a match and its neighbours" {
  // Reverse X along with the one letter before it and the two after it.
  letters = "abXcde".char_list()
  near = weave.select(letters).matching(letter => letter == 'X', before: 1, after: 2)
  expect near.groups[0].places == [1, 2, 3, 4]
  expect near.apply(part => part.reversed()).items == "adcXbe".char_list()
}

test "a customer's own next row" {
  // Refund a disputed row and that customer's next one.
  rows: List<(Text, Text)> = [("ann", "disputed"), ("bo", "train"), ("ann", "fee")]
  statement = weave.select(rows).group_by(row => row.0).apply(own_rows => {
    disputed = weave.select(own_rows).matching(row => row.1 == "disputed", after: 1)
    disputed.apply(part => part.map(row => (copy row.0, copy "refunded"))).items
  })

  expect statement.items == [("ann", "refunded"), ("bo", "train"), ("ann", "refunded")]
}

pub data Refused { message: Text }

// README.md says `export fn`, which a .tests file can't.
fn with_evens_replaced(numbers: [Int], others: [Int]) -> List<Int> fails Refused {
  evens = weave.select(numbers).matching(n => n % 2 == 0)
  evens.apply(_ => others).items catch mismatch { fail Refused { message: "{mismatch}" } }
}

test "a caller can fail with a type of its own" {
  expect with_evens_replaced([1, 2, 3], [8]) == [1, 8, 3]
  expect with_evens_replaced([1, 2, 3], []) fails Refused {
    message: "the selection has 1 item, but the function returned 0",
  }
}
