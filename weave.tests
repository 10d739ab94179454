fn is_even(number: Int) -> Bool { number % 2 == 0 }

data Stopped {}

test "only the matching items are sorted" {
  woven = select([8, 7, 4, 3, 6, 1]).matching(is_even).apply(part => part.sorted())
  expect woven.items == [4, 7, 6, 3, 8, 1]
}

test "a function that changes nothing gives back the original list" (numbers: List<Int>) {
  expect select(numbers).matching(is_even).apply(part => part).items == numbers
}

test "a selection can be kept, narrowed and used again" {
  numbers = [8, 7, 4, 3, 6, 1]
  evens = select(numbers).matching(is_even)
  expect evens.matching(n => n > 4).apply(part => part.sorted()).items == [6, 7, 4, 3, 8, 1]
  expect evens.apply(part => part.reversed()).items == [6, 7, 4, 3, 8, 1]
}

test "an inner test only sees what the outer one selected" {
  var seen = List<Int>()
  _ = select([1, 2, 3, 4]).matching(is_even).matching(number => {
    seen.push(number)
    true
  })

  expect seen == [2, 4]
}

test "the function isn't run when nothing is selected" {
  expect select([1, 3]).matching(is_even).apply(_ => fail Stopped {}).items == [1, 3]
  expect select(List<Int>()).apply(_ => fail Stopped {}).items == []
}

test "a call is strict about lengths" {
  evens = select([2, 3, 4]).matching(is_even)
  expect evens.apply(_ => [0]) fails LengthMismatch { given: 2, returned: 1, .. }
  expect evens.apply(part => part + [0]) fails LengthMismatch { given: 2, returned: 3, .. }
}

test "the caller's own failures pass through" {
  expect select([1]).matching(_ => fail Stopped {}) fails Stopped {}
  expect select([1]).apply(_ => fail Stopped {}) fails Stopped {}
}
