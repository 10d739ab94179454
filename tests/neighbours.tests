// Examples of matches that bring their neighbours along.
import weave { Group, Output, Selection }
import ./helpers { Stopped }

fn is_capital(letter: Char) -> Bool { letter is 'A'..='Z' }

fn places_of<T>(selection: Selection<T>) -> List<List<Size>> {
  selection.groups.map(group => group.places)
}

fn near_capitals(letters: Str, before: Int, after: Int) -> List<List<Size>> {
  places_of(weave.select(letters.char_list()).matching(is_capital, before, after))
}

test near_capitals {
  "abXcde", 1, 2                          => [[1, 2, 3, 4]]
  "XabY", 1, 0                            => [[0, 2, 3]]
  "abXYcd", 1, 1                          => [[1, 2, 3, 4]]
  "aXb", -1, 1                            => [[1, 2]]
  "aXb", 1, Int.min_value()               => [[0, 1]]
  "aXb", Int.min_value(), Int.min_value() => [[1]]
  "aXb", Int.max_value(), Int.max_value() => [[0, 1, 2]]
  "abc", 5, 5                             => []
  "", 1, 1                                => []
}

test "neighbours are reversed along with their match" {
  letters = "abXcde".char_list()
  near = weave.select(letters).matching(is_capital, before: 1, after: 2)
  expect near.apply(part => part.reversed()).items == "adcXbe".char_list()
}

test "separate stretches are one group" {
  letters = "aXbcdYe".char_list()
  near = weave.select(letters).matching(is_capital, before: 1)
  expect near.groups == [Group { keys: [], places: [0, 1, 4, 5] }]
  expect near.apply(part => part.reversed()).items == "YdbcXae".char_list()
}

test "a count that isn't given is 0" {
  letters = "aXbcdYe".char_list()
  expect places_of(weave.select(letters).matching(is_capital, after: 1)) == [[1, 2, 5, 6]]
  expect places_of(weave.select(letters).matching(is_capital)) == [[1, 5]]
}

test "an item that's near two matches is asked about once, and selected once" {
  letters = "aXbYcd".char_list()
  var asked = List<Char>(), given = List<List<Char>>()
  near = weave.select(letters).matching(letter => {
    asked.push(letter)
    is_capital(letter)
  }, before: 1, after: 1)

  _ = near.apply(part => {
    given.push(part)
    part
  })

  expect asked == letters
  expect given == ["aXbYc".char_list()]
}

test "a test may fail on a neighbour, and isn't asked again" {
  var asked = List<Char>()
  expect weave.select("aXbc".char_list()).matching(letter => {
    asked.push(letter)
    if letter == 'b' { fail Stopped {} }
    is_capital(letter)
  }, after: 2) fails Stopped { .. }

  expect asked == "aXb".char_list()
}

test "with no match, the function isn't run" {
  letters = "abc".char_list()
  near = weave.select(letters).matching(is_capital, before: 5, after: 5)
  expect near.apply(_ => fail Stopped {}).items == letters
}

test "neighbours are grouped like any other item" {
  numbers = [1, 3, 20, 5, 2, 4, 31, 6]
  grouped = weave.select(numbers).matching(n => n > 9, before: 1, after: 1).group_by(n => n % 2)
  expect grouped.groups
    == [Group { keys: ["1"], places: [1, 3, 6] }, Group { keys: ["0"], places: [2, 5, 7] }]

  expect grouped.apply(part => part.reversed()).items == [1, 31, 6, 5, 2, 4, 3, 20]
}

test "a range counts neighbours like any other item, across separate stretches" {
  letters = "abXcdYe".char_list()
  middle = weave.select(letters).matching(is_capital, before: 1, after: 1).range(1, 4)
  expect places_of(middle) == [[2, 3, 4]]
  expect middle.apply(part => part.reversed()).items == "abdcXYe".char_list()
}

test "a traced function can merge a match with its neighbours" {
  letters = "abXcd".char_list()
  near = weave.select(letters).matching(is_capital, before: 1, after: 1)
  merged = Output<Char> { item: 'm', sources: [1, 0, 2] }
  traced = near.apply_traced(_ => [merged], may_close: true)
  expect traced.items == "amd".char_list()
  expect traced.sources == [[0], [2, 1, 3], [4]]

  var message = ""
  _ = near.apply_traced(_ => [merged]) catch failure { message = "{failure}" }
  expect message == "the selection would close place 1"
}

test "a match doesn't bring back an item that the outer selection left out" {
  letters = "abXcd".char_list()
  middle = weave.select(letters).range(2, 4)
  expect places_of(middle.matching(is_capital, before: 2, after: 2)) == [[2, 3]]
}

test "an item that was left out still counts toward the distance" {
  letters = "ab.X.cd".char_list()
  undotted = weave.select(letters).matching(letter => letter != '.')
  expect places_of(undotted.matching(is_capital, before: 1, after: 1)) == [[3]]
  expect places_of(undotted.matching(is_capital, before: 2, after: 2)) == [[1, 3, 5]]
}

test "an item that was left out brings no neighbours, though it would pass" {
  letters = "Xab".char_list()
  expect weave.select(letters).range(1).matching(is_capital, after: 2).groups == []
}

test "a match only brings neighbours from its own group" {
  numbers = [2, 1, 20, 3, 4, 6]
  near = weave.select(numbers).group_by(n => n % 2).matching(n => n > 9, before: 1, after: 2)
  expect near.groups == [Group { keys: ["0"], places: [2, 4] }]
}

// These two would run out of time if the work for each match or group depended on the counts.

test "a long list can have very many matches and large counts" {
  numbers: List<Size> = List.filled_by(1_000_000, place => place)
  count = each(1, 500_000)
  near = weave.select(numbers).matching(n => n % 2 == 0, before: count, after: count)
  expect places_of(near) == [numbers]
}

test "a long list can have very many groups and large counts" {
  numbers = List.filled_by(400_000, place => place)
  pairs = weave.select(numbers).group_by(n => n % 200_000)
  expect pairs.matching(n => n < 200_000, before: 400_000, after: 400_000).groups == pairs.groups
}
