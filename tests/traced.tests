// Examples of the traced call.
import weave { Group, LengthMismatch, Output, Selection, TraceFailure, Traced }
import ./helpers { Stopped, place_of }

// Reads outputs such as "b[2] c[0,2] p[]", each of which has its sources in brackets.
fn parse_outputs(answer: Str) -> List<Output<Text>> {
  answer.words().map(word => {
    numbers = word[2..word.size - 1].replace(",", " ")
    Output<Text> {
      item: word[..1],
      sources: numbers.words().map(number => number.to_int() else panic("not a number")),
    }
  })
}

// Gives this answer for a playlist's small letters.
fn edit_playlist(
  playlist: Str,
  answer: Str,
  may_close: Bool = true,
  may_grow: Bool = true,
) -> Traced<Text> {
  songs: List<Text> = playlist.words().map(word => word)
  small = weave.select(songs).matching(song => song == song.lower_ascii())
  small.apply_traced(_ => parse_outputs(answer), may_close, may_grow)
}

// The new playlist, or the failure's message.
fn edited(playlist: Str, answer: Str, may_close: Bool = true, may_grow: Bool = true) -> Text {
  traced = edit_playlist(playlist, answer, may_close, may_grow) catch failure { return "{failure}" }
  traced.items.join(" ")
}

test edited {
  "a X b Y c", "p[] b[1] h[2] c[2] q[]" => "X p b Y h c q"
  "a X b Y c", "p[] q[]"                => "p q X Y"
  "a X b Y c", ""                       => "X Y"
  "a X b Y c", "c[2] a[0] b[1]"         => "c X a Y b"
  "a X b Y c", "a[0] b[1] a[0] c[2]"    => "a X b a Y c"
}

test "a dropped item's own place closes" {
  expect edited("a a X b Y c", "a[0] a[1] c[3]", may_grow: false) == "a a X Y c"
}

test "a repeated item's copies share its place and its source" {
  traced = edit_playlist("a a X b Y c", "a[0] a[1] b[2] b[2] c[3]", may_close: false)
  expect traced.items.join(" ") == "a a X b b Y c"
  expect traced.origins[3] == :made(place: 3, group: 0, output: 2)
  expect traced.origins[4] == :made(place: 3, group: 0, output: 3)
  expect traced.sources == [[0], [1], [2], [3], [3], [4], [5]]
  expect traced.groups == [Group { keys: [], places: [0, 1, 3, 5] }]
}

test "a sort moves items among the open places" {
  traced = edit_playlist("c X a Y c Z b", "a[1] b[3] b[3] c[0,2]")
  expect traced.items.join(" ") == "a X b b Y Z c"
  expect traced.origins.map(place_of) == [0, 1, 2, 2, 3, 5, 6]
  expect traced.sources == [[2], [1], [6], [6], [3], [5], [0, 4]]
}

test "sources keep their order and their repeats" {
  traced = edit_playlist("a X b", "s[1,0,1,1] p[]")
  expect traced.sources == [[1], [2, 0, 2, 2], []]
}

test "a bad source fails the call, which names the first one of the first such output" {
  expect edited("a X b", "a[0] b[1,7,2] c[3]")
    == "the selection has 2 items, but output 1 names item 7"

  expect edited("X a", "a[1]") == "the selection has 1 item, but output 0 names item 1"
  for source in [-1, Int.min_value(), Int.max_value()] {
    expect edit_playlist("X a", "p[] a[{source}]") fails TraceFailure {
      group: Group { keys: [], places: [1] },
      reason: :bad_source(output: 1, source: source),
    }
  }
}

test "closing and growing are allowed separately, even if the length is unchanged" {
  playlist = "a X b Y c"
  answer = "a[0] a[0] c[2]"
  expect edited(playlist, answer, false, false) == "the selection would grow place 0"
  expect edited(playlist, answer, may_grow: false) == "the selection would grow place 0"
  expect edited(playlist, answer, may_close: false) == "the selection would close place 2"
  expect edited(playlist, answer) == "a a X Y c"
}

test "an output with no sources doesn't keep the first place from closing" {
  playlist = "a X b"
  answer = "p[] b[1]"
  expect edited(playlist, answer, false, false) == "the selection would close place 0"
  expect edited(playlist, answer, may_grow: false) == "the selection would grow place 2"
  expect edited(playlist, answer) == "X p b"
  expect edit_playlist(playlist, answer).sources == [[1], [], [2]]
}

test "a refusal names the earliest offending place, whether it closes or grows" {
  expect edited("X a b c", "c[2] c[2]", false, false) == "the selection would close place 1"
  expect edited("X a b c", "b[1] b[1] a[0] a[0]", false, false)
    == "the selection would grow place 1"
}

test "by default no place may close or grow" {
  songs: List<Text> = ["X", "a"]
  last = weave.select(songs).range(1)
  group = Group { keys: [], places: [1] }
  expect last.apply_traced(_ => []) fails TraceFailure { group, reason: :would_close(place: 1) }
  expect last.apply_traced(_ => parse_outputs("a[0] a[0]")) fails TraceFailure {
    group,
    reason: :would_grow(place: 1),
  }

  // This place isn't open, but it gets one output, so it neither closes nor grows.
  expect last.apply_traced(_ => parse_outputs("p[]")).items == ["X", "p"]
}

test "a bad source comes before a refusal" {
  expect edited("a X b", "a[0] a[0] b[0,2]", each(false, true), each(false, true))
    == "the selection has 2 items, but output 2 names item 2"
}

data Row { name: Text, amount: Int }

const report: List<Row> = [
  Row { name: "ann", amount: 10 },
  Row { name: "bo", amount: 5 },
  Row { name: "ann", amount: 3 },
  Row { name: "bo", amount: 7 },
  Row { name: "ann", amount: 20 },
]

fn by_customer() -> Selection<Row> { weave.select(report).group_by(row => row.name) }

// A heading has no amount.
fn lines(traced: Traced<Row>) -> List<Text> {
  traced.items.map(row => if row.amount == 0 { row.name } else { "{row.name} {row.amount}" })
}

fn themselves<T: Copy>(part: [T]) -> List<Output<T>> {
  List.filled_by(part.size, at => Output { item: part[at], sources: [at] })
}

fn total(name: Str, rows: [Row]) -> Output<Row> {
  Output {
    item: Row { name, amount: rows.sum(row => row.amount) },
    sources: List.filled_by(rows.size, at => at),
  }
}

test "a merged row goes in the place of the first row that it names" {
  backward = by_customer().apply_traced(rows => {
    sum = total(rows[0].name, rows)
    [Output { ..sum, sources: sum.sources.reversed() }]
  }, may_close: true)

  expect lines(backward) == ["bo 12", "ann 33"]
  expect backward.sources == [[3, 1], [4, 2, 0]]

  forward = by_customer().apply_traced(rows => [total(rows[0].name, rows)], may_close: true)
  expect lines(forward) == ["ann 33", "bo 12"]
}

test "a heading goes before a group's first row, and a total after its last" {
  traced = by_customer().apply_traced(rows => {
    heading = Output { item: Row { name: "{rows[0].name} heading", amount: 0 }, sources: [] }
    [heading] + themselves(rows) + [total("{rows[0].name} total", rows)]
  }, may_grow: true)

  expect lines(traced) == [
    "ann heading", "ann 10", "bo heading", "bo 5", "ann 3", "bo 7", "bo total 12", "ann 20",
    "ann total 33",
  ]

  expect traced.sources == [[], [0], [], [1], [2], [3], [1, 3], [4], [0, 2, 4]]
}

fn first_and_third(rows: [Row]) -> List<Output<Row>> {
  [Output { item: rows[0], sources: [0] }, Output { item: rows[0], sources: [2] }]
}

test "a source is checked against its own group" {
  failure = TraceFailure {
    group: Group { keys: ["bo"], places: [1, 3] },
    reason: :bad_source(output: 1, source: 2),
  }

  expect by_customer().apply_traced(first_and_third, may_close: true) fails failure
  expect "{failure}" == `group "bo" has 2 items, but output 1 names item 2`
}

test "the first group that fails ends a traced call" {
  failure = TraceFailure {
    group: Group { keys: ["ann"], places: [0, 2, 4] },
    reason: :would_close(place: 2),
  }

  var call_count = 0
  expect by_customer().apply_traced(rows => {
    call_count += 1
    first_and_third(rows)
  }) fails failure

  expect call_count == 1
  expect "{failure}" == `group "ann" would close place 2`
}

test "a nested group's refusal has both keys, and comes before the next outer group is run" {
  rows: List<(Text, Int)> = [("ann", 2026), ("bo", 2026), ("ann", 2027), ("ann", 2027)]
  var calls = List<List<(Text, Int)>>(), message = ""
  _ = weave.select(rows).group_by(row => row.0).group_by(row => row.1).apply_traced(part => {
    calls.push(part)
    var outputs = themselves(part)
    if part.size > 1 {
      outputs.push(Output { item: (copy "total", part[0].1), sources: [] })
    }

    outputs
  }) catch failure {
    message = "{failure}"
  }

  expect message == `group "ann" / "2027" would grow place 3`
  expect calls == [[("ann", 2026)], [("ann", 2027), ("ann", 2027)]]
}

test "sources are numbered within a narrowed group" {
  traced = by_customer().range(1).apply_traced(rows => themselves(rows)[1..], may_close: true)
  expect lines(traced) == ["ann 10", "bo 5", "ann 20"]
  expect traced.sources == [[0], [1], [4]]
}

test "a traced function isn't run when nothing is selected" {
  traced = weave.select([1, 3]).matching(n => n > 5).apply_traced(_ => fail Stopped {})
  expect traced.items == [1, 3]
  expect traced.sources == [[0], [1]]
  expect weave.select(List<Int>()).apply_traced(_ => fail Stopped {}).items == []
}

test "a traced function's own failure passes through" {
  expect by_customer().apply_traced(_ => fail Stopped {}) fails Stopped { .. }
}

// Fails in one of three ways, or else changes nothing.
fn with_inner_calls(rows: [Row], way: Int) -> List<Row> {
  rest = weave.select(rows).range(1)
  match way {
    0 => rest.apply_traced(_ => []).items
    1 => rest.apply(_ => []).items
    2 => fail Stopped {}
    else => rest.apply_traced(part => themselves(part)).items
  }
}

fn nested(way: Int, is_traced: Bool) -> List<Row> {
  if not is_traced {
    return by_customer().apply(rows => with_inner_calls(rows, way)).items
  }

  by_customer().apply_traced(rows => themselves(with_inner_calls(rows, way))).items
}

test "either call's function may make either call, whose failure passes through" {
  is_traced = each(false, true)
  group = Group { keys: [], places: [1, 2] }
  expect nested(0, is_traced) fails TraceFailure { group, reason: :would_close(place: 1) }
  expect nested(1, is_traced) fails LengthMismatch { group, returned: 0 }
  expect nested(2, is_traced) fails Stopped { .. }
  expect nested(3, is_traced) == report
}

// These would run out of time if the work for a group or an output depended on the whole list.

test "a traced call can have very many groups" {
  numbers = List.filled_by(200_000, place => place)
  pairs = weave.select(numbers).group_by(n => n / 2)
  traced = pairs.apply_traced(part => themselves(part)[1..], may_close: true)
  expect traced.items == numbers.filter(n => n % 2 == 1)
}

test "a traced group can have very many outputs, and an output very many sources" {
  numbers = List.filled_by(200_000, place => place)
  traced = weave.select(numbers).apply_traced(
    part => themselves(part).reversed() + [Output { item: -1, sources: part }],
    may_grow: true,
  )

  expect traced.items == numbers.reversed() + [-1]
  expect traced.sources[numbers.size] == numbers
}
