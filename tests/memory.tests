// Checks that a call's memory depends on what the function returns, and not on how long those lists
// once were.
import tasks
import weave { Output, Selection }

// Fails the test if the work ever holds more than this many bytes.
fn with_memory<R: Copy + Owned, E: Copy>(bytes: Int, work: concurrent fn() -> R fails E) -> R
    fails E {
  tasks.isolated(limits: tasks.Limits { memory: bytes }, work) catch tasks.StopReport(report) {
    panic("{report}")
  }
}

const lookup_limit = 50_000_000
const numbers: List<Int> = List.filled_by(2_000, n => n)
const catalog: List<Int> = List.filled_by(50_000, n => n)

fn singly() -> Selection<Int> { weave.select(numbers).group_by(n => n) }

// The list that this returns still has room for all of the entries.
fn look_up(entries: [Int], wanted: Int) -> List<Int> {
  var found = copy entries
  found.retain(n => n == wanted)
  found
}

test "answers that were once a whole catalog take little memory" {
  woven = with_memory(lookup_limit, () => singly().apply(part => look_up(catalog, part[0])))
  expect woven.items == numbers
}

test "traced answers that were once a whole catalog take little memory" {
  traced = with_memory(lookup_limit, () => singly().apply_traced(part => {
    var outputs = catalog.map(n => Output<Int> { item: n, sources: [] })
    outputs.retain(output => output.item == part[0])
    outputs
  }))

  expect traced.items == numbers
}

test "sources that were once a whole catalog take little memory" {
  traced = with_memory(lookup_limit, () => {
    singly().apply_traced(part => [Output { item: part[0], sources: look_up(catalog, 0) }])
  })

  expect traced.items == numbers
  for place, sources in traced.sources { expect sources == [place] }
}

test "answers that were emptied take little memory" {
  woven = with_memory(lookup_limit, () => {
    evens = weave.select(numbers).matching(n => n % 2 == 0).group_by(n => n)
    evens.apply(_ => look_up(catalog, -1), close: :last)
  })

  expect woven.items == numbers.filter(n => n % 2 == 1)
}

test "a call that's refused at its last group takes little memory" {
  lacking = catalog.filter(n => n != 1_999)
  message = with_memory(lookup_limit, () => {
    _ = singly().apply(part => look_up(lacking, part[0])) catch mismatch { return "{mismatch}" }
    "it wasn't refused"
  })

  expect message == `group "1999" has 1 item, but the function returned 0`
}
