// Checks that a call's memory depends on what the function returns, and not on how long those lists
// once were.
import random
import tasks
import weave { Output, Selection }
import ./helpers { Stopped }
import ./model_helpers { Caller, Steps, longer, selected }

// Fails the test if the work ever holds more than this many bytes.
fn with_memory<R: Copy + Owned, E: Copy>(bytes: Int, work: concurrent fn() -> R fails E) -> R
    fails E {
  tasks.isolated(limits: tasks.Limits { memory: bytes }, work) catch tasks.StopReport(report) {
    panic("{report}")
  }
}

const lookup_limit = 50_000_000
const numbers: List<Int> = List.filled_by(2_000, n => n)
const catalog: List<Int> = List.filled_by(50_000, n => n)

fn singly() -> Selection<Int> { weave.select(numbers).group_by(n => n) }

// The list that this returns still has room for all of the entries.
fn look_up(entries: [Int], wanted: Int) -> List<Int> {
  var found = copy entries
  found.retain(n => n == wanted)
  found
}

test "answers that were once a whole catalog take little memory" {
  woven = with_memory(lookup_limit, () => singly().apply(part => look_up(catalog, part[0])))
  expect woven.items == numbers
}

test "traced answers that were once a whole catalog take little memory" {
  traced = with_memory(lookup_limit, () => singly().apply_traced(part => {
    var outputs = catalog.map(n => Output<Int> { item: n, sources: [] })
    outputs.retain(output => output.item == part[0])
    outputs
  }))

  expect traced.items == numbers
}

test "sources that were once a whole catalog take little memory" {
  traced = with_memory(lookup_limit, () => {
    singly().apply_traced(part => [Output { item: part[0], sources: look_up(catalog, 0) }])
  })

  expect traced.items == numbers
  for place, sources in traced.sources { expect sources == [place] }
}

test "answers that were emptied take little memory" {
  woven = with_memory(lookup_limit, () => {
    evens = weave.select(numbers).matching(n => n % 2 == 0).group_by(n => n)
    evens.apply(_ => look_up(catalog, -1), close: :last)
  })

  expect woven.items == numbers.filter(n => n % 2 == 1)
}

test "a call that's refused at its last group takes little memory" {
  lacking = catalog.filter(n => n != 1_999)
  message = with_memory(lookup_limit, () => {
    _ = singly().apply(part => look_up(lacking, part[0])) catch mismatch { return "{mismatch}" }
    "it wasn't refused"
  })

  expect message == `group "1999" has 1 item, but the function returned 0`
}

// Each run of the closures below leaves this many bytes of spare room in what it returns. Their
// lists are short, so the limit has space for one run's room, and not for two.
const room = 1_000_000
const one_run_limit = room * 3 / 2

fn with_room(take list: List<Int>, bytes: Int) -> List<Int> {
  list.reserve_exact(bytes / 8)
  list
}

// From no items to twice as many as the function was given. Now and then it fails.
fn any_items(edit generator: random.Rng, part: [Int]) -> List<Int> {
  if generator.below(40) == 0 { fail Stopped { part } }
  List.filled_by(generator.below(2 * part.size + 1), _ => generator.below(100))
}

// The room goes to the list of outputs, or to any one output's sources.
fn any_outputs(edit generator: random.Rng, part: [Int], bytes: Int) -> List<Output<Int>> {
  var outputs = any_items(edit generator, part).map(item => Output {
    item,
    sources: List.filled_by(generator.below(3), _ => generator.below(part.size)),
  })

  if edit outputs.get(generator.below(2 * outputs.size + 1)) is some(output) {
    output.sources = with_room(output.sources, bytes)
  } else {
    outputs.reserve_exact(bytes / 32)
  }

  outputs
}

// Makes a call twice and keeps both results, so that any room which a result holds counts too.
fn results_of_two<R: Owned, E>(
  steps: Steps,
  seed: u64,
  call: fn(Selection<Int>, edit random.Rng) -> R fails E,
) -> List<R?> {
  var caller = Caller { generator: random.new(seed) }
  selection = selected(longer, steps, edit caller)
  List.filled_by(2, _ => some(call(selection, edit caller.generator)) catch _ { none })
}

// The call stays under the limit, and ends just as it does when it's told to leave no room.
fn expect_room_is_freed<R: Copy + Owned + Equal, E>(
  steps: Steps,
  seed: u64,
  call: concurrent fn(Selection<Int>, edit random.Rng, Int) -> R fails E,
) {
  results = [0, room].map(bytes => with_memory(one_run_limit, () => {
    results_of_two(
      steps,
      seed,
      (selection, edit generator) => call(selection, edit generator, bytes),
    )
  }))

  expect results[0] == results[1]
}

test "apply holds the spare room of one run at most" (steps: Steps, seed: u64) {
  expect_room_is_freed(steps, seed, (selection, edit generator, bytes) => {
    selection.apply(part => with_room(any_items(edit generator, part), bytes), :evenly, :evenly)
  })
}

test "a traced call holds the spare room of one run at most" (steps: Steps, seed: u64) {
  expect_room_is_freed(steps, seed, (selection, edit generator, bytes) => {
    selection.apply_traced(part => any_outputs(edit generator, part, bytes), true, true)
  })
}

test "grouping holds the spare room of one key at most" (steps: Steps, seed: u64) {
  expect_room_is_freed(steps, seed, (selection, edit generator, bytes) => {
    selection.group_by(_ => with_room([generator.below(9)], bytes)).groups
  })
}
