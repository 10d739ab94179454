// What the two models' tests and the tests of memory share: selections to generate, a user's
// closures that keep state, and a way to compare how two calls end. The models themselves stay in
// their own files.
import random
import weave { LengthMismatch, TraceFailure }
import ./helpers { Stopped }

// With so few values, tests match often and keys collide.
pub type Small = Int where 0 <= it <= 7

pub type Step =
  | at_least(Small)
  | range(start: Small, count: Small)
  | by_remainder(Small)
  | kept_by_chance
  | by_chance(Small)
  | near_at_least(low: Small, before: Int, after: Int)
  | near_by_chance(before: Small, after: Small)

pub type Steps = List<Step> where it.size <= 4

// Generated lists are mostly short, and then little is left after a few steps.
pub const longer: List<Int> = List.filled_by(60, place => place * 7 % 12)

// The state of a user's closures. The package and the model each get their own, so they only agree
// if they make the same calls in the same order.
pub data Caller { generator: random.Rng, asked: List<Int> = [], given: List<List<Int>> = [] }

pub fn Caller.roll(edit self, item: Int, sides: Int) -> Int {
  @asked.push(item)
  @generator.below(sides)
}

pub fn selected(items: [Int], steps: [Step], edit caller: Caller) -> weave.Selection<Int> {
  from items

  var selection = weave.select(items)
  for step in steps {
    selection = match step {
      :at_least(low) => selection.matching(n => n >= low)
      :range(start, count) => selection.range(start, start + count)
      :by_remainder(divisor) => selection.group_by(n => n % (divisor + 1))
      :kept_by_chance => selection.matching(n => caller.roll(n, 4) > 0)
      :by_chance(most) => selection.group_by(n => caller.roll(n, most + 1))
      :near_at_least(low, before, after) => selection.matching(n => n >= low, before, after)
      :near_by_chance(before, after) =>
        selection.matching(n => caller.roll(n, 6) == 0, before, after)
    }
  }

  selection
}

pub type Ending<R> =
  | returned(R)
  | mismatched(LengthMismatch)
  | trace_failed(TraceFailure)
  | stopped(Stopped)

pub fn ending_of<R>(call: fn() -> R fails LengthMismatch | TraceFailure | Stopped) -> Ending<R> {
  Ending<R>.returned(call()) catch problem {
    match problem {
      LengthMismatch(mismatch) => :mismatched(mismatch)
      TraceFailure(failure) => :trace_failed(failure)
      Stopped(stopped) => :stopped(stopped)
    }
  }
}
