// Decides how a group's outputs are shared among its places in a traced call. That depends on their
// leads alone. A lead is the rank of an output's first source, or none if it has no sources.
part proofs/lead_lemmas

// The place with a given rank gets the outputs from `bounds[rank]` up to `bounds[rank + 1]`.
pub type Placement { pub readonly leads: List<Int?>, pub readonly bounds: List<Size> }
  where bounds.all(bound => bound <= leads.size)
  claim every rank, bound in @bounds { is_bound(bound, @leads, @bounds.size - 1, rank) }

// How many outputs go in the place with this rank.
pub fn Placement.count_in(self, rank: Size) -> Int {
  require rank + 1 < @bounds.size
  claim (result == 0) == closes(@leads, @bounds.size - 1, rank)
  claim (result > 1) == grows(@leads, @bounds.size - 1, rank)

  @bounds[rank + 1] - @bounds[rank]
}

// An output whose lead is new starts a run, which lasts until the next such output. The runs go in
// the open places, in order.
pub fn place_outputs(take leads: List<Int?>, place_count: Size) -> Placement {
  require are_ranks(leads, place_count)
  claim result.leads.size == old leads.size and result.bounds.size == place_count + 1
  claim result.leads == old leads

  var is_open = List.filled(place_count, false), run_starts = List<Size>()
  run_starts.reserve(place_count)
  for output, lead in leads {
    invariant run_starts == with_new_leads(leads, output)
    invariant every rank in 0..place_count { is_open[rank] == leads_any(leads, output, rank) }

    if lead is some(rank) and not is_open[rank] {
      is_open[rank] = true
      run_starts.push(output)
    }
  }

  var bounds = List<Size>(), placed_runs = 0
  bounds.reserve(place_count + 1)
  bounds.push(0)
  for rank in 0..place_count {
    invariant bounds.size == rank + 1
    invariant placed_runs == open_ranks(leads, rank).size
    invariant every done, bound in bounds { is_bound(bound, leads, place_count, done) }

    if is_open[rank] { placed_runs += 1 }
    proof runs_give_bound(leads, place_count, rank + 1)
    bounds.push(outputs_in_runs(run_starts, placed_runs, leads.size))
  }

  Placement { leads, bounds }
}

// How many outputs have a place once the first few runs do. The outputs that come before any run go
// with the first one. If there are no runs, they have none to wait for, and go in the first place.
fn outputs_in_runs(run_starts: [Size], placed_runs: Size, output_count: Size) -> Size {
  if placed_runs >= run_starts.size { return output_count }
  if placed_runs == 0 { 0 } else { run_starts[placed_runs] }
}

pub inline fn are_ranks(leads: [Int?], place_count: Size) -> Bool {
  leads.all(lead => lead is not some(rank) or 0 <= rank < place_count)
}

// Where outputs go. Each one with a new lead takes the next open place, and any other stays with
// the one before it. Those at the very start go in the first open place, or else in the first
// place.
pub spec fn rank_by_leads(leads: [Int?], place_count: Int, output: Int) -> Int {
  opaque

  claim 0 <= result < max(place_count, 1)

  taken = with_new_leads(leads, output + 1).size
  open_ranks(leads, place_count).get(max(taken - 1, 0)) else 0
}

pub spec fn closes(leads: [Int?], place_count: Int, rank: Int) -> Bool {
  every output in 0..leads.size { rank_by_leads(leads, place_count, output) != rank }
}

pub spec fn grows(leads: [Int?], place_count: Int, rank: Int) -> Bool {
  any later in 0..leads.size, earlier in 0..later {
    rank_by_leads(leads, place_count, earlier) == rank
      and rank_by_leads(leads, place_count, later) == rank
  }
}

// Which of the first few places are open.
spec fn open_ranks(leads: [Int?], count: Int) -> [Int] {
  range_list(0, count).filter(rank => leads_any(leads, leads.size, rank))
}

// Which of the first few outputs have a lead that hasn't led an earlier one.
spec fn with_new_leads(leads: [Int?], count: Int) -> [Int] {
  range_list(0, count).filter(output => has_new_lead(leads, output))
}

spec fn has_new_lead(leads: [Int?], output: Int) -> Bool {
  0 <= output < leads.size and leads[output] is some(rank) and not leads_any(leads, output, rank)
}

// Whether the item with this rank leads any of the first few outputs.
spec fn leads_any(leads: [Int?], count: Int, rank: Int) -> Bool {
  any output, lead in leads { output < count and lead is some(named) and named == rank }
}

// Just the outputs before the bound go in the places before number rank.
pub spec fn is_bound(bound: Int, leads: [Int?], place_count: Int, rank: Int) -> Bool {
  every output in 0..leads.size {
    (output < bound) == (rank_by_leads(leads, place_count, output) < rank)
  }
}
