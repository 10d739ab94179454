// Decides how a group's outputs are shared among its places in a traced call. That depends on their
// leads alone. A lead is the rank of an output's first source, or none if it has no sources.
import ./grouping { Group }

// The place with a given rank gets the outputs from `bounds[rank]` up to `bounds[rank + 1]`.
pub type Placement { pub readonly leads: List<Int?>, pub readonly bounds: List<Size> }
  where bounds.all(bound => bound <= leads.size)

pub fn Placement.suits(self, group: Group) -> Bool { @bounds.size == group.places.size + 1 }

// An output whose lead is new starts a run, which lasts until the next such output. The runs go in
// the open places, in order.
pub fn place_outputs(take leads: List<Int?>, place_count: Size) -> Placement {
  require are_ranks(leads, place_count)
  claim result.leads.size == old leads.size and result.bounds.size == place_count + 1

  var is_open = List.filled(place_count, false), run_starts = List<Size>()
  for output, lead in leads {
    if lead is some(rank) and not is_open[rank] {
      is_open[rank] = true
      run_starts.push(output)
    }
  }

  var bounds: List<Size> = [0], placed_runs = 0
  for rank in 0..place_count {
    if is_open[rank] { placed_runs += 1 }
    bounds.push(outputs_in_runs(run_starts, placed_runs, leads.size))
  }

  Placement { leads, bounds }
}

// How many outputs have a place once the first few runs do. The outputs that come before any run go
// with the first one. If there are no runs, they have none to wait for, and go in the first place.
fn outputs_in_runs(run_starts: [Size], placed_runs: Size, output_count: Size) -> Size {
  if placed_runs >= run_starts.size { return output_count }
  if placed_runs == 0 { 0 } else { run_starts[placed_runs] }
}

pub inline fn are_ranks(leads: [Int?], place_count: Size) -> Bool {
  leads.all(lead => lead is not some(rank) or 0 <= rank < place_count)
}
