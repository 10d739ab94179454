// Lemmas about where outputs go.
part of placement

// The leads of the first few outputs are all below a limit.
spec fn lead_below(leads: [Int?], count: Int, limit: Int) -> Bool {
  every output, lead in leads {
    if output < count and lead is some(rank) { 0 <= rank < limit }
  }
}

// Placing whole runs, as place_outputs does, puts each output where the rule says.
proof fn runs_give_bound(leads: [Int?], place_count: Int, rank: Int) {
  require lead_below(leads, leads.size, place_count) and 0 < rank <= place_count

  spec starts = with_new_leads(leads, leads.size)
  spec placed = open_ranks(leads, rank).size
  spec bound = if placed >= starts.size {
    leads.size
  } else if placed == 0 {
    0
  } else {
    starts[placed]
  }

  claim is_bound(bound, leads, place_count, rank)

  one_place_for_each_run(leads, leads.size, place_count)
  prove starts.size == open_ranks(leads, place_count).size
  passing_in_order(at => leads_any(leads, leads.size, at), rank, place_count)
  prove every output in 0..leads.size {
    (output < bound) == (rank_by_leads(leads, place_count, output) < rank)
  } by {
    passing_in_order(at => has_new_lead(leads, at), output + 1, leads.size)
  }
}

// Of the numbers that pass a test, those below a limit come first.
proof fn passing_in_order(passes: fn(Int) -> Bool, limit: Int, count: Int) {
  require 0 <= limit <= count

  spec below = range_list(0, limit).filter(passes)
  spec all = range_list(0, count).filter(passes)

  claim below.size <= all.size
  claim every at, number in all { (number < limit) == (at < below.size) }

  prove range_list(0, count) == range_list(0, limit) + range_list(limit, count)
  prove all == below + range_list(limit, count).filter(passes)
}

// The first few outputs have as many new leads as there are items that lead them.
proof fn one_place_for_each_run(leads: [Int?], count: Int, limit: Int) {
  require 0 <= count <= leads.size and lead_below(leads, count, limit)
  decreases count

  claim with_new_leads(leads, count).size
    == range_list(0, limit).count(rank => leads_any(leads, count, rank))

  if count > 0 {
    one_place_for_each_run(leads, count - 1, limit)
    if leads[count - 1] is some(lead) {
      count_differs_at(
        range_list(0, limit),
        lead,
        rank => leads_any(leads, count, rank),
        rank => leads_any(leads, count - 1, rank),
      )
    } else {
      count_same(
        range_list(0, limit),
        rank => leads_any(leads, count, rank),
        rank => leads_any(leads, count - 1, rank),
      )
    }
  }
}
