// Lemmas about where leads put their outputs. Unlike the other files here, this is a part of
// placement.stet, whose own proofs use it.
part of placement

// The leads of the first few outputs are all below a limit.
spec fn lead_below(leads: [Int?], count: Int, limit: Int) -> Bool {
  every output, lead in leads {
    if output < count and lead is some(rank) { 0 <= rank < limit }
  }
}

// Placing whole runs, as place_outputs does, puts each output where the rule says.
proof fn runs_give_bound(leads: [Int?], place_count: Int, rank: Int) {
  require lead_below(leads, leads.size, place_count) and 0 < rank <= place_count

  spec starts = with_new_leads(leads, leads.size)
  spec placed = open_ranks(leads, rank).size
  spec bound = if placed >= starts.size {
    leads.size
  } else if placed == 0 {
    0
  } else {
    starts[placed]
  }

  claim is_bound(bound, leads, place_count, rank)

  one_place_for_each_run(leads, leads.size, place_count)
  passing_in_order(at => leads_any(leads, leads.size, at), rank, place_count)
  prove every output in 0..leads.size {
    (output < bound) == (rank_by_leads(leads, place_count, output) < rank)
  } by {
    passing_in_order(at => has_new_lead(leads, at), output + 1, leads.size)
  }
}

// Of the numbers that pass a test, those below a limit come first.
proof fn passing_in_order(passes: fn(Int) -> Bool, limit: Int, count: Int) {
  require 0 <= limit <= count

  spec below = range_list(0, limit).filter(passes)
  spec all = range_list(0, count).filter(passes)

  claim below.size <= all.size
  claim every at, number in all { (number < limit) == (at < below.size) }

  prove range_list(0, count) == range_list(0, limit) + range_list(limit, count)
}

// The first few outputs have as many new leads as there are items that lead them.
proof fn one_place_for_each_run(leads: [Int?], count: Int, limit: Int) {
  require 0 <= count <= leads.size and lead_below(leads, count, limit)
  decreases count

  claim with_new_leads(leads, count).size
    == range_list(0, limit).count(rank => leads_any(leads, count, rank))

  if count > 0 {
    one_place_for_each_run(leads, count - 1, limit)
    if leads[count - 1] is some(lead) {
      count_differs_at(
        range_list(0, limit),
        lead,
        rank => leads_any(leads, count, rank),
        rank => leads_any(leads, count - 1, rank),
      )
    } else {
      count_same(
        range_list(0, limit),
        rank => leads_any(leads, count, rank),
        rank => leads_any(leads, count - 1, rank),
      )
    }
  }
}

// A later output never goes in an earlier place.
pub proof fn lead_ranks_rise(leads: [Int?], place_count: Int, earlier: Int, later: Int) {
  about rank_by_leads(leads, place_count, earlier), rank_by_leads(leads, place_count, later)

  require place_count >= 0
    and 0 <= earlier <= later < leads.size
    and lead_below(leads, leads.size, place_count)

  claim rank_by_leads(leads, place_count, earlier) <= rank_by_leads(leads, place_count, later)

  spec rank = rank_by_leads(leads, place_count, earlier)
  if rank > 0 { runs_give_bound(leads, place_count, rank) }
}

// If leads never go backward, an output is in its lead's own place.
pub proof fn rising_leads_stay(leads: [Int?], place_count: Int, output: Int) {
  require 0 <= output < leads.size and lead_below(leads, leads.size, place_count)
  require every later in 0..leads.size, earlier in 0..later {
    if leads[earlier] is some(one) and leads[later] is some(other) { one <= other }
  }

  claim if leads[output] is some(lead) { rank_by_leads(leads, place_count, output) == lead }

  if leads[output] is some(lead) {
    one_place_for_each_run(leads, output + 1, lead + 1)
    count_same(
      range_list(0, lead + 1),
      rank => leads_any(leads, output + 1, rank),
      rank => leads_any(leads, leads.size, rank),
    )
    passing_in_order(at => leads_any(leads, leads.size, at), lead, place_count)
    passing_in_order(at => leads_any(leads, leads.size, at), lead + 1, place_count)
  }
}

// If each of a group's items leads just one output, and there are no others, they fill its places
// in turn.
pub proof fn rearranged_in_place(leads: [Int?], output: Int) {
  require 0 <= output < leads.size and lead_below(leads, leads.size, leads.size)
  require every lead in leads { lead is not none }
  require every later in 0..leads.size, earlier in 0..later { leads[earlier] != leads[later] }

  claim rank_by_leads(leads, leads.size, output) == output

  prove every at in 0..leads.size { has_new_lead(leads, at) }
  prove with_new_leads(leads, leads.size).size == leads.size

  one_place_for_each_run(leads, leads.size, leads.size)
}
