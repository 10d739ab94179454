// Decides how a group's output is shared among its places.

// Which of a group's places close when its output is shorter, or grow when it's longer.
pub type Policy =
  | refuse  // None, so the call fails.
  | first   // The first places close, or the first place takes all the extra items.
  | last    // The last places close, or the last place takes all the extra items.
  | evenly  // They're spread over the group, and no two places differ by more than one item.

// Returns how many items of the output go in the places before number rank. So that place gets the
// items from there up to the answer for rank + 1.
pub fn outputs_before(policy: Policy, place_count: Size, output_count: Size, rank: Size) -> Size {
  require place_count > 0 and rank <= place_count
  require policy != :refuse or output_count == place_count
  claim result <= output_count
  claim every output in 0..output_count {
    (output < result) == (rank_for(policy, place_count, output_count, output) < rank)
  }

  if rank == 0 { return 0 }
  if rank == place_count { return output_count }
  match policy {
    :refuse => rank
    :first => max(output_count - (place_count - rank), 0)
    :last => min(rank, output_count)
    :evenly => output_count.mul_div(rank, place_count, :ceiling) else never
  }
}

// What each policy means: the rank of the place that gets item number `output`.
pub spec fn rank_for(policy: Policy, place_count: Int, output_count: Int, output: Int) -> Int {
  claim if place_count > 0 and 0 <= output < output_count { 0 <= result < place_count }

  if output_count == place_count or output_count <= 0 { return output }
  match policy {
    :first => max(place_count - output_count + output, 0)
    :last | :refuse => min(output, place_count - 1)
    :evenly => output * place_count / output_count
  }
}

// A later output never goes in an earlier place.
pub proof fn ranks_rise(
  policy: Policy,
  place_count: Int,
  output_count: Int,
  earlier: Int,
  later: Int,
) {
  about rank_for(policy, place_count, output_count, earlier),
    rank_for(policy, place_count, output_count, later)

  require place_count > 0 and 0 <= earlier <= later

  claim rank_for(policy, place_count, output_count, earlier)
    <= rank_for(policy, place_count, output_count, later)
}
