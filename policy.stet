// Decides how a group's output is shared among its places.

// Which of a group's places close when its output is shorter, or grow when it's longer.
pub type Policy =
  | refuse  // None, so the call fails.
  | first   // The first places close, or the first place takes all the extra items.
  | last    // The last places close, or the last place takes all the extra items.
  | evenly  // They're spread over the group, and no two places differ by more than one item.

// Returns how many items of the output go in the places before number rank. So that place gets the
// items from there up to the answer for rank + 1.
pub fn outputs_before(policy: Policy, place_count: Size, output_count: Size, rank: Size) -> Size {
  require rank <= place_count
  require policy != :refuse or output_count == place_count

  if rank == 0 { return 0 }
  if rank == place_count { return output_count }
  match policy {
    :refuse => rank
    :first => max(output_count - (place_count - rank), 0)
    :last => min(rank, output_count)
    :evenly => output_count.mul_div(rank, place_count, :ceiling) else never
  }
}
