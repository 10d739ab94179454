// Works out where everything goes in the result. That depends on lengths and leads alone, so it
// sees no items.
import ./grouping { Group, are_sound, is_selected, lie_below }
import ./placement { Placement, rank_by_leads }
import ./policy { Policy, outputs_before, rank_for }

pub type Origin = kept(place: Size) | made(place: Size, group: Size, output: Size)

// How many items the function returned for a group, and the policy that shares them out.
pub data Fit { count: Size, policy: Policy }

// Whether the policy accepts this many items for the group.
pub fn Fit.suits(self, group: Group) -> Bool { @policy != :refuse or @count == group.places.size }

// The part of a group's output that goes in one of its places.
data Share { group: Size, start: Size, end: Size }

// Returns the origin of each item of the result, for a list of this size and a fit for each group.
pub fn lay_out(size: Size, groups: [Group], fits: [Fit]) -> List<Origin> {
  require fits.size == groups.size and lie_below(groups, size)
  require every number in 0..groups.size { fits[number].suits(groups[number]) }
  claim result.all(origin => is_in_range(origin, size, fits))

  // This condition isn't a `proved require`, since each program that uses the package would then
  // have to prove it for its own closures, and couldn't for one that keeps state.
  claim if are_sound(groups, size) { is_layout(result, size, groups, fits) }

  in_place_order(share_out(size, groups, fits))
}

// Returns the share of each place, or none if it isn't selected.
fn share_out(size: Size, groups: [Group], fits: [Fit]) -> List<Share?> {
  require fits.size == groups.size and lie_below(groups, size)
  require every number in 0..groups.size { fits[number].suits(groups[number]) }
  claim result.size == size and result.all(entry => has_real_outputs(entry, fits))
  claim only_selected_have_shares(result, groups)
  claim if are_sound(groups, size) { are_shared_out(result, groups, fits, groups.size) }

  var shares = List<Share?>.filled(size, none)
  for number, group in groups {
    fit = fits[number]
    for rank, place in group.places {
      invariant if are_sound(groups, size) {
        are_shared_out(shares, groups, fits, number) and every done in 0..rank {
          is_share(shares[group.places[done]], number, group, fit, done)
        }
      }

      shares[place] = Share {
        group: number,
        start: outputs_before(fit.policy, group.places.size, fit.count, rank),
        end: outputs_before(fit.policy, group.places.size, fit.count, rank + 1),
      }
    }
  }

  shares
}

// Like lay_out, for a traced call. A Fit that could hold a placement would serve for both, but it
// slows apply down by a fifth when the groups are small.
pub fn lay_out_by_leads(size: Size, groups: [Group], placements: [Placement]) -> List<Origin> {
  require placements.size == groups.size and lie_below(groups, size)
  require every number in 0..groups.size { placements[number].suits(groups[number]) }
  claim result.all(origin => is_in_placed_range(origin, size, placements))
  claim if are_sound(groups, size) {
    is_layout_by_leads(result, size, groups, placements.map(placed => placed.leads))
  }

  in_place_order(share_out_by_leads(size, groups, placements))
}

fn share_out_by_leads(size: Size, groups: [Group], placements: [Placement]) -> List<Share?> {
  require placements.size == groups.size and lie_below(groups, size)
  require every number in 0..groups.size { placements[number].suits(groups[number]) }
  claim result.size == size and result.all(entry => has_placed_outputs(entry, placements))
  claim only_selected_have_shares(result, groups)
  claim if are_sound(groups, size) { are_placed(result, groups, placements, groups.size) }

  var shares = List<Share?>.filled(size, none)
  for number, group in groups {
    bounds = placements[number].bounds
    for rank, place in group.places {
      invariant if are_sound(groups, size) {
        are_placed(shares, groups, placements, number) and every done in 0..rank {
          is_placed_share(shares[group.places[done]], number, group, placements[number].leads, done)
        }
      }

      shares[place] = Share { group: number, start: bounds[rank], end: bounds[rank + 1] }
    }
  }

  shares
}

// Lists what goes in each place in turn.
fn in_place_order(shares: [Share?]) -> List<Origin> {
  claim result.all(origin => is_listed(origin, shares))
  claim every origin: Origin { result.has(origin) == is_listed(origin, shares) }
  claim is_in_order(result)

  var origins = List<Origin>()
  origins.reserve(shares.size)
  for place, entry in shares {
    // So far it has just the origins of the earlier places.
    invariant every origin: Origin {
      origins.has(origin) == (is_listed(origin, shares) and place_of(origin) < place)
    }

    match entry {
      none => origins.push(:kept(place))
      some(share) => for output in share.start..share.end {
        invariant every origin: Origin {
          origins.has(origin)
            == (is_listed(origin, shares)
              and comes_before(origin, :made(place, share.group, output)))
        }

        origins.push(:made(place, share.group, output))
      }
    }
  }

  origins
}

fn has_real_outputs(entry: Share?, fits: [Fit]) -> Bool {
  share = entry else return true
  share.group < fits.size and share.end <= fits[share.group].count
}

// Whether there's such an item or output.
fn is_in_range(origin: Origin, size: Size, fits: [Fit]) -> Bool {
  match origin {
    :kept(place) => place < size
    :made(_, group, output) => group < fits.size and output < fits[group].count
  }
}

fn has_placed_outputs(entry: Share?, placements: [Placement]) -> Bool {
  share = entry else return true
  share.group < placements.size and share.end <= placements[share.group].leads.size
}

fn is_in_placed_range(origin: Origin, size: Size, placements: [Placement]) -> Bool {
  match origin {
    :kept(place) => place < size
    :made(_, group, output) => group < placements.size and output < placements[group].leads.size
  }
}

// The one right layout: it has just the origins that belong, and has them in order.
pub spec fn is_layout(origins: [Origin], size: Int, groups: [Group], fits: [Fit]) -> Bool {
  (every origin: Origin { origins.has(origin) == belongs(origin, size, groups, fits) })
    and is_in_order(origins)
}

// An unselected item belongs in its own place, and an output in the place that the policy gives it.
pub spec fn belongs(origin: Origin, size: Int, groups: [Group], fits: [Fit]) -> Bool {
  match origin {
    :kept(place) => place < size and not is_selected(groups, place)
    :made(place, group, output) => {
      if group >= groups.size or group >= fits.size { return false }
      places = groups[group].places
      fit = fits[group]
      output < fit.count
        and places.get(rank_for(fit.policy, places.size, fit.count, output)) == place
    }
  }
}

// The same two rules for a traced call, given the leads of each group's outputs.

pub spec fn is_layout_by_leads(
  origins: [Origin],
  size: Int,
  groups: [Group],
  leads: [[Int?]],
) -> Bool {
  (every origin: Origin {
    origins.has(origin) == belongs_by_leads(origin, size, groups, leads)
  }) and is_in_order(origins)
}

pub spec fn belongs_by_leads(origin: Origin, size: Int, groups: [Group], leads: [[Int?]]) -> Bool {
  match origin {
    :kept(place) => place < size and not is_selected(groups, place)
    :made(place, group, output) => {
      if group >= groups.size or group >= leads.size { return false }
      places = groups[group].places
      output < leads[group].size
        and places.get(rank_by_leads(leads[group], places.size, output)) == place
    }
  }
}

// The order is strict, so no origin is there twice.
pub spec fn is_in_order(origins: [Origin]) -> Bool {
  every later in 0..origins.size {
    every earlier in 0..later { comes_before(origins[earlier], origins[later]) }
  }
}

pub spec fn comes_before(one: Origin, other: Origin) -> Bool {
  place_of(one) < place_of(other)
    or (one is :made(place, _, output)
      and other is :made(other_place, _, other_output)
      and place == other_place
      and output < other_output)
}

pub spec fn place_of(origin: Origin) -> Int {
  match origin {
    :kept(place) | :made(place, _, _) => place
  }
}

spec fn only_selected_have_shares(shares: [Share?], groups: [Group]) -> Bool {
  every place, entry in shares { entry is none or is_selected(groups, place) }
}

// Whether every place of the first few groups has its share.
spec fn are_shared_out(shares: [Share?], groups: [Group], fits: [Fit], count: Int) -> Bool {
  every number in 0..count {
    every rank, place in groups[number].places {
      is_share(shares[place], number, groups[number], fits[number], rank)
    }
  }
}

spec fn is_share(entry: Share?, number: Int, group: Group, fit: Fit, rank: Int) -> Bool {
  entry is some(share)
    and share.group == number
    and share.end <= fit.count
    and every output in 0..fit.count {
      (share.start <= output < share.end)
        == (rank_for(fit.policy, group.places.size, fit.count, output) == rank)
    }
}

spec fn are_placed(shares: [Share?], groups: [Group], placements: [Placement], count: Int) -> Bool {
  every number in 0..count {
    every rank, place in groups[number].places {
      is_placed_share(shares[place], number, groups[number], placements[number].leads, rank)
    }
  }
}

spec fn is_placed_share(
  entry: Share?,
  number: Int,
  group: Group,
  leads: [Int?],
  rank: Int,
) -> Bool {
  entry is some(share)
    and share.group == number
    and share.end <= leads.size
    and every output in 0..leads.size {
      (share.start <= output < share.end)
        == (rank_by_leads(leads, group.places.size, output) == rank)
    }
}

fn is_listed(origin: Origin, shares: [Share?]) -> Bool {
  match origin {
    :kept(place) => place < shares.size and shares[place] is none
    :made(place, group, output) => place < shares.size
      and shares[place] is some(share)
      and share.group == group
      and share.start <= output < share.end
  }
}
