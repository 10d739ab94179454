// Works out where everything goes in the result. That depends on lengths and leads alone, so it
// sees no items.
import ./grouping { Group, are_sound, is_selected, lie_below }
import ./placement { Placement }
import ./policy { Policy, outputs_before, rank_for }

pub type Origin = kept(place: Size) | made(place: Size, group: Size, output: Size)

// How many items the function returned for a group, and how they're shared among its places.
pub data Fit { count: Size, sharing: Sharing }

pub type Sharing = by_policy(Policy) | by_leads(Placement)

// Whether this many items can be shared among the group's places in this way.
pub fn Fit.suits(self, group: Group) -> Bool {
  match @sharing {
    :by_policy(chosen) => chosen != :refuse or @count == group.places.size
    :by_leads(placed) => placed.place_count == group.places.size and placed.output_count == @count
  }
}

// How many of the items go in the group's places before number rank.
fn Fit.count_before(self, group: Group, rank: Size) -> Size {
  require @suits(group) and group.places.size > 0 and rank <= group.places.size
  claim result <= @count

  match @sharing {
    :by_policy(chosen) => outputs_before(chosen, group.places.size, @count, rank)
    :by_leads(placed) => placed.bounds[rank]
  }
}

// The part of a group's output that goes in one of its places.
data Share { group: Size, start: Size, end: Size }

// Returns the origin of each item of the result, for a list of this size and a fit for each group.
pub fn lay_out(size: Size, groups: [Group], fits: [Fit]) -> List<Origin> {
  require fits.size == groups.size and lie_below(groups, size)
  require every number in 0..groups.size { fits[number].suits(groups[number]) }
  claim result.all(origin => is_in_range(origin, size, fits))

  // This condition isn't a `proved require`, since each program that uses the package would then
  // have to prove it for its own closures, and couldn't for one that keeps state.
  claim if are_sound(groups, size) { is_layout(result, size, groups, fits) }

  in_place_order(share_out(size, groups, fits), fits)
}

// Returns the share of each place, or none if it isn't selected.
fn share_out(size: Size, groups: [Group], fits: [Fit]) -> List<Share?> {
  require fits.size == groups.size and lie_below(groups, size)
  require every number in 0..groups.size { fits[number].suits(groups[number]) }
  claim result.size == size and result.all(entry => has_real_outputs(entry, fits))
  claim only_selected_have_shares(result, groups)
  claim if are_sound(groups, size) { are_shared_out(result, groups, fits, groups.size) }

  var shares = List<Share?>.filled(size, none)
  for number, group in groups {
    fit = fits[number]
    for rank, place in group.places {
      invariant if are_sound(groups, size) {
        are_shared_out(shares, groups, fits, number) and every done in 0..rank {
          is_share(shares[group.places[done]], number, group, fit, done)
        }
      }

      shares[place] = Share {
        group: number,
        start: fit.count_before(group, rank),
        end: fit.count_before(group, rank + 1),
      }
    }
  }

  shares
}

// Lists what goes in each place in turn.
fn in_place_order(shares: [Share?], fits: [Fit]) -> List<Origin> {
  require shares.all(entry => has_real_outputs(entry, fits))
  claim result.all(origin => is_in_range(origin, shares.size, fits))
  claim every origin: Origin { result.has(origin) == is_listed(origin, shares) }
  claim is_in_order(result)

  var origins = List<Origin>()
  for place, entry in shares {
    // So far it has just the origins of the earlier places.
    invariant every origin: Origin {
      origins.has(origin) == (is_listed(origin, shares) and place_of(origin) < place)
    }

    match entry {
      none => origins.push(:kept(place))
      some(share) => for output in share.start..share.end {
        invariant every origin: Origin {
          origins.has(origin)
            == (is_listed(origin, shares)
              and comes_before(origin, :made(place, share.group, output)))
        }

        origins.push(:made(place, share.group, output))
      }
    }
  }

  origins
}

fn has_real_outputs(entry: Share?, fits: [Fit]) -> Bool {
  share = entry else return true
  share.group < fits.size and share.end <= fits[share.group].count
}

// Whether there's such an item or output.
fn is_in_range(origin: Origin, size: Size, fits: [Fit]) -> Bool {
  match origin {
    :kept(place) => place < size
    :made(_, group, output) => group < fits.size and output < fits[group].count
  }
}

// The one right layout: it has just the origins that belong, and has them in order.
pub spec fn is_layout(origins: [Origin], size: Int, groups: [Group], fits: [Fit]) -> Bool {
  (every origin: Origin { origins.has(origin) == belongs(origin, size, groups, fits) })
    and is_in_order(origins)
}

// An unselected item belongs in its own place, and an output in the place that its fit gives it.
pub spec fn belongs(origin: Origin, size: Int, groups: [Group], fits: [Fit]) -> Bool {
  match origin {
    :kept(place) => place < size and not is_selected(groups, place)
    :made(place, group, output) => {
      if group >= groups.size or group >= fits.size { return false }
      places = groups[group].places
      fit = fits[group]
      output < fit.count and places.get(fit.rank_of(places.size, output)) == place
    }
  }
}

// The rank of the place that gets item number `output`.
pub spec fn Fit.rank_of(self, place_count: Int, output: Int) -> Int {
  match @sharing {
    :by_policy(chosen) => rank_for(chosen, place_count, @count, output)
    :by_leads(placed) => placed.rank_of(output)
  }
}

// The order is strict, so no origin is there twice.
pub spec fn is_in_order(origins: [Origin]) -> Bool {
  every later in 0..origins.size {
    every earlier in 0..later { comes_before(origins[earlier], origins[later]) }
  }
}

pub spec fn comes_before(one: Origin, other: Origin) -> Bool {
  place_of(one) < place_of(other)
    or (one is :made(place, _, output)
      and other is :made(other_place, _, other_output)
      and place == other_place
      and output < other_output)
}

pub spec fn place_of(origin: Origin) -> Int {
  match origin {
    :kept(place) | :made(place, _, _) => place
  }
}

spec fn only_selected_have_shares(shares: [Share?], groups: [Group]) -> Bool {
  every place, entry in shares { entry is none or is_selected(groups, place) }
}

// Whether every place of the first few groups has its share.
spec fn are_shared_out(shares: [Share?], groups: [Group], fits: [Fit], count: Int) -> Bool {
  every number in 0..count {
    every rank, place in groups[number].places {
      is_share(shares[place], number, groups[number], fits[number], rank)
    }
  }
}

spec fn is_share(entry: Share?, number: Int, group: Group, fit: Fit, rank: Int) -> Bool {
  entry is some(share)
    and share.group == number
    and share.end <= fit.count
    and every output in 0..fit.count {
      (share.start <= output < share.end) == (fit.rank_of(group.places.size, output) == rank)
    }
}

spec fn is_listed(origin: Origin, shares: [Share?]) -> Bool {
  match origin {
    :kept(place) => place < shares.size and shares[place] is none
    :made(place, group, output) => place < shares.size
      and shares[place] is some(share)
      and share.group == group
      and share.start <= output < share.end
  }
}
