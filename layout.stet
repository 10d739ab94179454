// Works out where everything goes in the result. That depends on lengths and leads alone, so it
// sees no items.
import ./grouping { Group, are_sound, is_selected, lie_below }
import ./placement { Placement, rank_by_leads }
import ./policy { Policy, outputs_before, rank_for }

pub type Origin = kept(place: Size) | made(place: Size, group: Size, output: Size)

// Where a group's outputs have to go. It's apart from Sharing so that a claim can state a rule from
// the function's answers alone, without the bounds that the code works out.
pub trait Rule {
  output_count(self) -> Size

  // The rank of the place that has to get this output.
  spec rank_of(self, group: Group, output: Int) -> Int
}

// How a group's outputs are shared among its places, which is all that differs between the two
// calls' layouts. apply has a Fit for each group, and apply_traced a Placement. One type that
// could hold either would slow apply down by a fifth when the groups are small.
pub trait Sharing: Rule {
  // Whether it can share the outputs among this group's places.
  suits(self, group: Group) -> Bool

  // How many outputs go in the group's places before number rank.
  bound(self, group: Group, rank: Size) -> Size
    require @suits(group) and group.places.size > 0 and rank <= group.places.size
}

// How many items the function returned for a group, and the policy that shares them out.
pub data Fit { count: Size, policy: Policy }

pub Fit is Rule, Sharing {
  fn output_count(self) -> Size { @count }

  fn suits(self, group: Group) -> Bool { @policy != :refuse or @count == group.places.size }

  fn bound(self, group: Group, rank: Size) -> Size {
    outputs_before(@policy, group.places.size, @count, rank)
  }

  spec fn rank_of(self, group: Group, output: Int) -> Int {
    rank_for(@policy, group.places.size, @count, output)
  }
}

pub Placement is Rule, Sharing {
  fn output_count(self) -> Size { @leads.size }

  fn suits(self, group: Group) -> Bool { @bounds.size == group.places.size + 1 }

  fn bound(self, _group: Group, rank: Size) -> Size { @bounds[rank] }

  spec fn rank_of(self, group: Group, output: Int) -> Int {
    rank_by_leads(@leads, group.places.size, output)
  }
}

// The part of a group's output that goes in one of its places.
data Share { group: Size, start: Size, end: Size }

// These two return the origin of each item of the result, and only their types differ. One generic
// function would leave the package with unproved guards, since a guard can't rely on what `suits`
// says of a type that isn't known. Programs that say `must not panic` need it to have none.
//
// Their `are_sound` isn't a `proved require`, since each program that uses the package would then
// have to prove it for its own closures, and couldn't for one that keeps state.

pub fn lay_out_by_policy(size: Size, groups: [Group], sharings: [Fit]) -> List<Origin> {
  require sharings.size == groups.size and lie_below(groups, size)
  require every number in 0..groups.size { sharings[number].suits(groups[number]) }
  claim result.all(origin => is_in_range(origin, size, sharings))
  claim if are_sound(groups, size) { is_layout(result, size, groups, sharings) }

  in_place_order(share_out(size, groups, sharings))
}

pub fn lay_out_by_leads(size: Size, groups: [Group], sharings: [Placement]) -> List<Origin> {
  require sharings.size == groups.size and lie_below(groups, size)
  require every number in 0..groups.size { sharings[number].suits(groups[number]) }
  claim result.all(origin => is_in_range(origin, size, sharings))
  claim if are_sound(groups, size) { is_layout(result, size, groups, sharings) }

  in_place_order(share_out(size, groups, sharings))
}

// Returns the share of each place, or none if it isn't selected. It's inline so that its guards are
// proved in the two functions above, where the type is known.
inline fn share_out<S: Sharing>(size: Size, groups: [Group], sharings: [S]) -> List<Share?> {
  require sharings.size == groups.size and lie_below(groups, size)
  require every number in 0..groups.size { sharings[number].suits(groups[number]) }
  claim result.size == size and result.all(entry => has_real_outputs(entry, sharings))
  claim only_selected_have_shares(result, groups)
  claim if are_sound(groups, size) { are_shared_out(result, groups, sharings, groups.size) }

  var shares = List<Share?>.filled(size, none)
  for number, group in groups {
    // This one, here and below, is what proves the indexes in apply and apply_traced.
    invariant shares.size == size and shares.all(entry => has_real_outputs(entry, sharings))

    sharing = sharings[number]
    for rank, place in group.places {
      invariant shares.size == size and shares.all(entry => has_real_outputs(entry, sharings))
      invariant if are_sound(groups, size) {
        are_shared_out(shares, groups, sharings, number) and every done in 0..rank {
          is_share(shares[group.places[done]], number, group, sharing, done)
        }
      }

      shares[place] = Share {
        group: number,
        start: sharing.bound(group, rank),
        end: sharing.bound(group, rank + 1),
      }
    }
  }

  shares
}

// Lists what goes in each place in turn.
fn in_place_order(shares: [Share?]) -> List<Origin> {
  claim result.all(origin => is_listed(origin, shares))
  claim every origin: Origin { result.has(origin) == is_listed(origin, shares) }
  claim is_in_order(result)

  var origins = List<Origin>()
  origins.reserve(shares.size)
  for place, entry in shares {
    // So far it has just the origins of the earlier places.
    invariant every origin: Origin {
      origins.has(origin) == (is_listed(origin, shares) and place_of(origin) < place)
    }

    match entry {
      none => origins.push(:kept(place))
      some(share) => for output in share.start..share.end {
        invariant every origin: Origin {
          origins.has(origin)
            == (is_listed(origin, shares)
              and comes_before(origin, :made(place, share.group, output)))
        }

        origins.push(:made(place, share.group, output))
      }
    }
  }

  origins
}

fn is_listed(origin: Origin, shares: [Share?]) -> Bool {
  match origin {
    :kept(place) => place < shares.size and shares[place] is none
    :made(place, group, output) => place < shares.size
      and shares[place] is some(share)
      and share.group == group
      and share.start <= output < share.end
  }
}

fn has_real_outputs<S: Sharing>(entry: Share?, sharings: [S]) -> Bool {
  share = entry else return true
  share.group < sharings.size and share.end <= sharings[share.group].output_count()
}

// Whether there's such an item or output.
fn is_in_range<S: Sharing>(origin: Origin, size: Size, sharings: [S]) -> Bool {
  match origin {
    :kept(place) => place < size
    :made(_, group, output) => group < sharings.size and output < sharings[group].output_count()
  }
}

// The one right layout: it has just the origins that belong, and has them in order.
pub spec fn is_layout<R: Rule>(origins: [Origin], size: Int, groups: [Group], rules: [R]) -> Bool {
  (every origin: Origin { origins.has(origin) == belongs(origin, size, groups, rules) })
    and is_in_order(origins)
}

// An unselected item belongs in its own place, and an output in the place that its rule gives it.
spec fn belongs<R: Rule>(origin: Origin, size: Int, groups: [Group], rules: [R]) -> Bool {
  match origin {
    :kept(place) => place < size and not is_selected(groups, place)
    :made(place, group, output) => {
      if group >= groups.size or group >= rules.size { return false }
      output < rules[group].output_count()
        and groups[group].places.get(rules[group].rank_of(groups[group], output)) == place
    }
  }
}

// The order is strict, so no origin is there twice.
pub spec fn is_in_order(origins: [Origin]) -> Bool {
  every later in 0..origins.size {
    every earlier in 0..later { comes_before(origins[earlier], origins[later]) }
  }
}

pub spec fn comes_before(one: Origin, other: Origin) -> Bool {
  place_of(one) < place_of(other)
    or (one is :made(place, _, output)
      and other is :made(other_place, _, other_output)
      and place == other_place
      and output < other_output)
}

pub spec fn place_of(origin: Origin) -> Int {
  match origin {
    :kept(place) | :made(place, _, _) => place
  }
}

spec fn only_selected_have_shares(shares: [Share?], groups: [Group]) -> Bool {
  every place, entry in shares { entry is none or is_selected(groups, place) }
}

// Whether every place of the first few groups has its share.
spec fn are_shared_out<R: Rule>(shares: [Share?], groups: [Group], rules: [R], count: Int) -> Bool {
  every number in 0..count {
    every rank, place in groups[number].places {
      is_share(shares[place], number, groups[number], rules[number], rank)
    }
  }
}

// The share has just those of its group's outputs that the rule gives this rank.
spec fn is_share<R: Rule>(entry: Share?, number: Int, group: Group, rule: R, rank: Int) -> Bool {
  entry is some(share)
    and share.group == number
    and share.end <= rule.output_count()
    and every output in 0..rule.output_count() {
      (share.start <= output < share.end) == (rule.rank_of(group, output) == rank)
    }
}
