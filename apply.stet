// The plain call, whose policies say which places close or grow.
part of weave

// The new list. `origins[i]` says where `items[i]` came from, and `groups` are the selection's.
pub data Woven<T> { items: List<T>, origins: List<Origin>, groups: List<Group> }

// The function returned too few or too many items for this group, and the policy was to refuse.
// This is why keys are kept as text: one function can't fail with two versions of a generic type,
// so a caller couldn't otherwise use selections with different types of key side by side.
pub data LengthMismatch { group: Group, returned: Size }

// Runs transform on each group in turn, and puts what it returns in that group's places, in order.
// If that is fewer items than it was given, `close` says which places close, and if it's more,
// `grow` says which grow. The first failure ends the call.
pub fn Selection.apply<T: Copy, E>(
  self,
  transform: fn(take List<T>) -> List<T> fails E | LengthMismatch,  // It may call apply itself.
  close: Policy = :refuse,
  grow: Policy = :refuse,
) -> Woven<T> fails LengthMismatch | E {
  // These claims are about a function whose answer depends on its input alone. apply_in_turn, in
  // proofs/apply_promises.stet, has them for one that keeps state.
  spec always_answers = every group in @groups {
    transform(group.places.map(place => @items[place])) succeeds
  }

  spec returned = @groups.map(group => transform(group.places.map(place => @items[place])))
  spec fits_due = range_list(0, @groups.size)
    .map(number => fit_for(@groups[number], returned[number].size, close, grow))

  // A call only fails if the function does or a policy refuses. A refusal names its first group.
  claim succeeds == (always_answers and are_accepted(@groups, returned, close, grow, @groups.size))
  claim if always_answers and fails LengthMismatch(mismatch) {
    any number in 0..@groups.size {
      is_first_refusal(mismatch, @groups, returned, close, grow, number)
    }
  }

  // Every unselected item and every output is there once, in the place that the policy gives it.
  claim if succeeds { is_layout(result.origins, @items.size, @groups, fits_due) }

  // The origins are true.
  claim if succeeds {
    result.groups == @groups
      and result.items.size == result.origins.size
      and every at, origin in result.origins {
        match origin {
          :kept(place) => identical(result.items[at], @items[place])
          :made(_, group, output) => identical(result.items[at], returned[group][output])
        }
      }
  }

  var outputs = List<List<T>>(), fits = List<Fit>()
  for done, group in @groups {
    // These two don't depend on the function, and prove the guards below for any that's passed.
    invariant outputs.size == done and fits.size == done
    invariant every number in 0..done {
      fits[number].count == outputs[number].size and fits[number].suits(@groups[number])
    }

    invariant every number, fit in fits { fit == fit_for(@groups[number], fit.count, close, grow) }
    invariant every earlier in @groups[..done] {
      transform(earlier.places.map(place => @items[place])) succeeds
    }

    invariant if always_answers {
      identical(outputs, returned[..done]) and fits == fits_due[..done]
    }

    output = transform(group.places.map(place => @items[place]))
    prove if always_answers { identical(output, returned[done]) }
    chosen = if output.size < group.places.size { close } else { grow }
    if chosen == :refuse and output.size != group.places.size {
      fail LengthMismatch { group, returned: output.size }
    }

    fits.push(Fit { count: output.size, policy: chosen })
    store_answer(edit outputs, output, @groups.size, (edit _) => {})
  }

  origins = lay_out_by_policy(@items.size, @groups, fits)
  items = origins.map(origin => match origin {
    :kept(place) => @items[place]
    :made(_, group, output) => outputs[group][output]
  })

  Woven { items, origins, groups: @groups }
}

// The rest of this file says what apply has to do, without using any of the code above.

// The group with this number is the first that's refused, and the mismatch is true of it.
internal spec fn is_first_refusal<T: Exact>(
  mismatch: LengthMismatch,
  groups: [Group],
  outputs: [List<T>],
  close: Policy,
  grow: Policy,
  number: Int,
) -> Bool {
  mismatch.group == groups[number]
    and mismatch.returned == outputs[number].size
    and is_refused(groups[number], mismatch.returned, close, grow)
    and are_accepted(groups, outputs, close, grow, number)
}

// None of the first few groups is refused.
internal spec fn are_accepted<T: Exact>(
  groups: [Group],
  outputs: [List<T>],
  close: Policy,
  grow: Policy,
  count: Int,
) -> Bool {
  every number in 0..count {
    not is_refused(groups[number], outputs[number].size, close, grow)
  }
}

internal spec fn fit_for(group: Group, count: Size, close: Policy, grow: Policy) -> Fit {
  Fit { count, policy: if count < group.places.size { close } else { grow } }
}

spec fn is_refused(group: Group, count: Int, close: Policy, grow: Policy) -> Bool {
  (count < group.places.size and close == :refuse)
    or (count > group.places.size and grow == :refuse)
}
