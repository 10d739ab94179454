// What's proved of a whole traced call.
part of proved

// What the function returns on each call in turn. It fails when they run out.
pub type TracedAnswers = List<List<Output<Int>>>

// The rule for one group, stated from what the function returned for it.
data Answer { outputs: List<Output<Int>> }

Answer is Rule {
  fn output_count(self) -> Size { @outputs.size }

  spec fn rank_of(self, group: Group, output: Int) -> Int {
    rank_by_leads(first_sources(@outputs), group.places.size, output)
  }
}

// `given` records the argument of each call of the function.
pub fn trace_in_turn(
  selection: Selection<Int>,
  answers: TracedAnswers,
  may_close: Bool,
  may_grow: Bool,
  edit given: List<List<Int>>,
) -> Traced<Int> {
  require given.is_empty()

  spec groups = selection.groups
  spec parts = groups.map(group => group.places.map(place => selection.items[place]))
  spec rules_due = answers.map(outputs => Answer { outputs })

  // The function gets each group's items once and in order, until the call ends.
  claim given.is_prefix_of(parts) and if succeeds { given == parts }

  claim succeeds == are_acceptable(groups, answers, may_close, may_grow, groups.size)

  // Every unselected item and every output is there once, in the place that the leads give it.
  claim if succeeds {
    is_layout(result.origins, selection.items.size, groups, rules_due)
  }

  // The origins and the sources are true.
  claim if succeeds {
    result.groups == groups
      and result.items.size == result.origins.size
      and result.sources.size == result.origins.size
      and every at, origin in result.origins {
        match origin {
          :kept(place) =>
            result.items[at] == selection.items[place] and result.sources[at] == [place]
          :made(_, group, output) => result.items[at] == answers[group][output].item
            and result.sources[at].size == answers[group][output].sources.size
            and every turn, source in answers[group][output].sources {
              result.sources[at][turn] == groups[group].places[source]
            }
        }
      }
  }

  // The first failure is the one that's reported, and the function isn't run after it.
  claim if fails TraceFailure(failure) {
    failure.group == groups[given.size - 1]
      and is_first_reason(
        failure.reason,
        groups[given.size - 1],
        answers[given.size - 1],
        may_close,
        may_grow,
      )
      and are_acceptable(groups, answers, may_close, may_grow, given.size - 1)
  }

  claim if fails Stopped(_) {
    given.size == answers.size + 1
      and are_acceptable(groups, answers, may_close, may_grow, answers.size)
  }

  selection.apply_traced(part => {
    given.push(part)
    answers.get(given.size - 1) else fail Stopped {}
  }, may_close, may_grow)
}

// Each of the first few groups gets an answer, and none is a reason to fail.
spec fn are_acceptable(
  groups: [Group],
  answers: TracedAnswers,
  may_close: Bool,
  may_grow: Bool,
  count: Int,
) -> Bool {
  count <= answers.size and every number in 0..count {
    is_acceptable(groups[number], answers[number], may_close, may_grow)
  }
}

// These promises don't mention the rule for where outputs go.
pub fn trace_harmless(
  selection: Selection<Int>,
  answers: TracedAnswers,
  may_close: Bool,
  may_grow: Bool,
) -> Traced<Int> {
  spec groups = selection.groups

  claim if succeeds { does_no_harm(result.items, result.origins, selection) }

  // No output is lost.
  claim if succeeds {
    every number, group in groups, output in 0..answers[number].size {
      any place in group.places { result.origins.has(:made(place, number, output)) }
    }
  }

  // If a group's leads never go backward, each of its outputs is in its lead's own place.
  claim if succeeds {
    every origin in result.origins {
      if origin is :made(place, group, output)
          and never_go_back(answers[group])
          and answers[group][output].sources.get(0) is some(lead) {
        place == groups[group].places[lead]
      }
    }
  }

  var given = List<List<Int>>()
  traced = trace_in_turn(selection, answers, may_close, may_grow, edit given)
  proof keeps_the_rest(traced.origins, selection)
  prove every number, group in groups, output in 0..answers[number].size {
    if never_go_back(answers[number]) and answers[number][output].sources.get(0) is some(lead) {
      rank_by_leads(first_sources(answers[number]), group.places.size, output) == lead
    }
  } by {
    rising_leads_stay(first_sources(answers[number]), group.places.size, output)
  }

  traced
}

spec fn never_go_back(outputs: [Output<Int>]) -> Bool {
  every later in 0..outputs.size, earlier in 0..later {
    outputs[earlier].sources.is_empty()
      or outputs[later].sources.is_empty()
      or outputs[earlier].sources[0] <= outputs[later].sources[0]
  }
}

// A function that only rearranges is never refused, and gets the layout that apply would give it.
pub fn trace_rearranged(
  selection: Selection<Int>,
  answers: TracedAnswers,
  may_close: Bool,
  may_grow: Bool,
) -> Traced<Int> {
  spec groups = selection.groups
  spec fits_due = groups.map(group => fit_for(group, group.places.size, :refuse, :refuse))

  proved require only_rearrange(answers, selection.groups)
  claim succeeds and is_layout(result.origins, selection.items.size, groups, fits_due)

  prove every number, group in groups, output in 0..group.places.size {
    rank_by_leads(first_sources(answers[number]), group.places.size, output) == output
  } by {
    rearranged_in_place(first_sources(answers[number]), output)
  }

  var given = List<List<Int>>()
  trace_in_turn(selection, answers, may_close, may_grow, edit given)
}

// Each group has an output for each item, and each of those names a different one.
spec fn only_rearrange(answers: TracedAnswers, groups: [Group]) -> Bool {
  answers.size == groups.size and every number, outputs in answers {
    outputs.size == groups[number].places.size
      and (every output in outputs {
        output.sources.size == 1 and 0 <= output.sources[0] < outputs.size
      })
      and every later in 0..outputs.size, earlier in 0..later {
        outputs[earlier].sources[0] != outputs[later].sources[0]
      }
  }
}

pub fn agrees_with_apply(
  selection: Selection<Int>,
  answers: TracedAnswers,
  may_close: Bool,
  may_grow: Bool,
) -> Bool {
  proved require only_rearrange(answers, selection.groups)
  claim succeeds and result

  traced = trace_rearranged(selection, answers, may_close, may_grow)
  untraced = answers.map(outputs => outputs.map(output => output.item))
  var given = List<List<Int>>()
  woven = apply_in_turn(selection, untraced, :refuse, :refuse, edit given)
  proof have_one_order(traced.origins, woven.origins)
  traced.origins == woven.origins and traced.items == woven.items
}

pub fn trace_unchanged(
  selection: Selection<Int>,
  answers: TracedAnswers,
  may_close: Bool,
  may_grow: Bool,
) -> List<Int> {
  proved require answers.size == selection.groups.size and every number, group in selection.groups {
    answers[number].size == group.places.size and every rank, place in group.places {
      answers[number][rank].item == selection.items[place]
        and answers[number][rank].sources == [rank]
    }
  }

  claim succeeds and result == selection.items

  traced = trace_rearranged(selection, answers, may_close, may_grow)
  proof is_the_original(traced.items, traced.origins, selection)
  traced.items
}
