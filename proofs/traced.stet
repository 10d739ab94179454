// What's proved of a whole traced call.
part of proved

// What the function returns on each call in turn. It fails when they run out.
pub type TracedAnswers = List<List<Output<Int>>>

// `given` records the argument of each call of the function.
pub fn trace_in_turn(
  selection: Selection<Int>,
  answers: TracedAnswers,
  may_close: Bool,
  may_grow: Bool,
  edit given: List<List<Int>>,
) -> Traced<Int> {
  require given.is_empty()

  spec groups = selection.groups
  spec parts = groups.map(group => group.places.map(place => selection.items[place]))

  // The function gets each group's items once and in order, until the call ends.
  claim given.is_prefix_of(parts) and if succeeds { given == parts }

  claim succeeds == are_acceptable(groups, answers, may_close, may_grow, groups.size)

  // Every unselected item and every output is there once, in the place that the leads give it.
  claim if succeeds {
    is_layout_by_leads(
      result.origins,
      selection.items.size,
      groups,
      answers.map(answer => first_sources(answer)),
    )
  }

  // The origins and the sources are true.
  claim if succeeds {
    result.groups == groups
      and result.items.size == result.origins.size
      and result.sources.size == result.origins.size
      and every at, origin in result.origins {
        match origin {
          :kept(place) =>
            result.items[at] == selection.items[place] and result.sources[at] == [place]
          :made(_, group, output) => result.items[at] == answers[group][output].item
            and result.sources[at].size == answers[group][output].sources.size
            and every turn, source in answers[group][output].sources {
              result.sources[at][turn] == groups[group].places[source]
            }
        }
      }
  }

  // The first failure is the one that's reported, and the function isn't run after it.
  claim if fails TraceFailure(failure) {
    failure.group == groups[given.size - 1]
      and is_first_reason(
        failure.reason,
        groups[given.size - 1],
        answers[given.size - 1],
        may_close,
        may_grow,
      )
      and are_acceptable(groups, answers, may_close, may_grow, given.size - 1)
  }

  claim if fails Stopped(_) {
    given.size == answers.size + 1
      and are_acceptable(groups, answers, may_close, may_grow, answers.size)
  }

  selection.apply_traced(part => {
    given.push(part)
    answers.get(given.size - 1) else fail Stopped {}
  }, may_close, may_grow)
}

// Each of the first few groups gets an answer, and none is a reason to fail.
spec fn are_acceptable(
  groups: [Group],
  answers: TracedAnswers,
  may_close: Bool,
  may_grow: Bool,
  count: Int,
) -> Bool {
  count <= answers.size and every number in 0..count {
    is_acceptable(groups[number], answers[number], may_close, may_grow)
  }
}
