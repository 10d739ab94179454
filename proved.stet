// The root of the package's proofs, which its users can't import. A claim about one function is on
// that function. Those about whole calls are in the parts below, on wrappers that make the calls.
//
// A function that takes a closure is only proved for the closures that it's given. So each wrapper
// passes one that stands for a whole kind, and its name says which:
// - `_by_table` looks its answers up, as any closure whose answer depends on its input alone could.
// - `_or_fail` does too, but fails when its table has no answer.
// - `_in_turn` gives out a list of answers, and fails when that runs out. It stands for a closure
//   that keeps state, as a shuffle does, and so can give any answer on any call.
must not panic

part proofs/selecting_promises, proofs/apply_promises, proofs/traced_promises
part proofs/result_lemmas

import ./grouping { Group, is_selected }
import ./layout { Origin, Rule, is_in_order, is_layout, place_of }
import ./placement { rank_by_leads, rearranged_in_place, rising_leads_stay }
import ./policy { Policy, outputs_before }
import ./weave {
  LengthMismatch, Output, Selection, TraceFailure, Traced, Woven, are_accepted, first_sources,
  fit_for, is_acceptable, is_first_reason, is_first_refusal,
}

// How the wrappers' closures fail.
pub data Stopped {}
