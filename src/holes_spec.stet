// Where a dock's new samples leave holes. src/late_spec.stet says how late ones then divide them.
import ./debounce { Hole, Rule, Sample }
import ./debounce_spec { History, after_batch, after_sample, is_gap, is_no_later }

pub spec fn is_in_hole(holes: [Hole], at: Moment) -> Bool {
  any hole in holes { not is_no_later(at, hole.starts_at) and at < hole.ends_at }
}

// No hole ends after the dock's newest sample.
pub spec fn holes_are_past(history: History) -> Bool {
  every hole in history.holes { is_no_later(hole.ends_at, history.last_sample_at) }
}

pub proof fn batch_keeps_holes_past(before: History, rule: Rule, batch: [Sample]) {
  claim if holes_are_past(before) { holes_are_past(after_batch(before, rule, batch)) }
}

// ## What must never go wrong

// Once a dock has passed a time, no new sample under any rule changes whether it's in a hole.
pub proof fn past_is_settled(before: History, rule: Rule, batch: [Sample], at: Moment) {
  require is_no_later(at, before.last_sample_at)

  spec after = after_batch(before, rule, batch)
  claim is_no_later(at, after.last_sample_at)
    and is_in_hole(after.holes, at) == is_in_hole(before.holes, at)
}

// A new sample isn't in a hole, and so never will be. The time since the sample before it
// is in one exactly if that pause was a gap, or if there was no such sample.
pub proof fn sample_settles(before: History, rule: Rule, sample: Sample, at: Moment) {
  require holes_are_past(before), not is_no_later(at, before.last_sample_at), at <= sample.at

  spec after = after_sample(before, rule, sample)
  spec is_unseen = before.last_sample_at is not some(last) or is_gap(rule, last, sample.at)
  claim is_no_later(at, after.last_sample_at)
    and is_in_hole(after.holes, at) == (at != sample.at and is_unseen)
}
