// What it means for a sample to be lost, written over all of a dock's holes. holes.stet counts lost
// samples in SQL, which no proof can see, so that count is tested against a model.
import ./debounce { Hole, Rule, Sample }
import ./debounce_spec { History, after_batch, after_sample, ignored_times, is_gap, is_no_later }

pub spec fn is_in_hole(holes: [Hole], at: Moment) -> Bool {
  any hole in holes {
    not is_no_later(at, hole.starts_at()) and at < hole.ends_at()
  }
}

// No hole ends after the dock's newest sample.
pub spec fn holes_are_past(history: History) -> Bool {
  every hole in history.holes { is_no_later(hole.ends_at(), history.last_sample_at) }
}

// How many of the samples would be lost, if they came one at a time.
pub spec fn lost_count(before: History, rule: Rule, batch: [Sample]) -> Int {
  sample = batch.last() else return 0
  earlier = batch[..batch.size - 1]
  is_lost = is_in_hole(after_batch(before, rule, earlier).holes, sample.at)
  lost_count(before, rule, earlier) + if is_lost { 1 } else { 0 }
}

pub proof fn batch_keeps_holes_past(before: History, rule: Rule, batch: [Sample]) {
  claim if holes_are_past(before) { holes_are_past(after_batch(before, rule, batch)) }
}

// ## What must never go wrong

// Once a dock has passed a time, no batch under any rule changes whether it's in a hole.
pub proof fn past_is_settled(before: History, rule: Rule, batch: [Sample], at: Moment) {
  require is_no_later(at, before.last_sample_at)

  spec after = after_batch(before, rule, batch)
  claim is_no_later(at, after.last_sample_at)
    and is_in_hole(after.holes, at) == is_in_hole(before.holes, at)
}

// A sample that's taken isn't in a hole, and so never will be. The time since the sample before it
// is in one exactly if that pause was a gap, or if there was no such sample.
pub proof fn sample_settles(before: History, rule: Rule, sample: Sample, at: Moment) {
  require holes_are_past(before), not is_no_later(at, before.last_sample_at), at <= sample.at

  spec after = after_sample(before, rule, sample)
  spec is_unseen = before.last_sample_at is not some(last) or is_gap(rule, last, sample.at)
  claim is_no_later(at, after.last_sample_at)
    and is_in_hole(after.holes, at) == (at != sample.at and is_unseen)
}

// It makes no difference to the sum where a station splits its samples into batches.
pub proof fn lost_counts_add_up(before: History, rule: Rule, first: [Sample], second: [Sample]) {
  claim lost_count(before, rule, first) + lost_count(after_batch(before, rule, first), rule, second)
    == lost_count(before, rule, first + second)

  if second.size > 0 {
    earlier = second[..second.size - 1]
    lost_counts_add_up(before, rule, first, earlier)
    debounce_spec.splitting_is_harmless(before, rule, first, earlier)
  }
}

// ## Why one count after the batch is enough

// The holes are those that the dock has after the batch, or at any time after that.
pub proof fn counting_afterward_is_exact(
  before: History,
  rule: Rule,
  batch: [Sample],
  holes: [Hole],
) {
  require holes_are_past(before)
  require every at: Moment {
    after = after_batch(before, rule, batch)
    if is_no_later(at, after.last_sample_at) {
      is_in_hole(holes, at) == is_in_hole(after.holes, at)
    }
  }

  claim ignored_times(before, rule, batch).count(at => is_in_hole(holes, at))
    == lost_count(before, rule, batch)

  // By induction, a sample at a time.
  if batch.size > 0 {
    earlier = batch[..batch.size - 1]
    batch_keeps_holes_past(before, rule, earlier)
    counting_afterward_is_exact(before, rule, earlier, holes)
  }
}
