// SPEC.md's rule, written over a dock's whole history and in its own words. debounce.stet is proved
// to follow it. Nothing here calls that code, so that one slip can't change both. It takes samples
// in time order only, and src/late_spec.stet says which of the rest are late.
import ./debounce { Contact, Event, Hole, Rule, Sample, State }

// `samples` has those that were taken since the rule was last set.
pub spec data History {
  state: State,
  last_sample_at: Moment?,
  samples: List<Sample>,
  events: List<Event>,
  holes: List<Hole>,
}

pub type Threshold = high | low

pub spec fn is_past(rule: Rule, threshold: Threshold, sample: Sample) -> Bool {
  match threshold {
    :high => sample.mv > rule.high_mv
    :low => sample.mv < rule.low_mv
  }
}

spec fn micros_between(from: Moment, to: Moment) -> Int { to.micros() - from.micros() }

pub spec fn is_gap(rule: Rule, from: Moment, to: Moment) -> Bool {
  micros_between(from, to) > rule.max_gap_ms * 1000
}

// The samples from `first` to the end are all past the threshold, with no gap among them.
pub spec fn stays_past(rule: Rule, threshold: Threshold, samples: [Sample], first: Int) -> Bool {
  0 <= first < samples.size
    and every i in first..samples.size { is_past(rule, threshold, samples[i]) }
    and every i in first + 1..samples.size { not is_gap(rule, samples[i - 1].at, samples[i].at) }
}

// The voltage has stayed past the threshold for the whole hold time, up to the last sample.
pub spec fn has_held(rule: Rule, threshold: Threshold, samples: [Sample]) -> Bool {
  any first in 0..samples.size {
    stays_past(rule, threshold, samples, first)
      and micros_between(samples[first].at, samples[samples.size - 1].at) >= rule.hold_ms * 1000
  }
}

pub spec fn after_sample(before: History, rule: Rule, sample: Sample) -> History {
  if before.last_sample_at is some(last) and sample.at <= last { return before }

  last = before.last_sample_at else sample.at
  is_reset = before.state != :unknown and is_gap(rule, last, sample.at)
  reset: List<Event> = if is_reset { [Event { kind: :unknown, at: last }] } else { [] }
  from: State = if is_reset { :unknown } else { before.state }

  samples = before.samples + [sample]
  state: State = if has_held(rule, :high, samples) {
    :attached
  } else if has_held(rule, :low, samples) {
    :detached
  } else {
    from
  }

  change: List<Event> = if state == from {
    []
  } else {
    [Event { kind: if state == :attached { :attach } else { :detach }, at: sample.at }]
  }

  is_hole = before.last_sample_at is none or is_gap(rule, last, sample.at)
  hole: List<Hole> = if is_hole { [hole_after(before, rule, sample)] } else { [] }

  events = before.events + reset + change
  History { state, last_sample_at: sample.at, samples, events, holes: before.holes + hole }
}

spec fn hole_after(before: History, rule: Rule, next: Sample) -> Hole {
  Contact { state, last_sample_at, high_since, low_since, resumed_at } = contact_for(rule, before)
  Hole {
    starts_at: last_sample_at,
    ends_at: next.at,
    end_mv: next.mv,
    rule,
    state,
    high_since,
    low_since,
    resumed_at,
  }
}

pub spec fn after_batch(before: History, rule: Rule, batch: [Sample]) -> History {
  sample = batch.last() else return before
  after_sample(after_batch(before, rule, batch[..batch.size - 1]), rule, sample)
}

// The times of the samples that were no newer than the newest when their turn came.
pub spec fn not_new_times(before: History, rule: Rule, batch: [Sample]) -> [Moment] {
  sample = batch.last() else return []
  earlier = batch[..batch.size - 1]
  is_old = is_no_later(sample.at, after_batch(before, rule, earlier).last_sample_at)
  not_new_times(before, rule, earlier) + if is_old { [sample.at] } else { [] }
}

// ## What must never go wrong, whatever the rule says

// No event repeats the one before it, and the first changes the state that the dock began in.
pub spec fn alternates(start: State, events: [Event]) -> Bool {
  (if events.first() is some(first) { first.kind.state != start })
    and every i in 1..events.size { events[i].kind != events[i - 1].kind }
}

pub spec fn state_after(start: State, events: [Event]) -> State {
  if events.last() is some(last) { last.kind.state } else { start }
}

// The events are oldest first, and within these times. A time that's none is before all others.
pub spec fn are_in_order(from: Moment?, events: [Event], to: Moment?) -> Bool {
  is_no_later(from, to)
    and every event in events { is_no_later(from, event.at) and is_no_later(event.at, to) }
    and every i in 1..events.size { events[i - 1].at <= events[i].at }
}

pub spec fn is_no_later(first: Moment?, second: Moment?) -> Bool {
  if first is some(earlier) { second is some(later) and earlier <= later }
}

// An attach or a detach has the time of a real sample, which was past its threshold.
pub spec fn is_witnessed(rule: Rule, event: Event, samples: [Sample]) -> Bool {
  match event.kind {
    :attach => any sample in samples { sample.at == event.at and sample.mv > rule.high_mv }
    :detach => any sample in samples { sample.at == event.at and sample.mv < rule.low_mv }
    :unknown => true
  }
}

// The samples are all covered by what a dock has read up to `last_sample_at`.
pub spec fn are_covered(samples: [Sample], last_sample_at: Moment?) -> Bool {
  every sample in samples { is_no_later(sample.at, last_sample_at) }
}

// ## How a Contact stands for a History

// The position at which the last run of samples past the threshold begins, or their count if the
// last one isn't past it.
pub spec fn run_start(rule: Rule, threshold: Threshold, samples: [Sample]) -> Int {
  claim 0 <= result <= samples.size
  claim every first in 0..samples.size {
    stays_past(rule, threshold, samples, first) == (first >= result)
  }

  sample = samples.last() else return 0
  end = samples.size - 1
  if not is_past(rule, threshold, sample) { return samples.size }
  if end == 0 or is_gap(rule, samples[end - 1].at, sample.at) { return end }
  run_start(rule, threshold, samples[..end])
}

pub spec fn run_since(rule: Rule, threshold: Threshold, samples: [Sample]) -> Moment? {
  samples.get(run_start(rule, threshold, samples))?.at
}

pub spec fn is_in_order(samples: [Sample]) -> Bool {
  every i in 0..samples.size {
    every j in i..samples.size { samples[i].at <= samples[j].at }
  }
}

pub spec fn contact_for(rule: Rule, history: History) -> Contact {
  Contact {
    state: history.state,
    last_sample_at: history.last_sample_at,
    high_since: run_since(rule, :high, history.samples),
    low_since: run_since(rule, :low, history.samples),
    resumed_at: history.holes.last()?.ends_at,
  }
}

pub spec fn remembers(contact: Contact, rule: Rule, history: History) -> Bool {
  contact == contact_for(rule, history)
    and (if history.samples.last() is some(last) { contact.last_sample_at == last.at })
    and is_in_order(history.samples)
}

// A new dock has a history, and so does one whose holds were dropped for a new rule. From there,
// `Contact.read_batch` carries it on.
pub proof fn history_can_begin(contact: Contact, rule: Rule, holes: [Hole]) {
  require contact.high_since is none and contact.low_since is none
  require contact.resumed_at == holes.last()?.ends_at

  claim remembers(contact, rule, History {
    state: contact.state,
    last_sample_at: contact.last_sample_at,
    samples: [],
    events: [],
    holes,
  })
}

// It makes no difference where a station splits its new samples into batches.
pub proof fn splitting_is_harmless(before: History, rule: Rule, first: [Sample], second: [Sample]) {
  claim after_batch(after_batch(before, rule, first), rule, second)
    == after_batch(before, rule, first + second)
  claim not_new_times(before, rule, first)
      + not_new_times(after_batch(before, rule, first), rule, second)
    == not_new_times(before, rule, first + second)
}

// It's enough to time the hold from the start of the last run.
pub proof fn longest_run_decides(
  rule: Rule,
  threshold: Threshold,
  samples: [Sample],
  sample: Sample,
) {
  claim not is_in_order(samples + [sample])
    or has_held(rule, threshold, samples + [sample])
      == (run_since(rule, threshold, samples + [sample]) is some(since)
        and micros_between(since, sample.at) >= rule.hold_ms * 1000)
}

// A sample ends the last run, begins a new one or adds to it.
pub proof fn extends_run(rule: Rule, threshold: Threshold, samples: [Sample], sample: Sample) {
  claim run_since(rule, threshold, samples + [sample])
    == if not is_past(rule, threshold, sample) {
      none
    } else if samples.last() is some(last) and not is_gap(rule, last.at, sample.at) {
      some(run_since(rule, threshold, samples) else sample.at)
    } else {
      some(sample.at)
    }
}

// The rule takes every sample that's new.
pub proof fn takes_new_samples(before: History, rule: Rule, batch: [Sample]) {
  claim after_batch(before, rule, batch).samples.size
    == before.samples.size + batch.size - not_new_times(before, rule, batch).size
}
