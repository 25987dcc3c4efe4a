// What dock time means, written over all of a dock's events. Nothing here calls dock_time.stet's
// code, so that one slip can't change both.
import ./debounce { Event, Rule, Sample, State }
import ./debounce_spec { History, after_batch, after_sample, is_gap, state_after }
import ./dock_time { Entry, Totals }

// The time that a dock with these events has spent in `state`, if it stays in the last until `end`.
pub spec fn micros_in(state: State, events: [Event], end: Moment) -> Int {
  // No time is counted twice, or from before the first event.
  claim if is_up_to(events, end) and events.first() is some(first) {
    0 <= result <= end.micros() - first.at.micros()
  }

  last = events.last() else return 0
  stay = if last.kind.state == state { end.micros() - last.at.micros() } else { 0 }
  micros_in(state, events[..events.size - 1], last.at) + stay
}

// The events are oldest first, and none is after `end`.
pub spec fn is_up_to(events: [Event], end: Moment) -> Bool {
  last = events.last() else return true
  last.at <= end and is_up_to(events[..events.size - 1], last.at)
}

pub spec fn are_exact(totals: Totals, events: [Event], end: Moment) -> Bool {
  totals.docked.micros() == micros_in(:attached, events, end)
    and totals.empty.micros() == micros_in(:detached, events, end)
}

// `latest` is the entry for the last of these events, which are all that the dock has had.
pub spec fn sums_up(latest: Entry?, events: [Event]) -> Bool {
  entry = latest else return events.size == 0
  events.last() == entry.event and are_exact(entry.totals, events, entry.event.at)
}

// The state is the one that the events give, and they're in order up to the newest sample.
pub spec fn is_consistent(history: History) -> Bool {
  events = history.events
  history.state == state_after(:unknown, events)
    and if history.last_sample_at is some(end) { is_up_to(events, end) } else { events.size == 0 }
}

pub proof fn sample_keeps_consistent(before: History, rule: Rule, sample: Sample) {
  claim if is_consistent(before) { is_consistent(after_sample(before, rule, sample)) }
}

pub proof fn batch_keeps_consistent(before: History, rule: Rule, batch: [Sample]) {
  claim if is_consistent(before) { is_consistent(after_batch(before, rule, batch)) }

  // By induction, a sample at a time.
  if batch.last() is some(sample) {
    earlier = batch[..batch.size - 1]
    batch_keeps_consistent(before, rule, earlier)
    sample_keeps_consistent(after_batch(before, rule, earlier), rule, sample)
  }
}

// None of these events is before one that precedes it, whether among them or among the `earlier`.
pub spec fn follow_on(earlier: [Event], events: [Event]) -> Bool {
  every i in 0..events.size { is_up_to(earlier + events[..i], events[i].at) }
}

pub proof fn follow_on_if_up_to(earlier: [Event], events: [Event], end: Moment) {
  claim if is_up_to(earlier + events, end) { follow_on(earlier, events) }
}

// ## A period's share

pub data Period { from: Moment, to: Moment }

// How much of the time from `start` to `end` lies in the period.
pub spec fn overlap(period: Period, start: Moment, end: Moment) -> Int {
  max(min(end.micros(), period.to.micros()) - max(start.micros(), period.from.micros()), 0)
}

// Like `micros_in`, but each stay counts only as far as it lies in the period.
pub spec fn micros_during(period: Period, state: State, events: [Event], end: Moment) -> Int {
  claim result >= 0

  last = events.last() else return 0
  stay = if last.kind.state == state { overlap(period, last.at, end) } else { 0 }
  micros_during(period, state, events[..events.size - 1], last.at) + stay
}

// The part of the period that a dock is known to have spent in `state`. Nothing is known after its
// newest sample.
pub spec fn micros_known(period: Period, state: State, history: History) -> Int {
  end = history.last_sample_at else return 0
  micros_during(period, state, history.events, end)
}

// The events up to the last one that isn't after `time`.
pub spec fn events_until(time: Moment, events: [Event]) -> [Event] {
  claim result.is_prefix_of(events)
  claim if result.last() is some(last) { last.at <= time }
  claim every i in result.size..events.size { events[i].at > time }

  last = events.last() else return []
  if last.at <= time { events } else { events_until(time, events[..events.size - 1]) }
}

// The time in `state` before `time`, as running totals give it.
pub spec fn micros_until(time: Moment, state: State, events: [Event], end: Moment) -> Int {
  micros_in(state, events_until(time, events), min(time, end))
}

pub proof fn cut_stays_in_order(time: Moment, events: [Event], end: Moment) {
  claim if is_up_to(events, end) { is_up_to(events_until(time, events), min(time, end)) }
}

// This is why two lookups are enough for a month, however many events it has.
pub proof fn share_is_a_difference(period: Period, state: State, events: [Event], end: Moment) {
  claim if is_up_to(events, end) and period.from <= period.to {
    micros_during(period, state, events, end)
      == micros_until(period.to, state, events, end) - micros_until(period.from, state, events, end)
  }
}

// No time counts as both docked and empty, and none is from outside the period.
pub proof fn shares_fit(period: Period, events: [Event], end: Moment) {
  claim if is_up_to(events, end) {
    micros_during(period, :attached, events, end) + micros_during(period, :detached, events, end)
      <= overlap(period, period.from, end)
  }
}

// ## What must never go wrong, whatever the events say

// A sample earns a dock only the time since the one before it, in the state that the dock was in.
// So a gap earns nothing, nor does a resend, and time that has been counted never changes.
pub proof fn sample_earns(
  period: Period,
  state: State,
  before: History,
  rule: Rule,
  sample: Sample,
) {
  require is_consistent(before), state != :unknown

  spec after = after_sample(before, rule, sample)
  spec last = before.last_sample_at else sample.at
  spec is_seen = before.state == state and not is_gap(rule, last, sample.at)
  claim micros_known(period, state, after) - micros_known(period, state, before)
    == if is_seen { overlap(period, last, sample.at) } else { 0 }
}
