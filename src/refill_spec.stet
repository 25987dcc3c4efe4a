// What late samples do to a dock, by comparing its history with them and without. The rule itself
// is in debounce_spec.stet.
import ./debounce { Contact, Event, Rule, Sample, State }
import ./debounce_spec {
  History, after_batch, after_sample, contact_for, is_gap, is_no_later, remembers,
}
import ./dock_time_spec { Period, is_consistent, micros_known }
import ./refill { Replay }

// A sample that the dock had, and the late ones that count as having come just before it.
pub spec data Arrival { rule: Rule, is_rule_new: Bool, late: List<Sample>, sample: Sample }

spec fn ready_for(history: History, arrival: Arrival) -> History {
  if arrival.is_rule_new { History { ..history, samples: [] } } else { history }
}

pub spec fn without_late(start: History, arrivals: [Arrival]) -> History {
  last = arrivals.last() else return start
  before = ready_for(without_late(start, arrivals[..arrivals.size - 1]), last)
  after_sample(before, last.rule, last.sample)
}

pub spec fn with_late(start: History, arrivals: [Arrival]) -> History {
  last = arrivals.last() else return start
  before = ready_for(with_late(start, arrivals[..arrivals.size - 1]), last)
  after_sample(after_batch(before, last.rule, last.late), last.rule, last.sample)
}

spec fn last_rule(first: Rule, arrivals: [Arrival]) -> Rule { arrivals.last()?.rule else first }

spec fn follows_hole(last_sample_at: Moment?, rule: Rule, sample: Sample) -> Bool {
  last_sample_at is not some(last) or is_gap(rule, last, sample.at)
}

// The dock's samples are in time order, and late ones only come before one that follows a hole.
pub spec fn are_possible(start: History, first: Rule, arrivals: [Arrival]) -> Bool {
  Arrival { rule, is_rule_new, late, sample } = arrivals.last() else return true
  earlier = arrivals[..arrivals.size - 1]
  newest = without_late(start, earlier).last_sample_at
  are_possible(start, first, earlier)
    and (is_rule_new or rule == last_rule(first, earlier))
    and not is_no_later(sample.at, newest)
    and (late.size == 0 or follows_hole(newest, rule, sample))
    and every other in late { other.at < sample.at }
}

// A hold may have begun sooner, but only where that can't cut short a state that was known.
spec fn is_as_long(filled: Moment?, gapped: Moment?, may_differ: Bool) -> Bool {
  filled == gapped or (may_differ and filled is not none and is_no_later(filled, gapped))
}

pub spec fn knows_as_much(filled: Contact, gapped: Contact) -> Bool {
  filled.last_sample_at == gapped.last_sample_at
    and (gapped.state == :unknown or filled.state == gapped.state)
    and is_as_long(filled.high_since, gapped.high_since, gapped.state != :detached)
    and is_as_long(filled.low_since, gapped.low_since, gapped.state != :attached)
}

spec fn is_sound(rule: Rule, history: History) -> Bool {
  remembers(contact_for(rule, history), rule, history) and is_consistent(history)
}

proof fn sample_keeps_knowledge(filled: History, gapped: History, rule: Rule, sample: Sample) {
  require is_sound(rule, filled), is_sound(rule, gapped)
  require not is_no_later(sample.at, filled.last_sample_at),
    not is_no_later(sample.at, gapped.last_sample_at)
  require follows_hole(gapped.last_sample_at, rule, sample)
    or knows_as_much(contact_for(rule, filled), contact_for(rule, gapped))

  spec a = after_sample(filled, rule, sample)
  spec b = after_sample(gapped, rule, sample)
  claim is_sound(rule, a) and is_sound(rule, b)
  claim knows_as_much(contact_for(rule, a), contact_for(rule, b))

  debounce_spec.extends_run(rule, :high, filled.samples, sample)
  debounce_spec.extends_run(rule, :low, filled.samples, sample)
  debounce_spec.longest_run_decides(rule, :high, filled.samples, sample)
  debounce_spec.longest_run_decides(rule, :low, filled.samples, sample)
  debounce_spec.extends_run(rule, :high, gapped.samples, sample)
  debounce_spec.extends_run(rule, :low, gapped.samples, sample)
  debounce_spec.longest_run_decides(rule, :high, gapped.samples, sample)
  debounce_spec.longest_run_decides(rule, :low, gapped.samples, sample)
}

proof fn batch_only_earns(
  period: Period,
  state: State,
  before: History,
  rule: Rule,
  batch: [Sample],
  next: Moment,
) {
  require is_sound(rule, before), state != :unknown
  require not is_no_later(next, before.last_sample_at), every sample in batch { sample.at < next }

  spec after = after_batch(before, rule, batch)
  claim is_sound(rule, after) and not is_no_later(next, after.last_sample_at)
  claim micros_known(period, state, after) >= micros_known(period, state, before)

  if batch.last() is some(sample) {
    earlier = batch[..batch.size - 1]
    batch_only_earns(period, state, before, rule, earlier, next)

    // The last sample then adds just the time since the one before it.
    dock_time_spec.sample_earns(period, state, after_batch(before, rule, earlier), rule, sample)
  }
}

// ## What must never go wrong

// No period loses any docked or empty time, however short it is. So late samples only turn unknown
// time into one of those, in any number of gaps and across any changes of rule.
pub proof fn counted_time_stays(
  period: Period,
  state: State,
  start: History,
  first: Rule,
  arrivals: [Arrival],
) {
  require is_sound(first, start), are_possible(start, first, arrivals), state != :unknown

  spec rule = last_rule(first, arrivals)
  spec filled = with_late(start, arrivals)
  spec gapped = without_late(start, arrivals)
  claim micros_known(period, state, filled) >= micros_known(period, state, gapped)
  claim is_sound(rule, filled) and is_sound(rule, gapped)
  claim knows_as_much(contact_for(rule, filled), contact_for(rule, gapped))

  // By induction, an arrival at a time.
  if arrivals.last() is some(last) {
    earlier = arrivals[..arrivals.size - 1]
    counted_time_stays(period, state, start, first, earlier)

    ready = ready_for(with_late(start, earlier), last)
    batch_only_earns(period, state, ready, rule, last.late, last.sample.at)
    (a, b) = (after_batch(ready, rule, last.late), ready_for(without_late(start, earlier), last))
    sample_keeps_knowledge(a, b, rule, last.sample)
    dock_time_spec.sample_earns(period, state, a, rule, last.sample)
    dock_time_spec.sample_earns(period, state, b, rule, last.sample)
  }
}

// ## Why only a hole's opening is kept

// The replay could be that of the hole before `later`. Its holds began no later than the hole
// ended.
spec fn fits(replay: Replay, later: Contact) -> Bool {
  end = replay.hole_ends_at
  is_no_later(end, later.resumed_at)
    and is_no_later(later.resumed_at, later.last_sample_at)
    and (if later.high_since == end {
      later.resumed_at == end
        and later.state != :detached
        and replay.contact.high_since is some(start)
        and start <= end
    })
    and (if later.low_since == end {
      later.resumed_at == end
        and later.state != :attached
        and replay.contact.low_since is some(start)
        and start <= end
    })
}

// After the opening, reading a sample again would do just what `Replay.carry_to` does, and
// would end no hold that didn't end the first time.
pub proof fn opening_is_enough(replay: Replay, later: Contact, rule: Rule, sample: Sample) {
  require fits(replay, later), not is_no_later(sample.at, later.last_sample_at)

  spec gapped = after_reading(later, rule, sample)
  spec filled = after_reading(replay.carry_to(later), rule, sample)
  claim if not (gapped.0.is_opening() and gapped.0.resumed_at == replay.hole_ends_at) {
    fits(replay, gapped.0)
      and filled.0 == replay.carry_to(gapped.0)
      and every event in filled.1 { event.kind == :unknown or gapped.1.has(event) }
  }
}

// Only the proof above calls this.
fn after_reading(take contact: Contact, rule: Rule, sample: Sample) -> (Contact, List<Event>) {
  proved require not is_no_later(sample.at, contact.last_sample_at)

  events = contact.read_sample(rule, sample)
  (contact, events)
}
