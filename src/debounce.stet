// The state machine that turns one dock's samples into events. It uses no clock and no database.
import json { Json }
import sql { Row }
import ./debounce_spec {
  History, after_batch, after_sample, alternates, are_covered, are_in_order, not_new_times,
  is_witnessed, remembers, state_after,
}

pub type State = unknown | attached | detached
pub State is Json, Row

// A kind of event, and the state that it puts the dock in.
pub table Kind | state: State {
  attach       | :attached
  detach       | :detached
  unknown      | :unknown
}

pub Kind is Json, Row

pub data Event is Json, Row { kind: Kind, at: Moment }
pub data Sample is Json, Row { at: Moment, mv: Int }

pub type HoldMs = Int where it >= 0
pub type GapMs = Int where it >= 1

pub data Rule { high_mv: Int, low_mv: Int, hold_ms: HoldMs, max_gap_ms: GapMs }
  where low_mv < high_mv, "low_mv must be below high_mv"

pub Rule is Json, Row

// `from` is none before a dock's first sample.
pub fn is_hole(max_gap_ms: GapMs, from: Moment?, to: Moment) -> Bool {
  from is not some(last) or to - last > Duration.from_ms(max_gap_ms)
}

pub fn Rule.is_gap(self, from: Moment, to: Moment) -> Bool { is_hole(@max_gap_ms, from, to) }

fn Rule.is_hold_over(self, since: Moment?, now: Moment) -> Bool {
  since is some(start) and (now - start).ms() >= @hold_ms
}

// All that has to be remembered of a dock's samples, from one batch to the next.
pub data Contact is Row {
  state: State = :unknown,
  last_sample_at: Moment? = none,
  high_since: Moment? = none,  // The start of the unbroken run of samples above the high threshold.
  low_since: Moment? = none,   // The same, below the low threshold.
  resumed_at: Moment? = none,  // The end of the latest hole.
}

// The dock's *opening* is the hold that the first sample after a hole begins, until it's over or
// broken. If the hole is filled, that hold may turn out to have ended at any of its samples.
pub fn Contact.is_opening(self) -> Bool {
  @state == :unknown
    and @resumed_at is some(start)
    and (@high_since == start or @low_since == start)
}

// Only new samples are read here. src/late.stet decides whether another is late, lost or ignored.
fn Contact.is_new(self, sample: Sample) -> Bool { sample.at > (@last_sample_at else return true) }

// The time strictly between the samples on either side of a gap. The time before a dock's first
// sample is a hole too, which has no start.
// It keeps all that's needed to read the sample at its end again, as if others had come just before
// it. Its fields are the hole table's columns.
pub data Hole is Row {
  starts_at: Moment?,
  ends_at: Moment,
  end_mv: Int,
  rule: Rule,  // The one that judged the sample at its end.

  // The rest of the dock's Contact at its start.
  state: State,
  high_since: Moment?,
  low_since: Moment?,
  resumed_at: Moment?,
}

fn Hole.between(before: Contact, next: Sample, rule: Rule) -> Hole {
  claim result.before() == before and result.next() == next and result.rule == rule

  Hole {
    starts_at: before.last_sample_at,
    ends_at: next.at,
    end_mv: next.mv,
    rule,
    state: before.state,
    high_since: before.high_since,
    low_since: before.low_since,
    resumed_at: before.resumed_at,
  }
}

pub fn Hole.before(self) -> Contact {
  Hole { starts_at, state, high_since, low_since, resumed_at, .. } = self
  Contact { state, last_sample_at: starts_at, high_since, low_since, resumed_at }
}

pub fn Hole.next(self) -> Sample { Sample { at: @ends_at, mv: @end_mv } }

// One of an opening's samples, other than its first.
pub data OpeningSample is Row { hole_ends_at: Moment, sample: Sample }

// What a dock made of some samples, oldest first. `not_new` has the times of those that it didn't
// read, in the order given.
pub data Outcome {
  events: List<Event> = [],
  holes: List<Hole> = [],
  openings: List<OpeningSample> = [],
  not_new: List<Moment> = [],
}

// Runs a batch through the rule, a sample at a time and in the order given.
pub fn Contact.read_batch(edit self, rule: Rule, samples: [Sample]) -> Outcome {
  // The state and the outcome are exactly those that the spec gives, whatever came before.
  claim every before: History {
    if remembers(old self, rule, before) {
      after = after_batch(before, rule, samples)
      remembers(self, rule, after)
        and after.events == before.events + result.events
        and after.holes == before.holes + result.holes
        and result.not_new == not_new_times(before, rule, samples)
    }
  }

  claim alternates(old @state, result.events) and @state == state_after(old @state, result.events)
  claim are_in_order(old @last_sample_at, result.events, @last_sample_at)
  claim every event in result.events { is_witnessed(rule, event, samples) }

  // A batch is covered once it's been read, and stays so, since `last_sample_at` never goes back.
  // Reading it again then does nothing, under any rule.
  claim are_covered(samples, @last_sample_at)
  claim if are_covered(samples, old @last_sample_at) {
    result.events.is_empty()
      and result.holes.is_empty()
      and result.openings.is_empty()
      and result.not_new.size == samples.size
      and self == old self
  }

  var outcome = Outcome {}
  for sample in samples {
    invariant alternates(old @state, outcome.events)
      and @state == state_after(old @state, outcome.events)

    if not @is_new(sample) {
      outcome.not_new.push(sample.at)
      continue
    }

    if is_hole(rule.max_gap_ms, @last_sample_at, sample.at) {
      outcome.holes.push(Hole.between(self, sample, rule))
    }

    outcome.events.append(@read_sample(rule, sample))
    if @is_opening() and @resumed_at is some(hole_ends_at) and hole_ends_at != sample.at {
      outcome.openings.push(OpeningSample { hole_ends_at, sample })
    }
  }

  outcome
}

pub fn Contact.read_sample(edit self, rule: Rule, sample: Sample) -> List<Event> {
  proved require @is_new(sample)

  claim every before: History {
    if remembers(old self, rule, before) {
      after = after_sample(before, rule, sample)
      remembers(self, rule, after) and after.events == before.events + result
    }
  } by {
    // These say how a sample moves the start of each run.
    debounce_spec.extends_run(rule, :high, before.samples, sample)
    debounce_spec.extends_run(rule, :low, before.samples, sample)

    // These say why the start of a run is all that a Contact needs to keep of it.
    debounce_spec.longest_run_decides(rule, :high, before.samples, sample)

    // The same goes for a run below the low threshold.
    debounce_spec.longest_run_decides(rule, :low, before.samples, sample)
  }

  var events = List<Event>()
  if @last_sample_at is some(last) and rule.is_gap(last, sample.at) {
    // Nothing is known after the last sample before the gap, so that's the event's time.
    @enter(Event { kind: :unknown, at: last }, edit events)
    @drop_holds()
  }

  if is_hole(rule.max_gap_ms, @last_sample_at, sample.at) { @resumed_at = sample.at }
  @last_sample_at = sample.at
  @high_since = if sample.mv > rule.high_mv { @high_since else sample.at } else { none }
  @low_since = if sample.mv < rule.low_mv { @low_since else sample.at } else { none }

  if rule.is_hold_over(@high_since, sample.at) {
    @enter(Event { kind: :attach, at: sample.at }, edit events)
  } else if rule.is_hold_over(@low_since, sample.at) {
    @enter(Event { kind: :detach, at: sample.at }, edit events)
  }

  events
}

// Puts the dock in the event's state. If it's there already, there's no event.
fn Contact.enter(edit self, event: Event, edit events: List<Event>) {
  if @state == event.kind.state { return }
  @state = event.kind.state
  events.push(event)
}

pub fn Contact.drop_holds(edit self) {
  @high_since = none
  @low_since = none
}
