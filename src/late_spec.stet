// Which older samples are taken, written over all that a batch has added so far. Nothing here calls
// late.stet's code, so that one slip can't change both.
import ./debounce { Sample }
import ./debounce_spec { is_no_later }
import ./late { Span, Verdict }

pub spec fn is_inside(span: Span, at: Moment) -> Bool {
  not is_no_later(at, span.starts_at) and at < span.ends_at
}

// A gap, or the time before the first sample.
pub spec fn is_unseen(span: Span) -> Bool {
  span.starts_at is not some(start)
    or span.max_gap_ms is not some(max_gap_ms)
    or span.ends_at.micros() - start.micros() > max_gap_ms * 1000
}

pub spec fn is_proper(span: Span) -> Bool { not is_no_later(span.ends_at, span.starts_at) }

pub spec fn is_same_or_apart(a: Span, b: Span) -> Bool {
  a == b or is_no_later(a.ends_at, b.starts_at) or is_no_later(b.ends_at, a.starts_at)
}

// These could be some of one dock's holes.
pub spec fn are_holes(holes: [Span]) -> Bool {
  every a in holes {
    is_unseen(a) and is_proper(a) and every b in holes { is_same_or_apart(a, b) }
  }
}

// The span between the samples on either side of a time, once `late` have been added to the holes.
// There's none if the time is a sample's, or was never in a hole.
pub spec fn span_around(holes: [Span], late: [Sample], at: Moment) -> Span? {
  claim if result is some(span) { is_inside(span, at) }

  // Late samples only divide holes, and none of them is inside what's left.
  claim if result is some(span) {
    any hole in holes { is_inside(hole, at) and hole.max_gap_ms == span.max_gap_ms }
      and every sample in late { not is_inside(span, sample.at) }
  }

  sample = late.last() else return holes.first_where(hole => is_inside(hole, at))
  span = try span_around(holes, late[..late.size - 1], at)
  if not is_inside(span, sample.at) { return span }
  if sample.at < at { return Span { ..span, starts_at: sample.at } }
  if sample.at > at { return Span { ..span, ends_at: sample.at } }
  none
}

pub proof fn spans_never_overlap(holes: [Span], late: [Sample], first: Moment, second: Moment) {
  claim if are_holes(holes)
      and span_around(holes, late, first) is some(a)
      and span_around(holes, late, second) is some(b) {
    is_same_or_apart(a, b)
  }

  if late.size > 0 {
    spans_never_overlap(holes, late[..late.size - 1], first, second)
  }
}

pub spec data Progress {
  newest: Moment?,
  closed_until: Moment?,
  last_added: Moment?,
  late: List<Sample>,
  lost: Int,
}

pub spec fn verdict_on(holes: [Span], before: Progress, at: Moment) -> Verdict {
  newest = before.newest else return :new
  if at > newest { return :new }

  span = span_around(holes, before.late, at) else return :ignored
  is_recent = newest.micros() - at.micros() <= 7 * 86_400 * 1_000_000
  is_open = not is_no_later(at, before.closed_until)
  has_room = is_unseen(span) or span.starts_at == before.last_added
  if is_recent and is_open and has_room and span.max_gap_ms is not none { return :late }
  if is_unseen(span) { :lost } else { :ignored }
}

pub spec fn after_one(holes: [Span], before: Progress, sample: Sample) -> Progress {
  match verdict_on(holes, before, sample.at) {
    :new => Progress { ..before, newest: sample.at, last_added: none }
    :late => Progress { ..before, last_added: sample.at, late: before.late + [sample] }
    :lost => Progress { ..before, lost: before.lost + 1 }
    :ignored => before
  }
}

pub spec fn after_all(
  holes: [Span],
  newest: Moment?,
  closed_until: Moment?,
  batch: [Sample],
) -> Progress {
  sample = batch.last()
    else return Progress { newest, closed_until, last_added: none, late: [], lost: 0 }
  after_one(holes, after_all(holes, newest, closed_until, batch[..batch.size - 1]), sample)
}

// ## What must never go wrong

// A late sample is one of the batch's, and lies in a hole that can be filled. So it never falls in
// time that was counted, or on a sample that the dock had, and no time is taken twice.
pub proof fn late_samples_are_unseen(
  holes: [Span],
  newest: Moment?,
  closed_until: Moment?,
  batch: [Sample],
) {
  spec late = after_all(holes, newest, closed_until, batch).late
  claim every sample in late {
    batch.has(sample)
      and any hole in holes { is_inside(hole, sample.at) and hole.max_gap_ms is not none }
  }

  claim every i in 0..late.size {
    every j in 0..i { late[j].at != late[i].at }
  }

  if batch.size > 0 {
    late_samples_are_unseen(holes, newest, closed_until, batch[..batch.size - 1])
  }
}

// No batch puts a late sample in the past that a change of offset has closed.
pub proof fn closed_past_takes_nothing(
  holes: [Span],
  newest: Moment?,
  closed_until: Moment,
  batch: [Sample],
) {
  spec after = after_all(holes, newest, closed_until, batch)
  claim after.closed_until == closed_until
  claim every sample in after.late { sample.at > closed_until }

  if batch.size > 0 {
    closed_past_takes_nothing(holes, newest, closed_until, batch[..batch.size - 1])
  }
}

// If the batch is sent again, none of its samples is taken, however much of a gap is left.
pub proof fn resend_takes_nothing(
  holes: [Span],
  newest: Moment?,
  closed_until: Moment?,
  batch: [Sample],
) {
  // A new sample is never in a hole, by holes_spec.sample_settles.
  require every i in 0..batch.size {
    if verdict_on(holes, after_all(holes, newest, closed_until, batch[..i]), batch[i].at) == :new {
      span_around(holes, [], batch[i].at) is none
    }
  }

  spec again = Progress { ..after_all(holes, newest, closed_until, batch), last_added: none }
  claim every sample in batch { verdict_on(holes, again, sample.at) is :lost | :ignored }

  if batch.size > 0 {
    resend_takes_nothing(holes, newest, closed_until, batch[..batch.size - 1])
  }
}
