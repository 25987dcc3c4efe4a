// Decides which of a batch's older samples are taken as late. It uses no clock and no database.
import sorted { SortedMap }
import sql { Row }
import ./debounce { GapMs, Sample, is_hole }
import ./late_spec {
  Progress, after_all, after_one, are_holes, is_inside, is_proper, is_same_or_apart, is_unseen,
  span_around, verdict_on,
}

// The time strictly between two of a dock's samples, or before its first. It's read from three of
// a Hole's columns, but a late sample can divide it into spans that are too short to be holes. The
// allowed interval is the one that judged the sample at its end. A hole that an older build saved
// has none, and can't be filled.
pub data Span is Row { starts_at: Moment?, ends_at: Moment, max_gap_ms: GapMs? }

fn Span.has(self, at: Moment) -> Bool {
  at < @ends_at and (@starts_at is not some(start) or start < at)
}

const max_age = 7 * 24h

// The time in which a dock takes no late sample. It runs up to the newest sample that the dock had
// when its station's offset last changed, if there was one.
pub data ClosedPast { until: Moment? = none }
pub ClosedPast is Row { until as "closed_until" }

fn ClosedPast.has(self, at: Moment) -> Bool { @until is some(end) and at <= end }

pub type Verdict = new | late | lost | ignored

// What a batch can still add to.
type Room {
  newest: Moment?,
  closed: ClosedPast,
  holes: SortedMap<Moment, Span>,  // By their ends.
  pause: Span? = none,             // From the last sample that the batch added to the next in time.
}

spec fn Room.has_hole(self, span: Span) -> Bool { @holes.get(span.ends_at) == span }

// No two of its spans overlap, and the pause is one of the holes exactly if it's a gap.
spec fn Room.is_tidy(self) -> Bool {
  @holes.is_valid()
    and (if @pause is some(pause) {
      is_proper(pause) and pause.max_gap_ms is not none and @has_hole(pause) == is_unseen(pause)
    })
    and every end: Moment {
      if @holes.get(end) is some(hole) {
        hole.ends_at == end
          and is_proper(hole)
          and is_unseen(hole)
          and (if @pause is some(pause) { is_same_or_apart(hole, pause) })
          and every other_end: Moment {
            if @holes.get(other_end) is some(other) { is_same_or_apart(hole, other) }
          }
      }
    }
}

// The room has just the spans that the spec can still add a sample to, or calls it lost in.
spec fn Room.stands_for(self, holes: [Span], progress: Progress) -> Bool {
  @newest == progress.newest
    and @closed.until == progress.closed_until
    and (@pause is none) == (progress.last_added is none)
    and (if @pause is some(pause) { pause.starts_at == progress.last_added })
    and every at: Moment {
      found = span_around(holes, progress.late, at)
      (if found is some(span) and is_unseen(span) { @has_hole(span) })
        and (if found is some(span)
            and not is_unseen(span)
            and span.starts_at == progress.last_added {
              @pause == span
            })
        and (if @pause is some(pause) and is_inside(pause, at) { found == pause })
        and every end: Moment {
          if @holes.get(end) is some(hole) and is_inside(hole, at) { found == hole }
        }
    }
}

// Holes don't overlap, so only the first that ends after a time can hold it.
fn Room.hole_around(self, at: Moment) -> Span? {
  claim if @is_tidy() and result is some(hole) { @has_hole(hole) and is_inside(hole, at) }
  claim every end: Moment {
    if @is_tidy() and @holes.get(end) is some(hole) and is_inside(hole, at) { result == hole }
  }

  var later = @holes.iter().greater_than(at)
  hole = (try later.next()).value
  if hole.has(at) { hole } else { none }
}

fn Room.judge(edit self, sample: Sample) -> Verdict {
  claim if (old self).is_tidy() { @is_tidy() }
  claim every holes: [Span] {
    every before: Progress {
      if are_holes(holes) and (old self).is_tidy() and (old self).stands_for(holes, before) {
        result == verdict_on(holes, before, sample.at)
          and @stands_for(holes, after_one(holes, before, sample))
      }
    }
  } by {
    prove every other: Moment {
      if span_around(holes, before.late, sample.at) is some(a)
          and span_around(holes, before.late, other) is some(b) {
        is_same_or_apart(a, b)
      }
    } by {
      late_spec.spans_never_overlap(holes, before.late, sample.at, other)
    }
  }

  at = sample.at
  if @newest is not some(newest) or at > newest {
    @newest = at
    @pause = none
    return :new
  }

  hole = @hole_around(at)
  span = (hole else @pause) else return :ignored
  if not span.has(at) { return :ignored }

  if span.max_gap_ms is not some(max_gap_ms) or newest - at > max_age or @closed.has(at) {
    return if hole is none { :ignored } else { :lost }
  }

  (before, after) = (Span { ..span, ends_at: at }, Span { ..span, starts_at: at })
  _ = @holes.remove(span.ends_at)
  if is_hole(max_gap_ms, span.starts_at, at) { _ = @holes.put(at, before) }
  if is_hole(max_gap_ms, at, span.ends_at) { _ = @holes.put(span.ends_at, after) }
  @pause = after
  :late
}

// `late` is in the order given.
pub data Choice { late: List<Sample> = [], lost: Int = 0 }

// `newest` is the dock's from before the batch. `holes` has each that one of the samples lies in,
// once the batch's new samples have been read.
pub fn choose(newest: Moment?, closed: ClosedPast, holes: [Span], samples: [Sample]) -> Choice {
  claim if are_holes(holes) {
    expected = after_all(holes, newest, closed.until, samples)
    result.late == expected.late and result.lost == expected.lost
  }

  var room = Room { newest, closed, holes: SortedMap.new() }
  for done, hole in holes {
    invariant room.newest == newest and room.closed == closed
    invariant room.pause is none and room.holes.is_valid()
    invariant if are_holes(holes) {
      every earlier in holes[..done] { room.has_hole(earlier) }
    }

    invariant every end: Moment {
      if room.holes.get(end) is some(found) { found.ends_at == end and holes.has(found) }
    }

    _ = room.holes.put(hole.ends_at, hole)
  }

  var choice = Choice {}
  for done, sample in samples {
    invariant if are_holes(holes) {
      progress = after_all(holes, newest, closed.until, samples[..done])
      room.is_tidy()
        and room.stands_for(holes, progress)
        and choice.late == progress.late
        and choice.lost == progress.lost
    }

    match room.judge(sample) {
      :late => choice.late.push(sample)
      :lost => choice.lost += 1
      :new | :ignored => {}
    }
  }

  choice
}
