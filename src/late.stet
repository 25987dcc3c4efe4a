// Decides which of a batch's older samples are taken as late. It uses no clock and no database.
import sorted { SortedMap }
import sql { Row }
import ./debounce { GapMs, Sample, is_hole }

// The time strictly between two of a dock's samples, or before its first. The allowed interval is
// the one that judged the sample at its end. A hole that an older build saved has none, and can't
// be filled.
pub data Span is Row { starts_at: Moment?, ends_at: Moment, max_gap_ms: GapMs? }

fn Span.has(self, at: Moment) -> Bool {
  at < @ends_at and (@starts_at is not some(start) or start < at)
}

const max_age = 7 * 24h

type Verdict = new | late | lost | ignored

// What a batch can still add to.
type Room {
  newest: Moment?,
  holes: SortedMap<Moment, Span>,  // By their ends.
  pause: Span? = none,             // From the last sample that the batch added to the next in time.
}

// Holes don't overlap, so only the first that ends after a time can hold it.
fn Room.hole_around(self, at: Moment) -> Span? {
  var later = @holes.iter().greater_than(at)
  hole = (try later.next()).value
  if hole.has(at) { hole } else { none }
}

fn Room.judge(edit self, at: Moment) -> Verdict {
  if @newest is not some(newest) or at > newest {
    @newest = at
    @pause = none
    return :new
  }

  hole = @hole_around(at)
  span = (hole else @pause) else return :ignored
  if not span.has(at) { return :ignored }
  if span.max_gap_ms is not some(max_gap_ms) or newest - at > max_age {
    return if hole is none { :ignored } else { :lost }
  }

  (before, after) = (Span { ..span, ends_at: at }, Span { ..span, starts_at: at })
  _ = @holes.remove(span.ends_at)
  if is_hole(max_gap_ms, span.starts_at, at) { _ = @holes.put(at, before) }
  if is_hole(max_gap_ms, at, span.ends_at) { _ = @holes.put(span.ends_at, after) }
  @pause = after
  :late
}

// `late` is in the order given.
pub data Choice { late: List<Sample> = [], lost: Int = 0 }

// `newest` is the dock's from before the batch. `holes` has each that one of the samples lies in,
// once the batch's new samples have been read.
pub fn choose(newest: Moment?, holes: [Span], samples: [Sample]) -> Choice {
  var room = Room { newest, holes: SortedMap.new() }
  for hole in holes { _ = room.holes.put(hole.ends_at, hole) }

  var choice = Choice {}
  for sample in samples {
    match room.judge(sample.at) {
      :late => choice.late.push(sample)
      :lost => choice.lost += 1
      :new | :ignored => {}
    }
  }

  choice
}
