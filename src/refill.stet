// Works out what a dock would have made of its samples if the late ones had come in time. It uses
// no clock and no database.
//
// The samples after a hole are gone, apart from its opening. That's enough, because once the
// opening is over every hold ends just when it did before. So an attach or a detach that the dock
// already has still marks a hold that ended, and is dropped only if the dock is now in that state
// already.
import ./debounce { Contact, Event, Hole, OpeningSample, Outcome, Rule, Sample }
import ./refill_spec  // Nothing calls it. Without this, proving src/main.stet would leave it out.

// A hole, with the late samples that go in it and the rest of its opening. Both are oldest first.
pub data Filling { hole: Hole, late: List<Sample>, opening: List<Sample> }

// Late samples, oldest first, by the end of the hole that they lie in.
pub type LateByHole = Map<Moment, List<Sample>>

// `ends` are those of some holes, oldest first, and each late sample lies in one of them.
pub fn group_by_hole(ends: [Moment], late: [Sample]) -> LateByHole {
  late
    .sorted_by(sample => sample.at)
    .group_by(sample => ends[ends.partition_point(end => end <= sample.at)])
}

// Gives each hole its samples. The holes and the openings are oldest first.
pub fn fillings_of(holes: [Hole], late: LateByHole, openings: [OpeningSample]) -> List<Filling> {
  opening_by_hole = openings.group_by(kept => kept.hole_ends_at)
  holes.map(hole => Filling {
    hole,
    late: late.get(hole.ends_at) else [],
    opening: (opening_by_hole.get(hole.ends_at) else []).map(kept => kept.sample),
  })
}

// The dock once the hole that ended at `hole_ends_at`, and its opening, have been read again.
pub data Replay { hole_ends_at: Moment, contact: Contact }

// Brings what the dock was at some later time up to date. Nothing reaches past the next hole.
pub fn Replay.carry_to(self, later: Contact) -> Contact {
  if later.resumed_at != @hole_ends_at { return later }
  Contact {
    state: if later.state == :unknown { @contact.state } else { later.state },
    last_sample_at: later.last_sample_at,
    high_since: if later.high_since == @hole_ends_at {
      @contact.high_since
    } else {
      later.high_since
    },
    low_since: if later.low_since == @hole_ends_at { @contact.low_since } else { later.low_since },
    resumed_at: @contact.resumed_at,
  }
}

// Returns the events, holes and openings that replace these ones, and updates the dock's `contact`.
//
// `fillings` has each hole that gets late samples and the hole after it, oldest first. `events` are
// the dock's from the last one before all of those holes, or else from its first.
pub fn refill(edit contact: Contact, fillings: [Filling], events: [Event]) -> Outcome {
  claim every i in 1..result.events.size {
    result.events[i - 1].at <= result.events[i].at
      and result.events[i - 1].kind != result.events[i].kind
  }

  // If a gap still gives an `unknown`, reading it again finds that.
  starts = Set.of(fillings.filter_map(filling => filling.hole.starts_at))
  var outcome = Outcome {
    events: events.filter(event => event.kind != :unknown or not starts.has(event.at)),
  }

  var last: Replay? = none
  for Filling { hole, late, opening } in fillings {
    var replayed = last?.carry_to(hole.before()) else hole.before()
    found = replayed.read_batch(hole.rule, late + [hole.next()] + opening)
    outcome.events.extend(found.events)
    outcome.holes.extend(found.holes)
    outcome.openings.extend(found.openings)
    last = Replay { hole_ends_at: hole.ends_at, contact: replayed }
  }

  if last is some(replay) { contact = replay.carry_to(contact) }

  // An `unknown` has the time of the sample before its gap, so it follows that sample's own event.
  outcome.events.sort_by(event => (event.at, event.kind == :unknown))
  outcome.events.dedup_by(event => event.kind)
  outcome
}
