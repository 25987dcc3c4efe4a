// What an upload, a correction and a new rule each do to a dock's rows. It uses no database, and
// src/ledger.stet loads and saves them.
import error
import sql { Row }
import ./corrections { Correction }
import ./debounce { Contact, Event, Outcome, Rule, Sample }
import ./debounce_spec { History, after_batch, are_covered, not_new_times, remembers }
import ./dock_time { Entry }
import ./dock_time_spec { follow_on, is_consistent, sums_up }
import ./holes_spec { holes_are_past }

pub data Dock is Row {
  station_id: Int,
  rule: Rule,
  contact: Contact,
  event_count: Int,
  revision: Int = 0,
}

// A dock's events are numbered from 1, with none missing.
pub type Numbered = Map<Int, Entry>

// Gives each event its number and its totals, which carry on from the `latest` one's.
fn Dock.number(edit self, edit latest: Entry?, events: [Event]) -> Numbered {
  claim self == Dock { ..old self, event_count: @event_count }
  claim @event_count == old @event_count + events.size and result.size == events.size
  claim every i in 0..events.size { result.get(old @event_count + 1 + i)?.event == events[i] }
  claim if events.last() is some(last) { latest?.event == last } else { latest == old latest }

  // Each entry's totals are exact for all of the dock's events up to it, and so are the last one's.
  claim every before: History {
    if sums_up(old latest, before.events) and follow_on(before.events, events) {
      sums_up(latest, before.events + events) and every i in 0..events.size {
        sums_up(result.get(old @event_count + 1 + i), before.events + events[..i + 1])
      }
    }
  }

  var numbered = Numbered()
  for done, event in events {
    invariant @event_count == old @event_count + done and numbered.size == done
    invariant every number, _ in numbered { number <= @event_count }
    invariant every before: History {
      if sums_up(old latest, before.events) and follow_on(before.events, events) {
        sums_up(latest, before.events + events[..done]) and every i in 0..done {
          sums_up(numbered.get(old @event_count + 1 + i), before.events + events[..i + 1])
        }
      }
    }

    entry = dock_time.entry_after(latest, event)
    latest = entry
    @event_count += 1
    numbered[@event_count] = entry
  }

  numbered
}

// A hold that began under other thresholds can't count toward the new ones.
fn Dock.set_rule(edit self, rule: Rule) {
  claim self == Dock { ..old self, rule, contact: @contact }
  claim @contact.state == old @contact.state
    and @contact.last_sample_at == old @contact.last_sample_at
  claim if rule == old @rule {
    self == old self
  } else {
    @contact.high_since is none and @contact.low_since is none
  }

  if rule == @rule { return }
  @rule = rule
  @contact.drop_holds()
}

pub data DockRows { dock: Dock? = none, latest: Entry? = none }

// The state is the one that the last event gave. Each batch's events follow on from that state, so
// this is what keeps them alternating and in order from one batch to the next. The events that were
// saved earlier aren't loaded, so the database checks that `latest` is number `event_count` of
// them.
pub fn DockRows.agree(self) -> Bool {
  dock = @dock else return @latest is none
  latest = @latest else return dock.event_count == 0 and dock.contact.state == :unknown
  dock.event_count >= 1
    and dock.contact.state == latest.event.kind.state
    and dock.contact.last_sample_at is some(last)
    and latest.event.at <= last
}

// These are the right rows for a dock with this history, though they keep very little of it.
spec fn DockRows.stand_for(self, history: History) -> Bool {
  dock = @dock else return false
  remembers(dock.contact, dock.rule, history)
    and is_consistent(history)
    and holes_are_past(history)
    and dock.event_count == history.events.size
    and sums_up(@latest, history.events)
}

// `agree` never turns away an upload for a dock that only these functions have changed.
pub proof fn right_rows_agree(rows: DockRows, history: History) {
  claim if rows.stand_for(history) { rows.agree() }
}

// A new dock's rows stand for an empty history. An upload and a new rule each carry that on.
pub proof fn new_dock_has_history(station_id: Int, rule: Rule) {
  claim DockRows { dock: Dock { station_id, rule, contact: Contact {}, event_count: 0 } }.stand_for(
    History { state: :unknown, last_sample_at: none, samples: [], events: [], holes: [] }
  )
}

// A new rule keeps the events and their totals, and only forgets the samples.
pub fn DockRows.set_rule(edit self, rule: Rule) {
  claim succeeds == (old @dock is not none)
  claim if succeeds {
    @dock?.rule == rule and @dock?.station_id == old @dock?.station_id
  }

  claim if (old self).agree() { @agree() }
  claim every before: History {
    if (old self).stand_for(before) {
      @stand_for(if old @dock?.rule == rule { before } else { History { ..before, samples: [] } })
    }
  }

  edit dock = @dock else fail error.not_found()
  dock.set_rule(rule)
}

// Returns the entries that follow the spared events. `old_count` is from before the batch, since no
// dashboard has seen the events that it added.
pub fn DockRows.correct(
  edit self,
  contact: Contact,
  correction: Correction,
  old_count: Int,
) -> Numbered {
  claim succeeds == (old @dock is not none)
  claim if succeeds and old @dock is some(dock) {
    @dock is some(saved)
      and saved
        == Dock { ..dock, contact, event_count: saved.event_count, revision: saved.revision }
      and saved.event_count == correction.spared + correction.added.size
      and saved.revision == dock.revision + if correction.spared < old_count { 1 } else { 0 }
      and result.size == correction.added.size
  }

  // Each event is saved under its number, with the exact totals of the corrected history up to it.
  claim every spared: History {
    if succeeds
        and spared.events.size == correction.spared
        and sums_up(correction.last_spared, spared.events)
        and follow_on(spared.events, correction.added) {
      sums_up(@latest, spared.events + correction.added) and every i in 0..correction.added.size {
        sums_up(result.get(correction.spared + 1 + i), spared.events + correction.added[..i + 1])
      }
    }
  }

  edit dock = @dock else fail error.not_found()
  if correction.spared < old_count { dock.revision += 1 }
  dock.contact = contact
  dock.event_count = correction.spared
  @latest = correction.last_spared
  dock.number(edit @latest, correction.added)
}

// A dock can have millions of events, so an upload's group has only those that it adds.
pub data Upload { stored: DockRows = DockRows {}, new_events: Numbered = Map() }

// Reads the batch's new samples. It leaves the rest, some of which may turn out to be late.
pub fn Upload.apply(edit self, station_id: Int, samples: [Sample]) -> Outcome {
  // Another station's dock is refused, as if it didn't exist.
  claim succeeds == (old @stored.dock is some(dock) and dock.station_id == station_id)

  // What's saved is the state that the spec gives, with exactly the events that it adds.
  claim every before: History {
    if succeeds and old @stored.dock is some(dock) and remembers(dock.contact, dock.rule, before) {
      after = after_batch(before, dock.rule, samples)
      added = after.events[before.events.size..]
      @stored.dock is some(saved)
        and remembers(saved.contact, saved.rule, after)
        and saved.event_count == dock.event_count + added.size
        and @new_events.size == added.size
        and every i in 0..added.size {
          @new_events.get(dock.event_count + 1 + i)?.event == added[i]
        }
    }
  }

  // Each new event is saved with the exact totals of the dock's whole history up to it.
  claim every before: History {
    if succeeds and (old @stored).stand_for(before) and old @stored.dock is some(dock) {
      after = after_batch(before, dock.rule, samples)
      @stored.stand_for(after) and every number in before.events.size + 1..=after.events.size {
        sums_up(@new_events.get(number), after.events[..number])
      }
    }
  }

  claim if succeeds and (old @stored).agree() { @stored.agree() }

  // The dock keeps its station and its rule, and a refused batch changes nothing.
  claim if old @stored.dock is some(dock) {
    @stored.dock is some(saved) and saved.station_id == dock.station_id and saved.rule == dock.rule
  }

  claim if fails { identical(self, old self) }

  // The dock's count goes up by the events that are saved.
  claim if succeeds and old @stored.dock is some(dock) {
    @stored.dock?.event_count == dock.event_count + @new_events.size
  }

  // The outcome has the times of the samples that aren't new, and the holes that the spec adds.
  claim every before: History {
    if succeeds and old @stored.dock is some(dock) and remembers(dock.contact, dock.rule, before) {
      result.not_new == not_new_times(before, dock.rule, samples)
        and after_batch(before, dock.rule, samples).holes == before.holes + result.holes
    }
  }

  // A batch with no new sample saves nothing here.
  claim if succeeds
      and old @stored.dock is some(dock)
      and are_covered(samples, dock.contact.last_sample_at) {
    @stored == old @stored
      and @new_events.is_empty()
      and result.holes.is_empty()
      and result.openings.is_empty()
  }

  edit dock = @stored.dock else fail error.not_found()
  if dock.station_id != station_id { fail error.not_found() }

  outcome = dock.contact.read_batch(dock.rule, samples)
  events = outcome.events

  // The new events are in order after the old ones, which is all that their totals depend on.
  prove every before: History {
    if (old @stored).stand_for(before) {
      after = after_batch(before, dock.rule, samples)
      after.events == before.events + events
        and is_consistent(after)
        and holes_are_past(after)
        and follow_on(before.events, events)
    }
  } by {
    dock_time_spec.batch_keeps_consistent(before, dock.rule, samples)
    holes_spec.batch_keeps_holes_past(before, dock.rule, samples)
    if dock.contact.last_sample_at is some(end) {
      dock_time_spec.follow_on_if_up_to(before.events, events, end)
    }
  }

  @new_events = dock.number(edit @stored.latest, events)
  outcome
}
