// Works out dock time from events. Each event is saved with the dock's running totals, like an
// odometer's reading, so a month's time takes two lookups however many events it has.
import sql { Row }
import ./debounce { Event, State }

// Time in the unknown state isn't counted.
pub data Totals is Row { docked: Duration = 0s, empty: Duration = 0s }

pub fn Totals.minus(self, earlier: Totals) -> Totals {
  Totals { docked: @docked - earlier.docked, empty: @empty - earlier.empty }
}

// An event, with the totals of all the time before it.
pub data Entry is Row { event: Event, totals: Totals }

// Returns the totals at `time`, given the dock's last event up to then.
pub fn totals_at(latest: Entry?, time: Moment) -> Totals {
  claim every events: [Event] {
    if sums_up(latest, events) and is_up_to(events, time) { are_exact(result, events, time) }
  }

  Entry { event, totals } = latest else return Totals {}
  match event.kind.state {
    :attached => Totals { ..totals, docked: totals.docked + (time - event.at) }
    :detached => Totals { ..totals, empty: totals.empty + (time - event.at) }
    :unknown => totals
  }
}

pub fn entry_after(latest: Entry?, event: Event) -> Entry {
  claim result.event == event
  claim every events: [Event] {
    if sums_up(latest, events) and is_up_to(events, event.at) { sums_up(result, events + [event]) }
  }

  Entry { event, totals: totals_at(latest, event.at) }
}

// ## What the totals mean

// The time that a dock with these events has spent in `state`, if it stays in the last until `end`.
pub spec fn micros_in(state: State, events: [Event], end: Moment) -> Int {
  // No time is counted twice, or from before the first event.
  claim if is_up_to(events, end) and events.first() is some(first) {
    0 <= result <= end.micros() - first.at.micros()
  }

  last = events.last() else return 0
  stay = if last.kind.state == state { end.micros() - last.at.micros() } else { 0 }
  micros_in(state, events[..events.size - 1], last.at) + stay
}

// The events are oldest first, and none is after `end`.
pub spec fn is_up_to(events: [Event], end: Moment) -> Bool {
  last = events.last() else return true
  last.at <= end and is_up_to(events[..events.size - 1], last.at)
}

pub spec fn are_exact(totals: Totals, events: [Event], end: Moment) -> Bool {
  totals.docked.micros() == micros_in(:attached, events, end)
    and totals.empty.micros() == micros_in(:detached, events, end)
}

// `latest` is the entry for the last of these events, which are all that the dock has had.
pub spec fn sums_up(latest: Entry?, events: [Event]) -> Bool {
  entry = latest else return events.size == 0
  events.last() == entry.event and are_exact(entry.totals, events, entry.event.at)
}
