// Works out dock time from events. Each event is saved with the dock's running totals, like an
// odometer's reading, so a month's time takes two lookups however many events it has.
import sql { Row }
import ./debounce { Event }
import ./dock_time_spec { are_exact, is_up_to, sums_up }

// Time in the unknown state isn't counted.
pub data Totals is Row { docked: Duration = 0s, empty: Duration = 0s }

pub fn Totals.minus(self, earlier: Totals) -> Totals {
  Totals { docked: @docked - earlier.docked, empty: @empty - earlier.empty }
}

// An event, with the totals of all the time before it.
pub data Entry is Row { event: Event, totals: Totals }

// Returns the totals at `time`, given the dock's last event up to then.
pub fn totals_at(latest: Entry?, time: Moment) -> Totals {
  claim every events: [Event] {
    if sums_up(latest, events) and is_up_to(events, time) { are_exact(result, events, time) }
  }

  Entry { event, totals } = latest else return Totals {}
  match event.kind.state {
    :attached => Totals { ..totals, docked: totals.docked + (time - event.at) }
    :detached => Totals { ..totals, empty: totals.empty + (time - event.at) }
    :unknown => totals
  }
}

pub fn entry_after(latest: Entry?, event: Event) -> Entry {
  claim result.event == event
  claim every events: [Event] {
    if sums_up(latest, events) and is_up_to(events, event.at) { sums_up(result, events + [event]) }
  }

  Entry { event, totals: totals_at(latest, event.at) }
}
