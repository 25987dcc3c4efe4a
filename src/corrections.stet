// What late samples change in a dock's saved events. Only src/ledger calls these, while it holds
// the dock's lock.
import sql { Row }
import server/db { Tx }
import ./access { Uploader }
import ./corrections_spec { are_last_entries, spares }
import ./debounce { Event }
import ./dock_time { Entry }
import ./dock_time_spec { sums_up }

// A dock's first `spared` events stay, and `added` takes the place of the rest.
pub data Correction { spared: Int, last_spared: Entry?, added: List<Event> }

// `saved` has the last of the dock's entries, and `events` is what their events should be. Both
// begin with an event that stays, unless they're all that the dock has.
pub fn between(event_count: Int, saved: [Entry], events: [Event]) -> Correction {
  claim every before: [Event] {
    if before.size == event_count and are_last_entries(saved, before) {
      after = before[..event_count - saved.size] + events
      spares(before, after, result.spared)
        and after == before[..result.spared] + result.added
        and sums_up(result.last_spared, before[..result.spared])
    }
  }

  var same = 0
  while same < saved.size and events.get(same) == saved[same].event { same += 1 }

  spared = event_count - saved.size + same
  if same == 0 and spared != 0 { panic("the event before a hole was changed") }
  Correction { spared, last_spared: saved.get(same - 1), added: events[same..] }
}

// Returns the dock's entries from the last one before `time`, or else all of them.
pub fn entries_from(
  edit tx: Tx,
  by: Uploader,
  dock_id: Int,
  event_count: Int,
  time: Moment?,
) -> List<Entry> {
  events = access.events_for(by)
  tx.all<Entry>("""
    select kind, at, docked, empty from {events}
    where dock_id = {dock_id} and number <= {event_count} and number >= coalesce((
      select earlier.number from {events} earlier
      where earlier.dock_id = {dock_id} and earlier.at < {time}
      order by earlier.at desc, earlier.number desc limit 1), 1)
    order by number
    """)
}

data EventRow is Row { dock_id: Int, number: Int, entry: Entry }

// Saves `entries` by their numbers, in place of the events after the first `spared`. They can be
// far more than a batch adds, and saving them in the dock's group takes several times as long.
pub fn replace_events(
  edit tx: Tx,
  by: Uploader,
  dock_id: Int,
  event_count: Int,
  spared: Int,
  entries: Map<Int, Entry>,
) {
  events = access.events_for(by)
  tx.execute("""
    delete from {events}
    where dock_id = {dock_id} and number > {spared} and number <= {event_count}
    """)
  _ = tx.insert_all(events, entries.map((number, entry) => EventRow { dock_id, number, entry }))
}

// A dashboard only needs the least that was spared since its revision, so an earlier revision that
// spared no fewer is forgotten. A steady dock then has one row, however many gaps are filled.
pub fn save_revision(edit tx: Tx, by: Uploader, dock_id: Int, number: Int, spared: Int) {
  revisions = access.revisions_for(by)
  tx.execute("delete from {revisions} where dock_id = {dock_id} and spared >= {spared}")
  tx.execute(
    "insert into {revisions} (dock_id, number, spared) values ({dock_id}, {number}, {spared})"
  )
}
