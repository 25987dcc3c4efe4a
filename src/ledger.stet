// Saves a dock's state, its events and its holes. They change only here, and always together.
import error
import server/db { Tx }
import server/db_group
import ./access { Operator, Uploader }
import ./corrections
import ./debounce { Outcome, Rule, Sample }
import ./dock_rows { Dock, DockRows, Numbered, Upload }
import ./holes
import ./late { ClosedPast }
import ./receipt { Receipt }
import ./refill { Filling }

// Reads the batch's new samples, and then fills holes with its late ones. That's the same as taking
// them in the order given, since a new sample changes nothing before the newest so far.
pub fn save_batch(
  edit tx: Tx,
  by: Uploader,
  dock_id: Int,
  samples: [Sample],
  closed: ClosedPast,
) -> Receipt {
  // The new samples are saved first, since a late one can fall in a hole that its own batch made.
  Saved { before, after, outcome } = save_new(edit tx, by, dock_id, samples)
  spans = holes.around(edit tx, by, dock_id, outcome.not_new)
  choice = late.choose(before.contact.last_sample_at, closed, spans, samples)

  var dock = after
  if not choice.late.is_empty() {
    fillings = holes.fillings_for(edit tx, by, dock_id, spans, choice.late)
    dock = save_late(edit tx, by, dock_id, after, before.event_count, fillings)
  }

  Receipt.of(samples, outcome, choice, dock.event_count - before.event_count)
}

// The dock before and after a batch's new samples, and what it made of them.
data Saved { before: Dock, after: Dock, outcome: Outcome }

// Takes the dock's lock for the rest of the transaction, and refuses another station's dock.
fn save_new(edit tx: Tx, by: Uploader, dock_id: Int, samples: [Sample]) -> Saved {
  // No event has this number yet, so the second group starts empty.
  batch = db_group.next_id(edit tx, "event (batch)")
  batch_key = db_group.key(["{dock_id}", "{batch}"])
  (saved, _) = db_group.update_several(
    edit tx,
    Upload {},
    (upload, groups) => {
      groups.add(key_of(dock_id), edit upload.stored, dock_tables, DockRows.agree)
      groups.add(batch_key, edit upload.new_events, event_table, _ => true)
    },
    upload => {
      // db_group only checks the rows after a change, and a new event makes any rows agree again.
      if not upload.stored.agree() {
        fail error.new(500, "a dock's rows disagree with its events")
      }

      before = error.found(upload.stored.dock)
      outcome = upload.apply(by.station_id, samples)
      after = upload.stored.dock else panic("an upload never removes its dock")
      Saved { before, after, outcome }
    },
  )

  holes.save(edit tx, by, dock_id, saved.outcome.holes, saved.outcome.openings)
  saved
}

// Each event has a number and running totals, so all from the first that changes are saved again.
// `old_count` is the dock's count of events from before the batch. Returns the corrected dock.
fn save_late(
  edit tx: Tx,
  by: Uploader,
  dock_id: Int,
  dock: Dock,
  old_count: Int,
  fillings: [Filling],
) -> Dock {
  start = fillings[0].hole.starts_at
  saved = corrections.entries_from(edit tx, by, dock_id, dock.event_count, start)

  var contact = dock.contact
  outcome = refill.refill(edit contact, fillings, saved.map(entry => entry.event))
  correction = corrections.between(dock.event_count, saved, outcome.events)
  (entries, rows) = db_group.update(
    edit tx,
    key_of(dock_id),
    DockRows {},
    dock_tables,
    DockRows.agree,
    stored => stored.correct(contact, correction, old_count),
  )

  holes.remove(edit tx, by, dock_id, fillings)
  holes.save(edit tx, by, dock_id, outcome.holes, outcome.openings)
  corrections.replace_events(edit tx, by, dock_id, dock.event_count, correction.spared, entries)

  after = rows.dock else panic("a correction never removes its dock")
  if after.revision != dock.revision {
    corrections.save_revision(edit tx, by, dock_id, after.revision, correction.spared)
  }

  after
}

pub fn save_rule(edit tx: Tx, _: Operator, dock_id: Int, rule: Rule) {
  _ = db_group.update(
    edit tx,
    key_of(dock_id),
    DockRows {},
    dock_tables,
    DockRows.agree,
    rows => rows.set_rule(rule),
  )
}

// ## The groups

fn key_of(dock_id: Int) -> db_group.Key { db_group.key(["{dock_id}"]) }

fn dock_tables(edit rows: DockRows, edit tables: db_group.Tables) {
  tables.row("dock (id)", edit rows.dock)
  tables.row("latest_event (dock_id)", edit rows.latest)
}

fn event_table(edit events: Numbered, edit tables: db_group.Tables) {
  tables.rows("event (dock_id, batch, number)", edit events)
  tables.lock_by(["dock_id"])
}
