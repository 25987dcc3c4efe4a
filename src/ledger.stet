// Saves a dock's state, its events and its holes. They change only here, and always together.
import error
import server/db { Tx }
import server/db_group
import ./access { Operator, Uploader }
import ./corrections
import ./debounce { Rule, Sample }
import ./dock_rows { Dock, DockRows, Numbered, Receipt, Upload }
import ./holes
import ./late
import ./refill { Filling }

fn dock_tables(edit rows: DockRows, edit tables: db_group.Tables) {
  tables.row("dock (id)", edit rows.dock)
  tables.row("latest_event (dock_id)", edit rows.latest)
}

fn event_table(edit events: Numbered, edit tables: db_group.Tables) {
  tables.rows("event (dock_id, batch, number)", edit events)
  tables.lock_by(["dock_id"])
}

// Reads the batch's new samples, and then fills holes with its late ones. That's the same as taking
// them in the order given, since a new sample changes nothing before the newest so far. Uploads for
// one dock take turns, under its group's lock.
pub fn save_batch(
  edit tx: Tx,
  by: Uploader,
  dock_id: Int,
  samples: [Sample],
  closed_until: Moment?,
) -> Receipt {
  // No event has this number yet, so the second group starts empty.
  batch = db_group.next_id(edit tx, "event (batch)")
  (dock_key, batch_key) = (db_group.key(["{dock_id}"]), db_group.key(["{dock_id}", "{batch}"]))
  ((before, (receipt, outcome)), saved) = db_group.update_several(
    edit tx,
    Upload {},
    (upload, groups) => {
      groups.add(dock_key, edit upload.stored, dock_tables, DockRows.agree)
      groups.add(batch_key, edit upload.new_events, event_table, _ => true)
    },
    upload => {
      // db_group only checks the rows after a change, and a new event makes any rows agree again.
      if not upload.stored.agree() {
        fail error.new(500, "a dock's rows disagree with its events")
      }

      (error.found(upload.stored.dock), upload.apply(by.station_id, samples))
    },
  )

  // The holes are saved first, since a sample can fall in one that its own batch made.
  holes.save(edit tx, by, dock_id, outcome.holes, outcome.openings)
  spans = holes.around(edit tx, by, dock_id, outcome.ignored)
  choice = late.choose(before.contact.last_sample_at, closed_until, spans, samples)
  if choice.late.is_empty() { return Receipt { ..receipt, lost: choice.lost } }

  dock = saved.stored.dock else panic("an upload never removes its dock")
  fillings = holes.fillings_for(edit tx, by, dock_id, spans, choice.late)
  event_count = save_late(edit tx, by, dock_id, dock, before.event_count, fillings)
  Receipt {
    accepted: receipt.accepted + choice.late.size,
    late: choice.late.size,
    ignored: receipt.ignored - choice.late.size,
    lost: choice.lost,
    new_events: event_count - before.event_count,
  }
}

// Each event has a number and running totals, so all from the first that changes are saved again.
// Returns the dock's new count of events.
fn save_late(
  edit tx: Tx,
  by: Uploader,
  dock_id: Int,
  dock: Dock,
  old_count: Int,
  fillings: [Filling],
) -> Int {
  start = fillings[0].hole.starts_at()
  saved = corrections.entries_from(edit tx, by, dock_id, dock.event_count, start)

  var contact = dock.contact
  outcome = refill.refill(edit contact, fillings, saved.map(entry => entry.event))
  correction = corrections.between(dock.event_count, saved, outcome.events)
  (entries, rows) = db_group.update(
    edit tx,
    db_group.key(["{dock_id}"]),
    DockRows {},
    dock_tables,
    DockRows.agree,
    stored => stored.correct(contact, correction, old_count),
  )

  holes.remove(edit tx, by, dock_id, fillings)
  holes.save(edit tx, by, dock_id, outcome.holes, outcome.openings)
  corrections.replace_events(edit tx, by, dock_id, dock.event_count, correction.spared, entries)

  after = rows.dock else panic("a correction never removes its dock")
  if after.revision != dock.revision {
    corrections.save_revision(edit tx, by, dock_id, after.revision, correction.spared)
  }

  after.event_count
}

pub fn save_rule(edit tx: Tx, _: Operator, dock_id: Int, rule: Rule) {
  key = db_group.key(["{dock_id}"])
  _ = db_group.update(
    edit tx,
    key,
    DockRows {},
    dock_tables,
    DockRows.agree,
    rows => rows.set_rule(rule),
  )
}
