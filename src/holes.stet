// The stretches of time that a dock has no samples from, and the openings that follow them. Only
// src/ledger calls these, while it holds the dock's lock.
import sql { Row }
import server/db { Tx }
import server/row
import ./access { Uploader }
import ./debounce { Contact, Hole, OpeningSample, Rule, State }

data HoleRow is Row {
  dock_id: Int,
  starts_at: Moment?,
  state: State,
  high_since: Moment?,
  low_since: Moment?,
  resumed_at: Moment?,
  ends_at: Moment,
  end_mv: Int,
  rule: Rule,
}

fn row_of(dock_id: Int, hole: Hole) -> HoleRow {
  Contact { state, last_sample_at, high_since, low_since, resumed_at } = hole.before
  HoleRow {
    dock_id,
    starts_at: last_sample_at,
    state,
    high_since,
    low_since,
    resumed_at,
    ends_at: hole.next.at,
    end_mv: hole.next.mv,
    rule: hole.rule,
  }
}

// One batch's part of an opening. A long hold has many samples, so they don't get a row each.
data OpeningRow is Row {
  dock_id: Int,
  hole_ends_at: Moment,
  first_at: Moment,
  times: List<Moment>,
  voltages: List<Int>,
}

pub fn save(edit tx: Tx, by: Uploader, dock_id: Int, holes: [Hole], openings: [OpeningSample]) {
  if not holes.is_empty() {
    _ = tx.insert_all(access.holes_for(by), holes.map(hole => row_of(dock_id, hole)))
  }

  if openings.is_empty() { return }
  rows = openings.chunks_by(kept => kept.hole_ends_at).map(part => OpeningRow {
    dock_id,
    hole_ends_at: part[0].hole_ends_at,
    first_at: part[0].sample.at,
    times: part.map(kept => kept.sample.at),
    voltages: part.map(kept => kept.sample.mv),
  })

  _ = tx.insert_all(access.openings_for(by), rows)
}

// Counts the times that lie in one of the dock's holes. Holes don't overlap, so only the first that
// ends after a time can hold it, and each time takes one lookup however many holes there are.
pub fn count_within(edit tx: Tx, by: Uploader, dock_id: Int, times: [Moment]) -> Int {
  if times.is_empty() { return 0 }
  row.required(tx.one<Int>("""
    select count(*) from unnest({times}::timestamptz[]) sample (at), lateral (
      select starts_at from {access.holes_for(by)}
      where hole.dock_id = {dock_id} and hole.ends_at > sample.at
      order by hole.ends_at limit 1) next_hole
    where next_hole.starts_at is null or next_hole.starts_at < sample.at
    """))
}
