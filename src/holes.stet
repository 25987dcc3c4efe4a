// The stretches of time that a dock has no samples from, and the openings that follow them. Only
// src/ledger calls these, while it holds the dock's lock.
import sql { Row }
import server/db { Tx }
import ./access { Uploader }
import ./debounce { Hole, OpeningSample, Sample }
import ./late { Span }
import ./refill { Filling }

data HoleRow is Row { dock_id: Int, hole: Hole }

// One batch's part of an opening. A long hold has many samples, so they don't get a row each.
data OpeningRow is Row {
  dock_id: Int,
  hole_ends_at: Moment,
  first_at: Moment,
  times: List<Moment>,
  voltages: List<Int>,
}

pub fn save(edit tx: Tx, by: Uploader, dock_id: Int, holes: [Hole], openings: [OpeningSample]) {
  if not holes.is_empty() {
    _ = tx.insert_all(access.holes_for(by), holes.map(hole => HoleRow { dock_id, hole }))
  }

  if openings.is_empty() { return }
  rows = openings.chunks_by(kept => kept.hole_ends_at).map(part => OpeningRow {
    dock_id,
    hole_ends_at: part[0].hole_ends_at,
    first_at: part[0].sample.at,
    times: part.map(kept => kept.sample.at),
    voltages: part.map(kept => kept.sample.mv),
  })

  _ = tx.insert_all(access.openings_for(by), rows)
}

// Returns the first hole that ends after each of the times, oldest first. Holes don't overlap, so
// no other can hold that time. Each lookup starts from the first time after the hole that the last
// one found, so none steps over the same deleted rows, which stay for as long as a backup runs.
//
// `width_bucket(end, times)` counts the times up to `end`, by a binary search. Arrays begin at 1,
// so one more is the position of the first time after it. If there's none, that reads as null, no
// hole is found and the search ends.
pub fn around(edit tx: Tx, by: Uploader, dock_id: Int, times: [Moment]) -> List<Span> {
  if times.is_empty() { return [] }
  (holes, in_order) = (access.holes_for(by), times.sorted())
  tx.all<Span>("""
    with recursive found as (
      (select starts_at, ends_at, max_gap_ms from {holes}
        where hole.dock_id = {dock_id} and hole.ends_at > {in_order[0]}
        order by hole.ends_at limit 1)
      union all
      select next_hole.* from found, lateral (
        select starts_at, ends_at, max_gap_ms from {holes}
        where hole.dock_id = {dock_id} and hole.ends_at
          > ({in_order}::timestamptz[])[width_bucket(found.ends_at, {in_order}::timestamptz[]) + 1]
        order by hole.ends_at limit 1) next_hole)
    select * from found order by ends_at
    """)
}

// Returns each hole that one of the late samples lies in, and the hole after it, oldest first.
// `spans` are from `around`, and are looked up once each, for the same reason as there. Only an
// older build left these columns null, and its holes come before any that can be filled.
pub fn fillings_for(
  edit tx: Tx,
  by: Uploader,
  dock_id: Int,
  spans: [Span],
  late: [Sample],
) -> List<Filling> {
  late_by_hole = refill.group_by_hole(spans.map(span => span.ends_at), late)
  holes = tx.all<Hole>("""
    select distinct on (found.ends_at) found.*
    from unnest({late_by_hole.keys()}::timestamptz[]) filled (ends_at), lateral (
      select * from {access.holes_for(by)}
      where hole.dock_id = {dock_id} and hole.ends_at >= filled.ends_at
      order by hole.ends_at limit 2) found
    where state is not null and end_mv is not null and high_mv is not null and low_mv is not null
      and hold_ms is not null and max_gap_ms is not null
    order by found.ends_at
    """)

  ends = holes.map(hole => hole.ends_at)
  openings = tx.all<OpeningSample>("""
    select hole_ends_at, sample.at, sample.mv
    from {access.openings_for(by)}, unnest(times, voltages) sample (at, mv)
    where dock_id = {dock_id} and hole_ends_at >= {ends[0]} and hole_ends_at {is_among(ends)}
    order by sample.at
    """)

  refill.fillings_of(holes, late_by_hole, openings)
}

// Removes the holes and their openings.
pub fn remove(edit tx: Tx, by: Uploader, dock_id: Int, fillings: [Filling]) {
  ends = fillings.map(filling => filling.hole.ends_at)
  tx.execute("""
    delete from {access.holes_for(by)}
    where dock_id = {dock_id} and ends_at >= {ends[0]} and ends_at {is_among(ends)}
    """)
  tx.execute("""
    delete from {access.openings_for(by)}
    where dock_id = {dock_id} and hole_ends_at >= {ends[0]} and hole_ends_at {is_among(ends)}
    """)
}

type AfterColumn {}

// `is true` has Postgres hash the list. Otherwise a plan that it made while the table was small may
// go through the whole list for each row.
fn is_among(ends: [Moment]) -> sql.Fragment<AfterColumn> {
  "in (select unnest({ends}::timestamptz[])) is true"
}
