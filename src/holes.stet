// The stretches of time that a dock has no samples from. A hole is saved as it was judged, and
// never changes. Only src/ledger calls these, while it holds the dock's lock.
import sql { Row }
import server/db { Tx }
import server/row
import ./access { Uploader }
import ./debounce { Hole }

data HoleRow is Row { dock_id: Int, hole: Hole }

pub fn save(edit tx: Tx, by: Uploader, dock_id: Int, holes: [Hole]) {
  if holes.is_empty() { return }
  _ = tx.insert_all(access.holes_for(by), holes.map(hole => HoleRow { dock_id, hole }))
}

// Counts the times that lie in one of the dock's holes. Holes don't overlap, so only the first that
// ends after a time can hold it, and each time takes one lookup however many holes there are.
pub fn count_within(edit tx: Tx, by: Uploader, dock_id: Int, times: [Moment]) -> Int {
  if times.is_empty() { return 0 }
  row.required(tx.one<Int>("""
    select count(*) from unnest({times}::timestamptz[]) sample (at), lateral (
      select starts_at from {access.holes_for(by)}
      where hole.dock_id = {dock_id} and hole.ends_at > sample.at
      order by hole.ends_at limit 1) next_hole
    where next_hole.starts_at is null or next_hole.starts_at < sample.at
    """))
}
