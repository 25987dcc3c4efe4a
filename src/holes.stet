// The stretches of time that a dock has no samples from. A hole is saved as it was judged, and
// never changes. Only src/ledger calls these, while it holds the dock's lock.
import sql { Row }
import server/db { Tx }
import ./access { Uploader }
import ./debounce { Hole }

data HoleRow is Row { dock_id: Int, hole: Hole }

pub fn save(edit tx: Tx, by: Uploader, dock_id: Int, holes: [Hole]) {
  if holes.is_empty() { return }
  _ = tx.insert_all(access.holes_for(by), holes.map(hole => HoleRow { dock_id, hole }))
}
