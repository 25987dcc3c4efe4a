// All of the program's advisory locks. Each lasts until its transaction ends. Copies of an older
// build may be taking them too, so don't change a key.
import server/db { Tx }
import ./access { Operator, Uploader }

// ## A station's lock
// Uploads share it, and a change of offset takes it alone. So an upload is wholly before the change
// or wholly after it. With a lock on the station's row, a stream of uploads could keep the change
// waiting for ever.

// A station's key is this number and its id. Postgres keeps keys of two numbers apart from those of
// one, which the other locks have.
const station_locks = 1

pub fn share_station(edit tx: Tx, by: Uploader) {
  tx.execute("select pg_advisory_xact_lock_shared({station_locks}::int, {by.station_id}::int)")
}

pub fn take_station(edit tx: Tx, _: Operator, station_id: Int) {
  tx.execute("select pg_advisory_xact_lock({station_locks}::int, {station_id}::int)")
}

// ## Locks for what has no row to lock

type DockId = Int where it >= 1
type Lock = first_era(DockId) | dashboard_key

fn Lock.key(self) -> Int {
  match self {
    :first_era(dock_id) => -dock_id
    :dashboard_key => 486_401
  }
}

// No two locks have the same key.
claim every a: Lock {
  every b: Lock { a == b or a.key() != b.key() }
}

// This does nothing unless the dock is one of the station's own.
pub fn take_first_era(edit tx: Tx, by: Uploader, dock_id: Int) {
  key = Lock.first_era(DockId.of(dock_id) else return).key()
  tx.execute("select pg_advisory_xact_lock({key}) from {access.own_docks(by)} where id = {dock_id}")
}

pub fn take_dashboard_key(edit tx: Tx, _: Operator) {
  tx.execute("select pg_advisory_xact_lock({Lock.dashboard_key.key()})")
}
