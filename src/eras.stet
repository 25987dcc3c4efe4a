// Loads and saves each dock's eras, and how much of its past is closed.
import sql { Row }
import server/db { Tx }
import server/row
import ./access { Operator, Uploader }
import ./clocks { DockClock, Era, OffsetMs }
import ./debounce { Sample }
import ./late { ClosedPast }
import ./locks

// What an upload needs to know of a dock's offsets.
pub type DockEras {
  pub clock: DockClock,
  pub readonly closed: ClosedPast,
  saved_latest: Era?,  // The clock's last era, as the database has it.
}

// Loads the eras that the samples may lie in, and the latest. Another station's dock has none.
// Uploads for one dock take turns from here on, so each sees the eras that the last one left.
pub fn lock_and_load(edit tx: Tx, by: Uploader, dock_id: Int, samples: [Sample]) -> DockEras {
  locks.share_station(edit tx, by)
  found = lock_latest(edit tx, by, dock_id) else wait_for_first(edit tx, by, dock_id)
  Current { station_offset_ms, closed, latest } = found else {
    offset_ms = row.required(tx.one<OffsetMs>("select offset_ms from {access.own_station(by)}"))
    clock = DockClock { offset_ms, eras: [] }
    return DockEras { clock, closed: ClosedPast {}, saved_latest: none }
  }

  past = past_eras(edit tx, by, dock_id, latest, samples.map(sample => sample.at))
  clock = DockClock { offset_ms: station_offset_ms, eras: past + [latest] }
  DockEras { clock, closed, saved_latest: latest }
}

data Current is Row { station_offset_ms: OffsetMs, closed: ClosedPast, latest: Era }

// Every upload pays for this. The update changes nothing, but locks the row and reads it in one
// round trip, where `select … for update` takes two.
fn lock_latest(edit tx: Tx, by: Uploader, dock_id: Int) -> Current? {
  tx.execute_one<Current>("""
    update {access.latest_eras_for(by)} set offset_ms = offset_ms
    where dock_id = (select dock.id from {access.own_docks(by)} where dock.id = {dock_id})
    returning (select station.offset_ms from {access.own_station(by)}) as station_offset_ms, *
    """)
}

// A dock with no era has no row to lock, and another upload may be adding it.
fn wait_for_first(edit tx: Tx, by: Uploader, dock_id: Int) -> Current? {
  locks.take_first_era(edit tx, by, dock_id)
  lock_latest(edit tx, by, dock_id)
}

// Returns the eras before the latest that the stamps may lie in, oldest first.
fn past_eras(edit tx: Tx, by: Uploader, dock_id: Int, latest: Era, stamps: [Moment]) -> List<Era> {
  if stamps.all(stamp => stamp > latest.last_stamp) { return [] }
  past = access.past_eras_for(by)
  tx.all<Era>("""
    select * from {past}
    where dock_id = {dock_id} and last_stamp >= {stamps.min()} and last_stamp <= coalesce((
      select min(later.last_stamp) from {past} later
      where later.dock_id = {dock_id} and later.last_stamp >= {stamps.max()}), {latest.last_stamp})
    order by last_stamp
    """)
}

data EraRow is Row { dock_id: Int, era: Era }

// A batch can only make the latest era longer, or begin one more.
pub fn save(edit tx: Tx, by: Uploader, dock_id: Int, dock: DockEras) {
  latest = dock.clock.eras.last() else return
  if dock.saved_latest is some(era) {
    if era == latest { return }
    if era.offset_ms != latest.offset_ms {
      tx.insert(access.past_eras_for(by), EraRow { dock_id, era })
    }
  }

  tx.execute("""
    insert into {access.latest_eras_for(by)} (dock_id, offset_ms, last_stamp)
    values ({dock_id}, {latest.offset_ms}, {latest.last_stamp})
    on conflict (dock_id) do update
      set offset_ms = excluded.offset_ms, last_stamp = excluded.last_stamp
    """)
}

// Stamps can't show when a clock was set, so once its offset changes, a station's docks take no
// sample at or before their newest.
pub fn lock_and_close_past(edit tx: Tx, by: Operator, station_id: Int) {
  locks.take_station(edit tx, by, station_id)
  docks = access.docks_for(by)
  tx.execute("""
    update {access.eras_to_close(by)}
    set closed_until = (select dock.last_sample_at from {docks} where dock.id = latest_era.dock_id)
    where dock_id in (select dock.id from {docks} where dock.station_id = {station_id})
    """)
}
