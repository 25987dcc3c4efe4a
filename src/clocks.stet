// Corrects the times that a station sends, which are its samples' *stamps*. A stamp keeps the
// offset that it first got, or a batch that's resent after a change of offset would count again.
import sql { Row }
import server/db { Tx }
import server/row
import ./access { Uploader }
import ./debounce { Sample }
import ./stations { OffsetMs }

// The range of stamps that a dock was sent under one offset. A dock's eras are numbered from 1.
pub data Era is Row { number: Int, offset_ms: OffsetMs, first_stamp: Moment, last_stamp: Moment }

fn Era.has(self, stamp: Moment) -> Bool { @first_stamp <= stamp <= @last_stamp }

// `offset_ms` is the station's current one. The eras are oldest first, and only the last can grow.
pub data DockClock { offset_ms: OffsetMs, eras: List<Era> }

// Eras overlap if the station's clock has gone back. The oldest that has a stamp then decides.
fn DockClock.offset_for(edit self, stamp: Moment) -> OffsetMs {
  if @eras.first_where(era => era.has(stamp)) is some(era) { return era.offset_ms }

  if @eras.last()?.offset_ms == @offset_ms {
    edit latest = @eras[@eras.size - 1]
    latest.first_stamp = min(latest.first_stamp, stamp)
    latest.last_stamp = max(latest.last_stamp, stamp)
  } else {
    number = (@eras.last()?.number else 0) + 1
    @eras.push(Era { number, offset_ms: @offset_ms, first_stamp: stamp, last_stamp: stamp })
  }

  @offset_ms
}

pub fn DockClock.correct(edit self, samples: [Sample]) -> List<Sample> {
  var corrected = List<Sample>()
  for sample in samples {
    offset = Duration.from_ms(@offset_for(sample.at))
    corrected.push(Sample { ..sample, at: sample.at + offset })
  }

  corrected
}

// Loads the eras that the samples may lie in, and the latest. Another station's dock has none.
// Uploads for one dock take turns from here on, so each sees the eras that the last one left.
pub fn load(edit tx: Tx, by: Uploader, dock_id: Int, samples: [Sample]) -> DockClock {
  // The key is negative so as not to be the dashboard's.
  dock = access.own_docks(by)
  tx.execute("select pg_advisory_xact_lock(-id) from {dock} where id = {dock_id}")

  stamps = samples.map(sample => sample.at)
  offset_ms = row.required(tx.one<OffsetMs>("select offset_ms from {access.own_station(by)}"))
  eras = tx.all<Era>("""
    select found.* from {dock}, lateral (
      (select * from {access.eras_for(by)}
        where era.dock_id = dock.id
          and era.last_stamp >= {stamps.min()} and era.first_stamp <= {stamps.max()})
      union
      (select * from {access.eras_for(by)} where era.dock_id = dock.id order by number desc limit 1)
      ) found
    where dock.id = {dock_id} order by found.number
    """)

  DockClock { offset_ms, eras }
}

pub fn save(edit tx: Tx, by: Uploader, dock_id: Int, loaded: DockClock, clock: DockClock) {
  era = clock.eras.last() else return
  if loaded.eras.last() == era { return }
  tx.execute("""
    insert into {access.eras_for(by)} (dock_id, number, offset_ms, first_stamp, last_stamp)
    values ({dock_id}, {era.number}, {era.offset_ms}, {era.first_stamp}, {era.last_stamp})
    on conflict (dock_id, number) do update
      set first_stamp = excluded.first_stamp, last_stamp = excluded.last_stamp
    """)
}
