// Corrects the times that a station sends, which are its samples' *stamps*. A stamp keeps the
// offset that it first got, or a batch that's resent after a change of offset would count again.
import sql { Row }
import server/db { Tx }
import server/row
import ./access { Operator, Uploader }
import ./clocks_spec { end_by, fixed_offset, keeps_offsets, offset_of }
import ./debounce { Sample }
import ./debounce_spec { are_covered }
import ./locks
import ./stations { OffsetMs }

// The stamps that have one offset. They run from just after the era before, or from the beginning
// of time, up to `last_stamp`.
pub data Era is Row { offset_ms: OffsetMs, last_stamp: Moment }

pub data DockClock {
  offset_ms: OffsetMs,    // The station's current one.
  closed_until: Moment?,  // The dock's newest sample when that last changed.
  eras: List<Era>,        // Oldest first. Only the last can grow.
}

// Only a stamp that's later than all that the dock has been sent gets the current offset.
fn DockClock.offset_for(edit self, stamp: Moment) -> OffsetMs {
  claim result == offset_of(old self, stamp) and fixed_offset(@eras, stamp) == result
  claim keeps_offsets(old @eras, @eras)
  claim every other: Moment {
    offset_of(self, other) == offset_of(old self, other)
      and (fixed_offset(@eras, other) is none)
        == (fixed_offset(old @eras, other) is none and other > stamp)
  }

  claim if fixed_offset(old @eras, stamp) is not none { self == old self }

  if @eras.first_where(era => stamp <= era.last_stamp) is some(era) { return era.offset_ms }

  if @eras.last()?.offset_ms == @offset_ms {
    @eras[@eras.size - 1].last_stamp = stamp
  } else {
    @eras.push(Era { offset_ms: @offset_ms, last_stamp: stamp })
  }

  @offset_ms
}

pub fn DockClock.correct(edit self, samples: [Sample]) -> List<Sample> {
  // A sample's time depends on its stamp alone, and not on the rest of its batch.
  claim result.size == samples.size and every i, sample in samples {
    result[i].mv == sample.mv
      and result[i].at == sample.at + Duration.from_ms(offset_of(old self, sample.at))
  }

  claim every stamp: Moment { offset_of(self, stamp) == offset_of(old self, stamp) }

  // From now on every stamp up to the batch's latest has that offset, and no later one is fixed.
  claim every stamp: Moment {
    (fixed_offset(@eras, stamp) is none)
      == (fixed_offset(old @eras, stamp) is none and every sample in samples { stamp > sample.at })
  }

  claim keeps_offsets(old @eras, @eras)
  claim if every sample in samples { fixed_offset(old @eras, sample.at) is not none } {
    self == old self
  }

  // The dock's newest sample covers each batch that it has read, and so covers its eras too.
  claim every newest: Moment {
    if end_by(old @eras, newest) and are_covered(result, newest) { end_by(@eras, newest) }
  }

  // A station whose offset has always been 0 keeps its own times.
  claim if old @offset_ms == 0 and (old @eras).all(era => era.offset_ms == 0) {
    result == samples and @eras.all(era => era.offset_ms == 0)
  }

  var corrected = List<Sample>()
  for sample in samples {
    offset = Duration.from_ms(@offset_for(sample.at))
    corrected.push(Sample { ..sample, at: sample.at + offset })
  }

  corrected
}

// Stamps can't show when a clock was set, so once its offset changes, a station's docks take no
// sample at or before their newest.
pub fn lock_and_close_past(edit tx: Tx, by: Operator, station_id: Int) {
  locks.take_station(edit tx, by, station_id)
  docks = access.docks_for(by)
  tx.execute("""
    update {access.eras_to_close(by)}
    set closed_until = (select dock.last_sample_at from {docks} where dock.id = latest_era.dock_id)
    where dock_id in (select dock.id from {docks} where dock.station_id = {station_id})
    """)
}

// Loads the eras that the samples may lie in, and the latest. Another station's dock has none.
// Uploads for one dock take turns from here on, so each sees the eras that the last one left.
pub fn lock_and_load(edit tx: Tx, by: Uploader, dock_id: Int, samples: [Sample]) -> DockClock {
  locks.share_station(edit tx, by)
  found = lock_latest(edit tx, by, dock_id) else wait_for_first(edit tx, by, dock_id)
  Current { station_offset_ms, closed_until, latest } = found else {
    offset_ms = row.required(tx.one<OffsetMs>("select offset_ms from {access.own_station(by)}"))
    return DockClock { offset_ms, closed_until: none, eras: [] }
  }

  stamps = samples.map(sample => sample.at)
  if stamps.all(stamp => stamp > latest.last_stamp) {
    return DockClock { offset_ms: station_offset_ms, closed_until, eras: [latest] }
  }

  past_eras = access.past_eras_for(by)
  past = tx.all<Era>("""
    select * from {past_eras}
    where dock_id = {dock_id} and last_stamp >= {stamps.min()} and last_stamp <= coalesce((
      select min(later.last_stamp) from {past_eras} later
      where later.dock_id = {dock_id} and later.last_stamp >= {stamps.max()}), {latest.last_stamp})
    order by last_stamp
    """)

  DockClock { offset_ms: station_offset_ms, closed_until, eras: past + [latest] }
}

data Current is Row { station_offset_ms: OffsetMs, closed_until: Moment?, latest: Era }

// Every upload pays for this. The update changes nothing, but locks the row and reads it in one
// round trip, where `select … for update` takes two.
fn lock_latest(edit tx: Tx, by: Uploader, dock_id: Int) -> Current? {
  tx.execute_one<Current>("""
    update {access.latest_eras_for(by)} set offset_ms = offset_ms
    where dock_id = (select dock.id from {access.own_docks(by)} where dock.id = {dock_id})
    returning (select station.offset_ms from {access.own_station(by)}) as station_offset_ms, *
    """)
}

// A dock with no era has no row to lock, and another upload may be adding it.
fn wait_for_first(edit tx: Tx, by: Uploader, dock_id: Int) -> Current? {
  locks.take_first_era(edit tx, by, dock_id)
  lock_latest(edit tx, by, dock_id)
}

data EraRow is Row { dock_id: Int, era: Era }

pub fn save(edit tx: Tx, by: Uploader, dock_id: Int, loaded: DockClock, clock: DockClock) {
  latest = clock.eras.last() else return
  if loaded.eras.last() is some(era) {
    if era == latest { return }
    if era.offset_ms != latest.offset_ms {
      tx.insert(access.past_eras_for(by), EraRow { dock_id, era })
    }
  }

  tx.execute("""
    insert into {access.latest_eras_for(by)} (dock_id, offset_ms, last_stamp)
    values ({dock_id}, {latest.offset_ms}, {latest.last_stamp})
    on conflict (dock_id) do update
      set offset_ms = excluded.offset_ms, last_stamp = excluded.last_stamp
    """)
}
