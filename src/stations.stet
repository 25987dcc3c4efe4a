// The routes for docking stations.
import error
import json { Json }
import sql { Row }
import server/db { Page, Tx }
import server/http { Created, SignedIn }
import server/owned
import server/verbs { Verbs }
import ./access { Operator }
import ./clocks { OffsetMs }
import ./eras

pub fn add_routes(edit router: http.Router<Text>) {
  router.change("POST /stations", add_station)
  router.change("PUT /stations/:id/clock", set_clock)
  router.with(access.for_viewers, group => group.read("GET /stations", list_stations))
}

pub type Name = Text where 1 <= it.char_count() <= 100

// Reads a list's `after` and `limit` from the query string.
pub type Paging = owned.Wanted<500>

data NewStation is Json { name: Name }
pub data Station is Json, Row { id: Int, name: Text, offset_ms: OffsetMs }

fn add_station(operator: Operator, edit tx: Tx, new: NewStation) -> Created<Station> {
  Created(
    tx.execute_one<Station>("""
      insert into {access.stations_for(operator)} (name) values ({new.name})
      on conflict (name) do nothing returning *
      """)
      else fail error.conflict("Another station has that name.", code: "name_taken")
  )
}

data ClockSetting is Json { offset_ms: OffsetMs }

fn set_clock(operator: Operator, edit tx: Tx, id: Int, setting: ClockSetting) -> Station {
  stations = access.stations_for(operator)
  station = error.found(tx.find_for_update<Station>(stations, id))
  if setting.offset_ms == station.offset_ms { return station }

  eras.lock_and_close_past(edit tx, operator, id)
  tx.execute("update {stations} set offset_ms = {setting.offset_ms} where id = {id}")
  Station { ..station, offset_ms: setting.offset_ms }
}

fn list_stations(viewer: SignedIn<Text>, paging: Paging) -> Page<Station> {
  db.page<Station>(access.visible_stations(viewer), "id", paging.page())
}
