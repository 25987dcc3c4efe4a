// The routes for docking stations.
import error
import json { Json }
import sql { Row }
import server/db { Tx }
import server/http { Created, Staff }
import server/verbs { Verbs }
import ./access

pub fn add_routes(edit router: http.Router<Text>) { router.change("POST /stations", add_station) }

pub type Name = Text where 1 <= it.char_count() <= 100

data NewStation is Json { name: Name }
data Station is Json, Row { id: Int, name: Text }

fn add_station(operator: Staff<Text>, edit tx: Tx, new: NewStation) -> Created<Station> {
  Created(
    tx.execute_one<Station>("""
      insert into {access.stations_for(operator)} (name) values ({new.name})
      on conflict (name) do nothing returning *
      """)
      else fail error.conflict("Another station has that name.", code: "name_taken")
  )
}
