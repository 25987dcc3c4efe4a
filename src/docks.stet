// The routes that set docks up and show them.
import error
import json { Json }
import sql { Row }
import server/db { Page, Tx }
import server/http { Created, SignedIn }
import server/verbs { Verbs }
import ./access { Operator }
import ./debounce { Rule, State }
import ./ledger
import ./stations { Name, Paging, Station }

pub fn add_routes(edit router: http.Router<Text>) {
  router.change("POST /stations/:station_id/docks", add_dock)
  router.change("PUT /docks/:id/rule", set_rule)
  router.read("GET /docks", list_docks)
  router.query("GET /docks/:id", show_dock)
}

// `state` is as of `last_sample_at`.
data DockView is Row {
  id: Int,
  station_id: Int,
  name: Text,
  rule: Rule,
  state: State,
  last_sample_at: Moment?,
  event_count: Int,
}

DockView is Json { writes_null = true }

data NewDock is Json { name: Name, rule: Rule }

fn add_dock(operator: Operator, edit tx: Tx, station_id: Int, new: NewDock) -> Created<DockView> {
  station = error.found(tx.find<Station>(access.stations_for(operator), station_id))
  rule = new.rule
  Created(
    tx.execute_one<DockView>("""
      insert into {access.docks_for(operator)} (station_id, name, high_mv, low_mv, hold_ms, max_gap_ms)
      values ({station.id}, {new.name}, {rule.high_mv}, {rule.low_mv}, {rule.hold_ms}, {rule.max_gap_ms})
      on conflict (station_id, name) do nothing returning *
      """)
      else fail error.conflict("The station has another dock with that name.", code: "name_taken")
  )
}

fn set_rule(operator: Operator, edit tx: Tx, id: Int, rule: Rule) -> DockView {
  ledger.save_rule(edit tx, operator, id, rule)
  show_dock(operator.caller, edit tx, id)
}

fn list_docks(viewer: SignedIn<Text>, paging: Paging) -> Page<DockView> {
  db.page<DockView>(access.visible_docks(viewer), "id", paging.page())
}

fn show_dock(viewer: SignedIn<Text>, edit tx: Tx, id: Int) -> DockView {
  error.found(tx.find<DockView>(access.visible_docks(viewer), id))
}
