// The routes that set docks up and show them.
import error
import json { Json }
import sql { Row }
import server/db { Page, Tx }
import server/http { Created, SignedIn }
import server/verbs { Verbs }
import ./access { Operator }
import ./debounce { Rule, State }
import ./ledger
import ./stations { Name, Paging, Station }

pub fn add_routes(edit router: http.Router<Text>) {
  router.change("POST /stations/:station_id/docks", add_dock)
  router.change("PUT /docks/:id/rule", set_rule)
  router.with(access.for_viewers, group => {
    group.read("GET /docks", list_docks)
    group.query("GET /docks/:id", show_dock)
  })
}

// `state` is as of `last_sample_at`.
data DockView {
  id: Int,
  station_id: Int,
  name: Text,
  rule: Rule,
  state: State,
  last_sample_at: Moment?,
  event_count: Int,
  revision: Int,
  is_silent: Bool = false,
}

DockView is Row { skip is_silent }
DockView is Json { writes_null = true }

// A sample takes a while to arrive, since it waits for the rest of its batch.
const upload_delay = 5m

// Silence isn't saved as a gap, because the station may still send the samples that it has kept.
fn DockView.note_silence(edit self, now: Moment) {
  @is_silent = @last_sample_at is not some(last) or @rule.is_gap(last, now - upload_delay)
}

data NewDock is Json { name: Name, rule: Rule }

fn add_dock(operator: Operator, edit tx: Tx, station_id: Int, new: NewDock) -> Created<DockView> {
  station = error.found(tx.find<Station>(access.stations_for(operator), station_id))
  rule = new.rule
  id = tx.execute_one<Int>("""
    insert into {access.docks_for(operator)}
      (station_id, name, high_mv, low_mv, hold_ms, max_gap_ms)
    values
      ({station.id}, {new.name}, {rule.high_mv}, {rule.low_mv}, {rule.hold_ms}, {rule.max_gap_ms})
    on conflict (station_id, name) do nothing returning id
    """)
    else fail error.conflict("The station has another dock with that name.", code: "name_taken")

  Created(show_dock(operator.caller, edit tx, id))
}

fn set_rule(operator: Operator, edit tx: Tx, id: Int, rule: Rule) -> DockView {
  ledger.save_rule(edit tx, operator, id, rule)
  show_dock(operator.caller, edit tx, id)
}

fn list_docks(viewer: SignedIn<Text>, paging: Paging) -> Page<DockView> {
  var page = db.page<DockView>(access.visible_docks(viewer), "id", paging.page())
  for edit dock in page.items { dock.note_silence(Clock.now()) }

  page
}

fn show_dock(viewer: SignedIn<Text>, edit tx: Tx, id: Int) -> DockView {
  var dock = error.found(tx.find<DockView>(access.visible_docks(viewer), id))
  dock.note_silence(Clock.now())
  dock
}
