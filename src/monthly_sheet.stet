// The monthly sheet of dock time, with a row for each dock.
import csv
import sql { Row }
import time { YearMonth }
import server/db { Tx }
import server/http { Response, SignedIn }
import server/sheets
import server/verbs { Verbs }
import ./access
import ./dock_time { Entry, Totals }

pub fn add_routes(edit router: http.Router<Text>) {
  router.with(access.for_viewers, group => group.query("GET /dock-time/:month", download))
}

data Dock is Row { id: Int, station: Text, name: Text, last_sample_at: Moment? }

// `latest` has each dock's last event up to `time`.
data Cutoff { time: Moment, latest: Map<Int, Entry> }

data Found is Row { dock_id: Int, entry: Entry }

fn cutoff_at(viewer: SignedIn<Text>, edit tx: Tx, time: Moment) -> Cutoff {
  found = tx.all<Found>("""
    select latest.* from {access.visible_docks(viewer)}, lateral (
      select dock_id, kind, at, docked, empty from {access.visible_events(viewer)}
      where event.dock_id = dock.id and event.at <= {time}
      order by event.at desc, event.number desc limit 1) latest
    """)

  Cutoff { time, latest: Map.of(found, row => (row.dock_id, row.entry)) }
}

// Nothing is known after a dock's last sample, so a silent station earns no dock time.
fn Cutoff.totals_of(self, dock: Dock) -> Totals {
  last_sample_at = dock.last_sample_at else return Totals {}
  dock_time.totals_at(@latest.get(dock.id), min(@time, last_sample_at))
}

type Seconds = Decimal(6)

fn in_seconds(length: Duration) -> Text {
  "{Seconds.units(length.micros()).text().without_trailing_zeros()}"
}

fn download(viewer: SignedIn<Text>, edit tx: Tx, month: YearMonth) -> Response {
  start = cutoff_at(viewer, edit tx, month.first_day().start_of_day())
  end = cutoff_at(viewer, edit tx, month.last_day().start_of_day() + 24h)
  docks = tx.all<Dock>("""
    select dock.id, station.name as station, dock.name, dock.last_sample_at
    from {access.visible_docks(viewer)}
    join {access.visible_stations(viewer)} on station.id = dock.station_id
    order by station.name, dock.name
    """)

  var sheet = csv.Writer.for_people(',', [:general, :words, :words])
  sheet.write_row([
    "dock_id", "station", "dock", "docked_seconds", "empty_seconds", "unknown_seconds",
  ])
  for dock in docks {
    Totals { docked, empty } = end.totals_of(dock).minus(start.totals_of(dock))
    unknown = end.time - start.time - docked - empty
    sheet.write_row([
      "{dock.id}",
      dock.station,
      dock.name,
      in_seconds(docked),
      in_seconds(empty),
      in_seconds(unknown),
    ])
  }

  sheets.download("dock-time-{month}.csv", sheet)
}
