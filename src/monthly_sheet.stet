// The monthly sheet of dock time, with a row for each dock.
import csv
import sql { Row }
import time { YearMonth }
import server/db { Tx }
import server/http { Response, SignedIn }
import server/sheets
import server/verbs { Verbs }
import ./access
import ./debounce_spec { History }
import ./dock_time { Entry, Totals }
import ./dock_time_spec { Period, events_until, is_consistent, micros_known, micros_until, sums_up }

pub fn add_routes(edit router: http.Router<Text>) {
  router.with(access.for_viewers, group => group.query("GET /dock-time/:month", download))
}

data NamedDock is Row { id: Int, station: Text, name: Text, last_sample_at: Moment? }

// `latest` has each dock's last event up to `time`.
data Cutoff { time: Moment, latest: Map<Int, Entry> }

data Found is Row { dock_id: Int, entry: Entry }

fn cutoff_at(viewer: SignedIn<Text>, edit tx: Tx, time: Moment) -> Cutoff {
  found = tx.all<Found>("""
    select latest.* from {access.visible_docks(viewer)}, lateral (
      select dock_id, kind, at, docked, empty from {access.visible_events(viewer)}
      where event.dock_id = dock.id and event.at <= {time}
      order by event.at desc, event.number desc limit 1) latest
    """)

  Cutoff { time, latest: Map.of(found, row => (row.dock_id, row.entry)) }
}

// The sheet's statements found the rows that the ledger saved for a dock with this history. That
// needs them all to have seen the database at one moment.
spec fn Cutoff.is_from(self, dock: NamedDock, history: History) -> Bool {
  is_consistent(history)
    and dock.last_sample_at == history.last_sample_at
    and sums_up(@latest.get(dock.id), events_until(@time, history.events))
}

// Nothing is known after a dock's last sample, so a silent station earns no dock time.
fn Cutoff.totals_of(self, dock: NamedDock) -> Totals {
  claim if dock.last_sample_at is none { result == Totals {} }
  claim every history: History {
    if @is_from(dock, history) and history.last_sample_at is some(end) {
      result.docked.micros() == micros_until(@time, :attached, history.events, end)
        and result.empty.micros() == micros_until(@time, :detached, history.events, end)
    }
  } by {
    if history.last_sample_at is some(end) {
      dock_time_spec.cut_stays_in_order(@time, history.events, end)
    }
  }

  last_sample_at = dock.last_sample_at else return Totals {}
  dock_time.totals_at(@latest.get(dock.id), min(@time, last_sample_at))
}

data Share { docked: Duration, empty: Duration, unknown: Duration }

// Returns how the dock spent the time between two cutoffs.
fn share_of(dock: NamedDock, start: Cutoff, end: Cutoff) -> Share {
  claim every history: History {
    if start.is_from(dock, history) and end.is_from(dock, history) and start.time <= end.time {
      period = Period { from: start.time, to: end.time }
      (docked, empty, unknown) =
        (result.docked.micros(), result.empty.micros(), result.unknown.micros())
      docked == micros_known(period, :attached, history)
        and empty == micros_known(period, :detached, history)
        and docked + empty + unknown == end.time.micros() - start.time.micros()
        and docked >= 0
        and empty >= 0
        and unknown >= 0
    }
  } by {
    period = Period { from: start.time, to: end.time }

    // Each share is a difference of running totals, and the two together fit in the period.
    if history.last_sample_at is some(last) {
      dock_time_spec.share_is_a_difference(period, :attached, history.events, last)
      dock_time_spec.share_is_a_difference(period, :detached, history.events, last)
      dock_time_spec.shares_fit(period, history.events, last)
    }
  }

  Totals { docked, empty } = end.totals_of(dock).minus(start.totals_of(dock))
  Share { docked, empty, unknown: end.time - start.time - docked - empty }
}

type Seconds = Decimal(6)

fn in_seconds(length: Duration) -> Text {
  "{Seconds.units(length.micros()).text().without_trailing_zeros()}"
}

fn download(viewer: SignedIn<Text>, edit tx: Tx, month: YearMonth) -> Response {
  start = cutoff_at(viewer, edit tx, month.first_day().start_of_day())
  end = cutoff_at(viewer, edit tx, month.last_day().start_of_day() + 24h)
  docks = tx.all<NamedDock>("""
    select dock.id, station.name as station, dock.name, dock.last_sample_at
    from {access.visible_docks(viewer)}
    join {access.visible_stations(viewer)} on station.id = dock.station_id
    order by station.name, dock.name
    """)

  var sheet = csv.Writer.for_people(',', [:general, :words, :words])
  sheet.write_row([
    "dock_id", "station", "dock", "docked_seconds", "empty_seconds", "unknown_seconds",
  ])
  for dock in docks {
    Share { docked, empty, unknown } = share_of(dock, start, end)
    sheet.write_row([
      "{dock.id}",
      dock.station,
      dock.name,
      in_seconds(docked),
      in_seconds(empty),
      in_seconds(unknown),
    ])
  }

  sheets.download("dock-time-{month}.csv", sheet)
}
