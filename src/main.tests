// Scenes run the real server beside an empty database, on a simulated network and clock. The other
// files' scenes start it with these helpers.
import csv
import json
import sql
import tasks
import time
import server/db { Schema }
import server/scenarios { Reply, TestClient, anonymous, as_user, set_peer, start }
import server/test_db
import ./debounce { Event, Sample }

// The database has run `steps` and then `inserts`, and the server runs any later steps as it
// starts.
pub fn with_database(steps: [db.Step], inserts: [Sql], autostart: Bool, scene: fn()) {
  settings: [Str] = ["ADMIN_NAME=olga", "ADMIN_PASSWORD=the first password"]
  test_db.run(main, steps, autostart: autostart, settings: settings, inserts: inserts, scene)
}

pub fn with_server(scene: fn()) { with_database(database.Migrations.steps, [], true, scene) }

pub fn try_login(password: Str) -> Reply {
  anonymous().post("/login", `{"name":"olga","password":"` + password + `"}`)
}

pub fn operator() -> TestClient { as_user("olga").with_login(try_login("the first password")) }

// Every operator starts with the same password.
pub fn try_login_as(name: Str) -> Reply {
  anonymous()
    .post("/login", json.object().put("name", name).put("password", "the first password").finish())
}

pub fn restart_with_admin(name: Str) {
  start(["ADMIN_NAME={name}", "ADMIN_PASSWORD=the first password"])
}

pub fn add_operator(name: Str) -> TestClient {
  restart_with_admin(name)
  as_user(name).with_login(try_login_as(name))
}

pub fn second_operator() -> TestClient { add_operator("pia") }

pub fn remove_operator(by: TestClient, name: Str, password: Str = "the first password") -> Reply {
  by.post("/operators/remove", json.object().put("name", name).put("password", password).finish())
}

pub fn add_station(by: TestClient, name: Str) -> Int {
  by.post("/stations", json.object().put("name", name).finish()).int_at("id")
}

pub fn set_offset(by: TestClient, offset_ms: Int, station_id: Int = 1) {
  reply = by.put("/stations/{station_id}/clock", json.object().put("offset_ms", offset_ms).finish())
  expect reply.status() == 200 and reply.int_at("offset_ms") == offset_ms
}

pub const usual_rule: Str = `{"high_mv":3000,"low_mv":1000,"hold_ms":200,"max_gap_ms":500}`

pub fn try_add_dock(by: TestClient, station_id: Int, name: Str, rule: Str = usual_rule) -> Reply {
  by.post("/stations/{station_id}/docks", "\{\"name\":{json.quote(name)},\"rule\":{rule}}")
}

pub const confirmation: Str = `{"password":"the first password"}`

// Returns a client with the key in this reply.
pub fn holder_of(issued: Reply, name: Str = "station") -> TestClient {
  as_user(name).with_header("authorization", "Bearer {issued.text_at("key")}")
}

pub fn issue_key(by: TestClient, station_id: Int) -> TestClient {
  holder_of(by.post("/stations/{station_id}/key", confirmation), "station{station_id}")
}

// An operator, and a station with one dock, whose id is 1.
pub fn set_up(rule: Str = usual_rule) -> (TestClient, TestClient) {
  olga = operator()
  station_id = add_station(olga, "Bay 1")
  expect try_add_dock(olga, station_id, "A", rule).int_at("id") == 1
  (olga, issue_key(olga, station_id))
}

// These voltages are above, between and below the thresholds of the tests' usual rules.
pub const high = 5000
pub const middle = 2000
pub const low = 0

// Readings count their milliseconds from here, which is nine hours before a scene begins.
pub fn start_of_march() -> Moment {
  time.parse("2027-03-01T00:00:00Z") else panic("that's a time")
}

pub const minute_ms = 60_000
pub const scene_start_ms = 9 * 60 * minute_ms

// Each reading is a time and a voltage.
pub fn upload(station: TestClient, readings: [(Int, Int)], dock_id: Int = 1) -> Reply {
  samples = readings.map(((ms, mv)) => Sample { at: start_of_march() + Duration.from_ms(ms), mv })
  station.post("/docks/{dock_id}/samples", json.object().put("samples", samples).finish())
}

// Uploads one sample, with its time written just as given.
pub fn upload_stamp(station: TestClient, stamp: Str, dock_id: Int = 1) -> Reply {
  station.post("/docks/{dock_id}/samples", "\{\"samples\":[\{\"at\":\"{stamp}\",\"mv\":5000}]}")
}

// A month's sheet without its header, as lines of cells that are joined by " | ".
pub fn sheet_rows(viewer: TestClient, month: Str) -> List<Text> {
  csv.rows(viewer.get("/dock-time/{month}").body, ',')[1..].map(cells => cells.join(" | "))
}

// Some tests count in seconds from the start of December, with a rule to match.
pub const rule_in_seconds: Str = `{"high_mv":3000,"low_mv":1000,"hold_ms":2000,"max_gap_ms":5000}`
pub const week = 7 * 86_400
const december_ms = -90 * 24 * 3_600_000

pub fn at_seconds(seconds: [Int], mv: Int = high) -> List<(Int, Int)> {
  seconds.map(second => (december_ms + second * 1000, mv))
}

pub fn each_second(first: Int, last: Int, mv: Int = high) -> List<(Int, Int)> {
  at_seconds(List.filled_by(last - first + 1, i => first + i), mv)
}

// Returns (accepted, late, ignored, lost, new_events).
pub fn receipt_in(reply: Reply) -> (Int, Int, Int, Int, Int) {
  expect reply.status() == 200
  (
    reply.int_at("accepted"),
    reply.int_at("late"),
    reply.int_at("ignored"),
    reply.int_at("lost"),
    reply.int_at("new_events"),
  )
}

pub fn send(
  station: TestClient,
  readings: [(Int, Int)],
  dock_id: Int = 1,
) -> (Int, Int, Int, Int, Int) {
  receipt_in(upload(station, readings, dock_id))
}

pub fn events_in(reply: Reply) -> Text {
  start_time = start_of_march() + Duration.from_ms(december_ms)
  events = json.decode<List<Event>>(reply.json_at("items"))
  events.map(event => "{event.kind.name} {(event.at - start_time).float_seconds()}").join(", ")
}

pub fn events_of(viewer: TestClient) -> Text { events_in(viewer.get("/docks/1/events")) }

pub fn docked_seconds(viewer: TestClient, dock_id: Int = 1) -> Text {
  rows = csv.rows(viewer.get("/dock-time/2026-12").body, ',')
  (rows.first_where(cells => cells[0] == "{dock_id}") else panic("every dock has a row"))[3]
}

// All that a dashboard can see of the first dock.
pub fn all_shown(viewer: TestClient) -> List<Text> {
  paths: [Str] = ["/docks/1", "/docks/1/events", "/dock-time/2026-11", "/dock-time/2026-12"]
  paths.map(path => viewer.get(path).body)
}

pub fn saved_kinds() -> Text {
  test_db.rows("select kind from event order by number").map(row => row[0] else "null").join(" ")
}

// ## Races

pub fn sorted_unique<T: Ordered + Equal + Copy + Owned>(values: [T]) -> List<T> {
  var in_order = values.sorted()
  in_order.dedup()
  in_order
}

// Runs both at once, with `first` starting `delay` after `second`, or before it if that's negative.
pub fn stagger<A, B>(delay: Duration, first: fn() -> A, second: concurrent fn() -> B) -> (A, B) {
  tasks.all(
    () => {
      _ = tasks.sleep(max(delay, 0s))
      first()
    },
    () => {
      _ = tasks.sleep(max(-delay, 0s))
      second()
    },
  )
}

// The delays from `least` to `most`, `step` apart.
pub fn delays(least: Duration, most: Duration, step: Duration) -> List<Duration> {
  List.filled_by((most - least).ms() / step.ms() + 1, i => least + step * i)
}

// Calls `race` with each delay and a new dock's id, and returns the different outcomes in order. A
// round trip to the database takes 10 ms, so the delay decides where two requests meet.
pub fn outcomes_of<T: Ordered + Equal + Copy + Owned>(
  by: TestClient,
  rule: Str,
  delays_to_try: [Duration],
  race: fn(Duration, Int) -> T,
) -> List<T> {
  set_peer("sql", :slow(10ms))
  sorted_unique(
    delays_to_try.map(delay => race(delay, try_add_dock(by, 1, "{delay}", rule).int_at("id")))
  )
}
