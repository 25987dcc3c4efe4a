import server/scenarios { Reply, TestClient, kill, start }
import ./main {
  add_station, docked_seconds, each_second, events_in, events_of, high, issue_key, operator,
  rule_in_seconds, send, set_offset, set_up, sheet_rows, try_add_dock, upload, with_server,
}

with scenarios

fn upload_stamp(station: TestClient, stamp: Str, dock_id: Int = 1) -> Reply {
  station.post("/docks/{dock_id}/samples", "\{\"samples\":[\{\"at\":\"{stamp}\",\"mv\":5000}]}")
}

// Adds "Bay 2" with one dock, and returns the station's client.
fn second_station(olga: TestClient) -> TestClient {
  expect try_add_dock(olga, add_station(olga, "Bay 2"), "A", rule_in_seconds).int_at("id") == 2
  issue_key(olga, 2)
}

// All that a dashboard can see of the first dock.
fn all_shown(viewer: TestClient) -> List<Text> {
  paths: [Str] = ["/docks/1", "/docks/1/events", "/dock-time/2026-11", "/dock-time/2026-12"]
  paths.map(path => viewer.get(path).body)
}

const minute_ms = 60_000
const scene_start_ms = 9 * 60 * minute_ms

test "an offset applies to a dock that's added later, and to no other station's" {
  with_server(() => {
    olga = operator()
    set_offset(olga, 600_000, add_station(olga, "Bay 1"))
    kill()
    start([])

    _ = try_add_dock(olga, 1, "A", rule_in_seconds)
    expect send(issue_key(olga, 1), each_second(0, 9)) == (10, 0, 0, 0, 1)
    expect events_of(olga) == "attach 602" and docked_seconds(olga) == "7"
    expect olga.get("/docks/1").text_at("last_sample_at") == "2026-12-01T00:10:09.000Z"

    expect send(second_station(olga), each_second(0, 9), dock_id: 2) == (10, 0, 0, 0, 1)
    expect events_in(olga.get("/docks/2/events")) == "attach 2"
  })
}

test "the corrected time decides whether a sample is in the future, and whether a dock is silent" {
  with_server(() => {
    (olga, fast) = set_up(rule_in_seconds)
    an_hour_ahead = [(scene_start_ms + 60 * minute_ms, high)]
    expect upload(fast, an_hour_ahead).text_at("code") == "bad_clock"
    set_offset(olga, -60 * minute_ms)
    expect send(fast, an_hour_ahead) == (1, 0, 0, 0, 0)
    expect olga.get("/docks/1").json_at("is_silent") == "false"

    slow = second_station(olga)
    set_offset(olga, 10 * minute_ms, station_id: 2)
    refused = upload(slow, [(scene_start_ms, high)], dock_id: 2)
    expect refused.status() == 400 and refused.text_at("code") == "bad_clock"
    expect send(slow, [(scene_start_ms - 10 * minute_ms, high)], dock_id: 2) == (1, 0, 0, 0, 0)
    expect olga.get("/docks/2").json_at("is_silent") == "false"
  })
}

test "the corrected time decides a sample's month, and whether it's before 1970" {
  with_server(() => {
    (olga, station) = set_up(rule_in_seconds)
    set_offset(olga, -10_000)
    expect send(station, each_second(0, 19)) == (20, 0, 0, 0, 1)
    expect events_of(olga) == "attach -8" and docked_seconds(olga) == "9"
    expect sheet_rows(olga, "2026-11")[0].starts_with("1 | Bay 1 | A | 8 | 0 | ")

    _ = try_add_dock(olga, 1, "B", rule_in_seconds)
    for stamp in ["1970-01-01T00:00:09Z", "0000-01-01T00:00:00Z", "9999-12-31T23:59:59Z"] {
      refused = upload_stamp(station, stamp, dock_id: 2)
      expect refused.status() == 400 and refused.text_at("code") == "bad_clock"
    }

    set_offset(olga, 10_000)
    expect upload_stamp(station, "1969-12-31T23:59:50Z", dock_id: 2).int_at("accepted") == 1
    expect olga.get("/docks/2").text_at("last_sample_at") == "1970-01-01T00:00:00.000Z"
  })
}

test "raising the offset changes nothing that a dock has, and then leaves a gap" {
  with_server(() => {
    (olga, station) = set_up(rule_in_seconds)
    _ = send(station, each_second(0, 9))
    before = all_shown(olga)
    set_offset(olga, 60_000)
    expect all_shown(olga) == before

    expect send(station, each_second(10, 19)) == (10, 0, 0, 0, 2)
    expect events_of(olga) == "attach 2, unknown 9, attach 72" and docked_seconds(olga) == "14"
    expect olga.get("/docks/1").int_at("revision") == 0
  })
}

test "lowering the offset costs the samples that are then no newer" {
  with_server(() => {
    (olga, station) = set_up(rule_in_seconds)
    _ = send(station, each_second(0, 9))
    set_offset(olga, -3000)
    expect send(station, each_second(10, 19)) == (7, 0, 3, 0, 0)
    expect olga.get("/docks/1").text_at("last_sample_at") == "2026-12-01T00:00:16.000Z"
    expect docked_seconds(olga) == "14"
  })
}

test "a late batch is corrected by its era's offset, whatever has been set since" {
  with_server(() => {
    (olga, station) = set_up(rule_in_seconds)
    set_offset(olga, 30_000)
    _ = send(station, each_second(0, 59))
    _ = send(station, each_second(120, 179))
    set_offset(olga, each(30_000, 0, 600_000))
    expect send(station, each_second(60, 119)) == (60, 60, 0, 0, -2)
    expect events_of(olga) == "attach 32" and docked_seconds(olga) == "177"
    expect olga.get("/docks/1").int_at("revision") == 1
  })
}

test "a resent batch changes nothing, however the offset has changed since" {
  with_server(() => {
    (olga, station) = set_up(rule_in_seconds)
    offsets = [0, 60_000, 0, -3000, -86_400_000, 86_400_000, 3000]
    for n, offset_ms in offsets {
      set_offset(olga, offset_ms)
      before = all_shown(olga)
      for earlier in 0..n {
        expect send(station, each_second(10 * earlier, 10 * earlier + 9)) == (0, 0, 10, 0, 0)
      }

      expect all_shown(olga) == before
      _ = send(station, each_second(10 * n, 10 * n + 9))
    }
  })
}
