// Which offset a stamp gets. src/closed_past.tests has what a change of offset closes.
import server/scenarios { TestClient, kill, start, wait }
import server/test_db
import ./main {
  add_station, all_shown, docked_seconds, each_second, events_in, events_of, high, issue_key, low,
  minute_ms, operator, rule_in_seconds, scene_start_ms, send, set_offset, set_up, sheet_rows,
  try_add_dock, upload, upload_stamp, with_server,
}

with scenarios

// Adds "Bay 2" with one dock, and returns the station's client.
fn second_station(olga: TestClient) -> TestClient {
  expect try_add_dock(olga, add_station(olga, "Bay 2"), "A", rule_in_seconds).int_at("id") == 2
  issue_key(olga, 2)
}

test "an offset applies to a dock that's added later, and to no other station's" {
  with_server(() => {
    olga = operator()
    set_offset(olga, 600_000, add_station(olga, "Bay 1"))
    kill()
    start([])

    _ = try_add_dock(olga, 1, "A", rule_in_seconds)
    expect send(issue_key(olga, 1), each_second(0, 9)) == (10, 0, 0, 0, 1)
    expect events_of(olga) == "attach 602" and docked_seconds(olga) == "7"
    expect olga.get("/docks/1").text_at("last_sample_at") == "2026-12-01T00:10:09.000Z"

    expect send(second_station(olga), each_second(0, 9), dock_id: 2) == (10, 0, 0, 0, 1)
    expect events_in(olga.get("/docks/2/events")) == "attach 2"
  })
}

test "the corrected time decides whether a sample is in the future, and whether a dock is silent" {
  with_server(() => {
    (olga, fast) = set_up(rule_in_seconds)
    an_hour_ahead = [(scene_start_ms + 60 * minute_ms, high)]
    expect upload(fast, an_hour_ahead).text_at("code") == "bad_clock"
    set_offset(olga, -60 * minute_ms)
    expect send(fast, an_hour_ahead) == (1, 0, 0, 0, 0)
    expect olga.get("/docks/1").json_at("is_silent") == "false"

    slow = second_station(olga)
    set_offset(olga, 10 * minute_ms, station_id: 2)
    refused = upload(slow, [(scene_start_ms, high)], dock_id: 2)
    expect refused.status() == 400 and refused.text_at("code") == "bad_clock"
    expect send(slow, [(scene_start_ms - 10 * minute_ms, high)], dock_id: 2) == (1, 0, 0, 0, 0)
    expect olga.get("/docks/2").json_at("is_silent") == "false"
  })
}

test "the corrected time decides a sample's month, and whether it's before 1970" {
  with_server(() => {
    (olga, station) = set_up(rule_in_seconds)
    set_offset(olga, -10_000)
    expect send(station, each_second(0, 19)) == (20, 0, 0, 0, 1)
    expect events_of(olga) == "attach -8" and docked_seconds(olga) == "9"
    expect sheet_rows(olga, "2026-11")[0].starts_with("1 | Bay 1 | A | 8 | 0 | ")

    _ = try_add_dock(olga, 1, "B", rule_in_seconds)
    for stamp in ["1970-01-01T00:00:09Z", "0000-01-01T00:00:00Z", "9999-12-31T23:59:59Z"] {
      refused = upload_stamp(station, stamp, dock_id: 2)
      expect refused.status() == 400 and refused.text_at("code") == "bad_clock"
    }

    set_offset(olga, 10_000)
    expect upload_stamp(station, "1969-12-31T23:59:50Z", dock_id: 2).int_at("accepted") == 1
    expect olga.get("/docks/2").text_at("last_sample_at") == "1970-01-01T00:00:00.000Z"
  })
}

test "raising the offset changes nothing that a dock has, and then leaves a gap" {
  with_server(() => {
    (olga, station) = set_up(rule_in_seconds)
    _ = send(station, each_second(0, 9))
    before = all_shown(olga)
    set_offset(olga, 60_000)
    expect all_shown(olga) == before

    expect send(station, each_second(10, 19)) == (10, 0, 0, 0, 2)
    expect events_of(olga) == "attach 2, unknown 9, attach 72" and docked_seconds(olga) == "14"
    expect olga.get("/docks/1").int_at("revision") == 0
  })
}

test "lowering the offset costs the samples that are then no newer" {
  with_server(() => {
    (olga, station) = set_up(rule_in_seconds)
    _ = send(station, each_second(0, 9))
    set_offset(olga, -3000)
    expect send(station, each_second(10, 19)) == (7, 0, 3, 0, 0)
    expect olga.get("/docks/1").text_at("last_sample_at") == "2026-12-01T00:00:16.000Z"
    expect docked_seconds(olga) == "14"
  })
}

test "a backlog between two offsets takes that of the stamps after it" {
  with_server(() => {
    (olga, station) = set_up(rule_in_seconds)
    for n in 0..3 {
      set_offset(olga, n * minute_ms)
      _ = send(station, each_second(20 * n, 20 * n + 9))
    }

    expect send(station, each_second(10, 19, low)) == (0, 0, 10, 10, 0)
    expect send(station, each_second(30, 39)) == (10, 10, 0, 0, 0)
    expect events_of(olga) == "attach 2, unknown 9, attach 82, unknown 89, attach 152"
    expect docked_seconds(olga) == "31" and olga.get("/docks/1").int_at("revision") == 1
  })
}

test "a resent batch changes nothing, however the offset has changed since" {
  with_server(() => {
    (olga, station) = set_up(rule_in_seconds)
    offsets = [0, 60_000, 0, -3000, -86_400_000, 86_400_000, 3000]
    lost = [0, 0, 10, 10, 10, 0]  // Three of the batches land in holes that are closed.
    for n, offset_ms in offsets {
      set_offset(olga, offset_ms)
      before = all_shown(olga)
      for earlier in 0..n {
        resent = send(station, each_second(10 * earlier, 10 * earlier + 9))
        expect resent == (0, 0, 10, lost[earlier], 0)
      }

      expect all_shown(olga) == before
      _ = send(station, each_second(10 * n, 10 * n + 9))
    }
  })
}

test "a batch that was wholly ignored is still ignored once the offset is raised" {
  with_server(() => {
    (olga, station) = set_up(rule_in_seconds)
    _ = send(station, each_second(0, 9))
    set_offset(olga, -10_000)
    expect send(station, each_second(10, 19)) == (0, 0, 10, 0, 0)
    set_offset(olga, 0)
    expect send(station, each_second(10, 19)) == (0, 0, 10, 0, 0)
  })
}

test "a resend isn't refused for being in the future, and only its new part gets the new offset" {
  with_server(() => {
    (olga, station) = set_up(rule_in_seconds)
    live = [(scene_start_ms, high)]
    _ = send(station, live)
    set_offset(olga, 10 * minute_ms)
    expect send(station, live) == (0, 0, 1, 0, 0)

    set_offset(olga, 2000)
    expect send(station, live + [(scene_start_ms + 1000, high)]) == (1, 0, 1, 0, 1)
    expect olga.get("/docks/1").text_at("last_sample_at") == "2027-03-01T09:00:03.000Z"
  })
}

test "once a fast clock is set right, the time that it repeats stays unknown" {
  with_server(() => {
    (olga, station) = set_up(rule_in_seconds)
    set_offset(olga, -60_000)
    _ = send(station, each_second(60, 69))
    set_offset(olga, 0)
    expect send(station, each_second(10, 59)) == (0, 0, 50, 50, 0)
    expect send(station, each_second(60, 79)) == (10, 0, 10, 0, 2)
    expect events_of(olga) == "attach 2, unknown 9, attach 72"
  })
}

test "another station's upload neither sees a dock's eras nor adds to them" {
  with_server(() => {
    (olga, station) = set_up(rule_in_seconds)
    other = second_station(olga)
    an_hour_ahead = [(scene_start_ms + 60 * minute_ms, high)]
    set_offset(olga, -60 * minute_ms)
    _ = send(station, an_hour_ahead)
    before = saved_eras()

    dock_id = each(1, 99, Int.min_value())
    expect upload(other, an_hour_ahead, dock_id).text_at("code") == "bad_clock"
    set_offset(olga, -90 * minute_ms, station_id: 2)
    expect upload(other, an_hour_ahead + each_second(0, 9), dock_id).status() == 404
    expect saved_eras() == before
  })
}

// Each era's offset, and the seconds of its last stamp.
fn saved_eras() -> List<Text> {
  rows = test_db.rows("""
    select offset_ms || ' ' || to_char(last_stamp, 'SS') from (
      select offset_ms, last_stamp from past_era
      union all select offset_ms, last_stamp from latest_era) era
    order by last_stamp
    """)

  rows.map(row => row[0] else "null")
}

test "a dock saves one era for each offset that it's sent samples under" {
  with_server(() => {
    (olga, station) = set_up(rule_in_seconds)
    for n in 0..6 {
      set_offset(olga, 5)
      expect send(station, []) == (0, 0, 0, 0, 0)
      set_offset(olga, n / 3 * 1000)
      _ = send(station, each_second(10 * n, 10 * n + 9))
    }

    expect saved_eras() == ["0 29", "1000 59"]
  })
}

test "whatever fails, a batch is saved with its era or not at all" {
  set_time_limit(5m)
  with_server(() => {
    (olga, station) = set_up(rule_in_seconds)
    _ = send(station, each_second(0, 9))
    set_offset(olga, 1000)
    first = simulate(() => upload(station, each_second(10, 19)))

    // A write runs on after its client is cut off.
    wait(1m)
    set_offset(olga, 2000)
    resent = (send(station, each_second(0, 19)), docked_seconds(olga))
    expect resent == ((0, 0, 20, 0, 0), "18")
      or (resent == ((10, 0, 10, 0, 0), "19") and first.end is not :status(200))
  })
}
