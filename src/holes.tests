import server/db { Schema }
import server/scenarios { kill, start }
import server/test_db
import ./database
import ./main {
  at_seconds, delays, docked_seconds, each_second, events_of, issue_key, middle, operator,
  outcomes_of, rule_in_seconds, send, set_up, stagger, try_add_dock, upload, week, with_server,
}

with scenarios

// After this, no sample from the first hour is taken.
fn a_week_later() -> List<(Int, Int)> { at_seconds([week + 3600], middle) }

test "a batch that's too late is reported lost and changes nothing, and a resent one isn't lost" {
  with_server(() => {
    (olga, station) = set_up(rule_in_seconds)
    expect send(station, each_second(0, 59)) == (60, 0, 0, 0, 1)
    expect send(station, each_second(120, 179) + a_week_later()) == (61, 0, 0, 0, 3)
    expect send(station, each_second(60, 119)) == (0, 0, 60, 60, 0)
    expect send(station, each_second(0, 59)) == (0, 0, 60, 0, 0)
    expect send(station, at_seconds([59, 60, 119, 120, 121, week + 3601])) == (1, 0, 5, 2, 0)
    expect events_of(olga) == "attach 2, unknown 59, attach 122, unknown 179"
    expect docked_seconds(olga) == "114"
  })
}

test "a gap that gave no event counts, and stays as it was judged whatever the rule becomes" {
  with_server(() => {
    (olga, station) = set_up(rule_in_seconds)
    expect send(station, at_seconds([10, 30, 35], middle) + a_week_later()) == (4, 0, 0, 0, 0)
    late = at_seconds([9, 10, 20, 30, 32], middle)
    expect send(station, late) == (0, 0, 5, 2, 0)

    for max_gap_ms in ["60000", "1000"] {
      expect olga.put("/docks/1/rule", rule_in_seconds.replace("5000", max_gap_ms)).status() == 200
      expect send(station, late) == (0, 0, 5, 2, 0)
    }

    kill()
    start([])
    expect send(station, late) == (0, 0, 5, 2, 0)
  })
}

test "a lost sample counts each time that it's given, and only in its own dock's holes" {
  with_server(() => {
    (olga, station) = set_up(rule_in_seconds)
    _ = try_add_dock(olga, 1, "B", rule_in_seconds)
    expect send(station, at_seconds([5, 20, week + 20, 10, 10, 4, 4], middle)) == (3, 0, 4, 4, 0)
    expect send(station, at_seconds([0, 5, 10, 15, 20, 4, 10], middle), dock_id: 2)
      == (5, 0, 2, 0, 0)
  })
}

test "a batch that races a later one is taken, either as new or as late" {
  with_server(() => {
    (olga, station) = set_up(rule_in_seconds)
    outcomes = outcomes_of(olga, rule_in_seconds, delays(-45ms, 50ms, 5ms), (delay, id) => {
      _ = send(station, at_seconds([0], middle), id)
      (earlier, later) = stagger(
        delay,
        () => send(station, each_second(1, 9, middle), id),
        () => send(station, at_seconds([10], middle), id),
      )

      expect later == (1, 0, 0, 0, 0)
      earlier
    })

    expect outcomes == [(9, 0, 0, 0, 0), (9, 9, 0, 0, 0)]
  })
}

test "a dock from before holes were saved never calls its old samples lost" {
  steps = database.Migrations.steps[..13]
  inserts: [Sql] = [
    "insert into station (name) values ('Bay 1')",
    """
      insert into dock (station_id, name, high_mv, low_mv, hold_ms, max_gap_ms, last_sample_at)
      values (1, 'A', 3000, 1000, 2000, 5000, '2026-12-01T00:00:10Z'), (1, 'B', 3000, 1000, 2000, 5000, null)
      """,
  ]

  settings: [Str] = ["ADMIN_NAME=olga", "ADMIN_PASSWORD=the first password"]
  test_db.run(main.main, steps, settings: settings, inserts: inserts, () => {
    station = issue_key(operator(), 1)
    expect send(station, each_second(0, 10, middle)) == (0, 0, 11, 0, 0)

    // A gap that begins at its newest sample counts, and so does a first sample that's still to
    // come.
    expect send(station, at_seconds([20], middle)) == (1, 0, 0, 0, 0)
    expect send(station, each_second(0, 20, middle)) == (9, 9, 12, 0, 0)
    expect send(station, at_seconds([10, 9], middle), dock_id: 2) == (2, 1, 0, 0, 0)
  })
}

test "a hole from before late samples were taken stays unfilled, and a later one is filled" {
  steps = database.Migrations.steps[..15]
  inserts: [Sql] = [
    "insert into station (name) values ('Bay 1')",
    """
      insert into dock (
        station_id, name, high_mv, low_mv, hold_ms, max_gap_ms, last_sample_at, high_since, event_count)
      values (1, 'A', 3000, 1000, 2000, 5000, '2026-12-01T00:00:21Z', '2026-12-01T00:00:20Z', 2);
      insert into hole values
        (1, null, '2026-12-01T00:00:00Z'), (1, '2026-12-01T00:00:09Z', '2026-12-01T00:00:20Z');
      insert into event values
        (1, 1, default, 'attach', '2026-12-01T00:00:02Z', '0', '0'),
        (1, 2, default, 'unknown', '2026-12-01T00:00:09Z', '7 s', '0');
      insert into latest_event values (1, 'unknown', '2026-12-01T00:00:09Z', '7 s', '0')
      """,
  ]

  settings: [Str] = ["ADMIN_NAME=olga", "ADMIN_PASSWORD=the first password"]
  test_db.run(main.main, steps, settings: settings, inserts: inserts, () => {
    olga = operator()
    station = issue_key(olga, 1)
    expect events_of(olga) == "attach 2, unknown 9" and docked_seconds(olga) == "7"
    expect send(station, each_second(30, 39)) == (10, 0, 0, 0, 1)

    // The hold that was under way at the upgrade runs on.
    expect send(station, each_second(-5, 39)) == (8, 8, 37, 15, 0)
    expect events_of(olga) == "attach 2, unknown 9, attach 22" and docked_seconds(olga) == "24"
  })
}

fn saved_openings() -> List<Text> {
  test_db.rows("select array_to_string(voltages, ' ') from opening order by first_at")
    .map(row => row[0] else "null")
}

test "an opening is saved a batch at a time, and a new rule ends it" {
  with_server(() => {
    (olga, station) = set_up(rule_in_seconds.replace("2000", "60000"))
    _ = upload(station, each_second(0, 2, 4000))
    _ = upload(station, each_second(2, 3, 4001))
    _ = olga.put("/docks/1/rule", rule_in_seconds)
    _ = upload(station, each_second(4, 9, 4002))
    expect saved_openings() == ["4000 4000", "4001"]
  })
}
