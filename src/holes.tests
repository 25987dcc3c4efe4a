import tasks
import server/db { Schema }
import server/scenarios { TestClient, kill, set_peer, start }
import server/test_db
import ./database
import ./main {
  at_seconds, docked_seconds, each_second, events_of, issue_key, operator, rule_in_seconds, set_up,
  try_add_dock, upload, with_server,
}

with scenarios

const middle = 2000

// Returns the receipt as (accepted, ignored, lost, new_events).
fn send(station: TestClient, readings: [(Int, Int)], dock_id: Int = 1) -> (Int, Int, Int, Int) {
  reply = upload(station, readings, dock_id)
  expect reply.status() == 200
  (
    reply.int_at("accepted"),
    reply.int_at("ignored"),
    reply.int_at("lost"),
    reply.int_at("new_events"),
  )
}

test "a late batch is reported lost and changes nothing, and a resent one isn't lost" {
  with_server(() => {
    (olga, station) = set_up(rule_in_seconds)
    expect send(station, each_second(0, 59)) == (60, 0, 0, 1)
    expect send(station, each_second(120, 179)) == (60, 0, 0, 2)
    expect send(station, each_second(60, 119)) == (0, 60, 60, 0)
    expect send(station, each_second(0, 59)) == (0, 60, 0, 0)
    expect events_of(olga) == "attach 2, unknown 59, attach 122" and docked_seconds(olga) == "114"

    expect send(station, at_seconds([59, 60, 119, 120, 121, 180])) == (1, 5, 2, 0)
    expect docked_seconds(olga) == "115"
  })
}

test "a gap that gave no event counts, and stays as it was judged whatever the rule becomes" {
  with_server(() => {
    (olga, station) = set_up(rule_in_seconds)
    expect send(station, at_seconds([10, 30, 35], middle)) == (3, 0, 0, 0)
    late = at_seconds([9, 10, 20, 30, 32], middle)
    expect send(station, late) == (0, 5, 2, 0)

    for max_gap_ms in ["60000", "1000"] {
      expect olga.put("/docks/1/rule", rule_in_seconds.replace("5000", max_gap_ms)).status() == 200
      expect send(station, late) == (0, 5, 2, 0)
    }

    kill()
    start([])
    expect send(station, late) == (0, 5, 2, 0)
  })
}

test "a lost sample counts each time that it's given, and only in its own dock's holes" {
  with_server(() => {
    (olga, station) = set_up(rule_in_seconds)
    _ = try_add_dock(olga, 1, "B", rule_in_seconds)
    expect send(station, at_seconds([5, 20, 10, 10, 4, 4], middle)) == (2, 4, 4, 0)
    expect send(station, at_seconds([0, 5, 10, 15, 20, 4, 10], middle), dock_id: 2) == (5, 2, 0, 0)
  })
}

test "a batch that races a later one is either taken or reported lost" {
  with_server(() => {
    (olga, station) = set_up(rule_in_seconds)
    docks = List.filled_by(20, i => try_add_dock(olga, 1, "{i}", rule_in_seconds).int_at("id"))

    // Each dock's two requests are half a round trip to the database further apart than the last's.
    set_peer("sql", :slow(10ms))
    var outcomes = docks.map(id => {
      _ = send(station, at_seconds([0], middle), id)
      lead = 5ms * (id - 11)
      (earlier, _) = tasks.all(
        () => {
          _ = tasks.sleep(max(lead, 0s))
          send(station, each_second(1, 9, middle), id)
        },
        () => {
          _ = tasks.sleep(max(-lead, 0s))
          expect send(station, at_seconds([10], middle), id) == (1, 0, 0, 0)
        },
      )

      earlier
    })

    outcomes.sort()
    outcomes.dedup()
    expect outcomes == [(0, 9, 9, 0), (9, 0, 0, 0)]
  })
}

test "a dock from before holes were saved never calls its old samples lost" {
  steps = database.Migrations.steps[..13]
  inserts: [Sql] = [
    "insert into station (name) values ('Bay 1')",
    """
      insert into dock (station_id, name, high_mv, low_mv, hold_ms, max_gap_ms, last_sample_at)
      values (1, 'A', 3000, 1000, 2000, 5000, '2026-12-01T08:00:10Z'), (1, 'B', 3000, 1000, 2000, 5000, null)
      """,
  ]

  settings: [Str] = ["ADMIN_NAME=olga", "ADMIN_PASSWORD=the first password"]
  test_db.run(main.main, steps, settings: settings, inserts: inserts, () => {
    station = issue_key(operator(), 1)
    expect send(station, each_second(0, 10, middle)) == (0, 11, 0, 0)

    // A gap that begins at its newest sample counts, and so does a first sample that's still to
    // come.
    expect send(station, at_seconds([20], middle)) == (1, 0, 0, 0)
    expect send(station, each_second(0, 20, middle)) == (0, 21, 9, 0)
    expect send(station, at_seconds([10, 9], middle), dock_id: 2) == (1, 1, 1, 0)
  })
}

fn saved_openings() -> List<Text> {
  test_db.rows("select array_to_string(voltages, ' ') from opening order by first_at")
    .map(row => row[0] else "null")
}

test "an opening is saved a batch at a time, and a new rule ends it" {
  with_server(() => {
    (olga, station) = set_up(rule_in_seconds.replace("2000", "60000"))
    _ = upload(station, each_second(0, 2, 4000))
    _ = upload(station, each_second(2, 3, 4001))
    _ = olga.put("/docks/1/rule", rule_in_seconds)
    _ = upload(station, each_second(4, 9, 4002))
    expect saved_openings() == ["4000 4000", "4001"]
  })
}
