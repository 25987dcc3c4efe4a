import server/scenarios { kill, start }
import server/test_db
import ./main {
  at_seconds, delays, docked_seconds, each_second, events_of, middle, outcomes_of, rule_in_seconds,
  send, set_up, stagger, try_add_dock, upload, week, with_server,
}

with scenarios

// After this, no sample from the first hour is taken.
fn a_week_later() -> List<(Int, Int)> { at_seconds([week + 3600], middle) }

test "a batch that's too late is reported lost and changes nothing, and a resent one isn't lost" {
  with_server(() => {
    (olga, station) = set_up(rule_in_seconds)
    expect send(station, each_second(0, 59)) == (60, 0, 0, 0, 1)
    expect send(station, each_second(120, 179) + a_week_later()) == (61, 0, 0, 0, 3)
    expect send(station, each_second(60, 119)) == (0, 0, 60, 60, 0)
    expect send(station, each_second(0, 59)) == (0, 0, 60, 0, 0)
    expect send(station, at_seconds([59, 60, 119, 120, 121, week + 3601])) == (1, 0, 5, 2, 0)
    expect events_of(olga) == "attach 2, unknown 59, attach 122, unknown 179"
    expect docked_seconds(olga) == "114"
  })
}

test "a gap that gave no event counts, and stays as it was judged whatever the rule becomes" {
  with_server(() => {
    (olga, station) = set_up(rule_in_seconds)
    expect send(station, at_seconds([10, 30, 35], middle) + a_week_later()) == (4, 0, 0, 0, 0)
    late = at_seconds([9, 10, 20, 30, 32], middle)
    expect send(station, late) == (0, 0, 5, 2, 0)

    for max_gap_ms in ["60000", "1000"] {
      expect olga.put("/docks/1/rule", rule_in_seconds.replace("5000", max_gap_ms)).status() == 200
      expect send(station, late) == (0, 0, 5, 2, 0)
    }

    kill()
    start([])
    expect send(station, late) == (0, 0, 5, 2, 0)
  })
}

test "a lost sample counts each time that it's given, and only in its own dock's holes" {
  with_server(() => {
    (olga, station) = set_up(rule_in_seconds)
    _ = try_add_dock(olga, 1, "B", rule_in_seconds)
    expect send(station, at_seconds([5, 20, week + 20, 10, 10, 4, 4], middle)) == (3, 0, 4, 4, 0)
    expect send(station, at_seconds([0, 5, 10, 15, 20, 4, 10], middle), dock_id: 2)
      == (5, 0, 2, 0, 0)
  })
}

test "a batch that races a later one is taken, either as new or as late" {
  with_server(() => {
    (olga, station) = set_up(rule_in_seconds)
    outcomes = outcomes_of(olga, rule_in_seconds, delays(-45ms, 50ms, 5ms), (delay, id) => {
      _ = send(station, at_seconds([0], middle), id)
      (earlier, later) = stagger(
        delay,
        () => send(station, each_second(1, 9, middle), id),
        () => send(station, at_seconds([10], middle), id),
      )

      expect later == (1, 0, 0, 0, 0)
      earlier
    })

    expect outcomes == [(9, 0, 0, 0, 0), (9, 9, 0, 0, 0)]
  })
}

fn saved_openings() -> List<Text> {
  test_db.rows("select array_to_string(voltages, ' ') from opening order by first_at")
    .map(row => row[0] else "null")
}

test "an opening is saved a batch at a time, and a new rule ends it" {
  with_server(() => {
    (olga, station) = set_up(rule_in_seconds.replace("2000", "60000"))
    _ = upload(station, each_second(0, 2, 4000))
    _ = upload(station, each_second(2, 3, 4001))
    _ = olga.put("/docks/1/rule", rule_in_seconds)
    _ = upload(station, each_second(4, 9, 4002))
    expect saved_openings() == ["4000 4000", "4001"]
  })
}
