import server/scenarios { anonymous, wait }
import ./main {
  add_station, high, minute_ms, operator, rule_in_seconds, scene_start_ms, send, set_up,
  try_add_dock, upload, usual_rule, with_server,
}

with scenarios

test "a new dock is unknown" {
  with_server(() => {
    olga = operator()
    added = try_add_dock(olga, add_station(olga, "Bay 1"), "A")
    expect added.status() == 201 and added.json_at("rule") == usual_rule
    expect added.text_at("state") == "unknown" and added.json_at("last_sample_at") == "null"
    expect olga.get("/docks/1").body == added.body
    expect olga.get("/docks").json_at("items.0") == added.body
    expect olga.get("/docks/2").status() == 404 and anonymous().get("/docks").status() == 401
  })
}

test "a dock needs a station, and a name that's free in it" {
  with_server(() => {
    olga = operator()
    (first, second) = (add_station(olga, "Bay 1"), add_station(olga, "Bay 2"))
    expect olga.get("/stations").text_at("items.1.name") == "Bay 2"
    expect try_add_dock(olga, first, "A").status() == 201
    expect try_add_dock(olga, first, "A").text_at("code") == "name_taken"
    expect try_add_dock(olga, second, "A").status() == 201
    expect try_add_dock(olga, 99, "A").status() == 404
  })
}

test "a rule that makes no sense is refused" {
  with_server(() => {
    olga = operator()
    station_id = add_station(olga, "Bay 1")
    for (good, bad) in [("1000", "3000"), ("1000", "3001"), ("200", "-1"), ("500", "0")] {
      expect try_add_dock(olga, station_id, "A", usual_rule.replace(good, bad)).status() == 400
    }
  })
}

test "a new rule keeps the state, and starts any hold again" {
  with_server(() => {
    (olga, station) = set_up()
    _ = upload(station, [(0, high), (200, high), (300, 900)])
    stricter = usual_rule.replace("1000", "500")
    changed = olga.put("/docks/1/rule", stricter)
    expect changed.json_at("rule") == stricter and changed.text_at("state") == "attached"
    expect upload(station, [(400, 100), (500, 100)]).int_at("new_events") == 0

    // Sending the same rule again changes nothing.
    expect olga.put("/docks/1/rule", stricter).status() == 200
    expect upload(station, [(600, 100)]).int_at("new_events") == 1

    expect olga.put("/docks/1/rule", usual_rule.replace("1000", "3000")).status() == 400
    expect olga.put("/docks/2/rule", stricter).status() == 404
    expect station.put("/docks/1/rule", stricter).status() == 401
  })
}

test "a quiet dock is shown as silent, and the samples that its station kept still count" {
  with_server(() => {
    (olga, station) = set_up()
    expect olga.get("/docks/1").json_at("is_silent") == "true"

    nine = 9 * 3_600_000
    _ = upload(station, [(nine, high), (nine + 200, high)])
    wait(4m)
    expect olga.get("/docks/1").json_at("is_silent") == "false"
    wait(2m)
    dock = olga.get("/docks")
    expect dock.json_at("items.0.is_silent") == "true"
      and dock.text_at("items.0.state") == "attached"

    _ = upload(station, List.filled_by(720, i => (nine + 500 + i * 500, high)))
    expect olga.get("/docks/1").json_at("is_silent") == "false"
    expect olga.get("/docks/1").int_at("event_count") == 1
  })
}

test "a dock is silent once its allowed interval and 5 more minutes have passed" {
  with_server(() => {
    ten_minutes = rule_in_seconds.replace("5000", "600000")
    (olga, station) = set_up(ten_minutes)
    _ = try_add_dock(olga, 1, "B", ten_minutes)
    for (id, minutes_ago, is_silent) in [(1, 14, "false"), (2, 16, "true")] {
      _ = send(station, [(scene_start_ms - minutes_ago * minute_ms, high)], id)
      expect olga.get("/docks/{id}").json_at("is_silent") == is_silent
    }
  })
}
