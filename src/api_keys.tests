import tasks
import server/scenarios
import server/test_db
import ./main {
  add_station, confirmation, holder_of, issue_key, operator, second_operator, set_up, try_add_dock,
  upload, usual_rule, with_server,
}

with scenarios

test "issuing a key takes the operator's password" {
  with_server(() => {
    olga = operator()
    id = add_station(olga, "Bay 1")
    expect olga.post("/stations/{id}/key", `{}`).status() == 400
    expect olga.post("/stations/{id}/key", `{"password":"a wrong guess"}`).status() == 403
    expect olga.post("/stations/99/key", confirmation).status() == 404
    expect olga.post("/stations/{id}/key", confirmation).text_at("key").starts_with("key_")
  })
}

test "a station's key can't read or manage anything" {
  with_server(() => {
    olga = operator()
    id = add_station(olga, "Bay 1")
    station = issue_key(olga, id)
    expect station.get("/docks").status() == 401 and station.get("/stations").status() == 401
    expect station.post("/stations", `{"name":"Bay 2"}`).status() == 401
    expect station.post("/stations/{id}/key", confirmation).status() == 401
    expect station.delete("/stations/{id}/key").status() == 401
  })
}

test "a station has one key, even if several are issued at once" {
  with_server(() => {
    olga = operator()
    id = add_station(olga, "Bay 1")
    _ = tasks.map_index(3, _ => issue_key(olga, id))
    expect test_db.rows("select id from st_key").size == 1
    expect olga.delete("/stations/{id}/key").status() == 204
    expect test_db.rows("select id from st_key").is_empty()
  })
}

test "a dashboard's key reads everything and changes nothing" {
  with_server(() => {
    (olga, _) = set_up()
    dashboard = holder_of(olga.post("/dashboard/key", confirmation), "dashboard")
    for path in ["/stations", "/docks", "/docks/1", "/docks/1/events", "/dock-time/2027-03"] {
      expect dashboard.get(path).status() == 200
    }

    refused = [
      dashboard.post("/stations", `{"name":"Bay 2"}`),
      try_add_dock(dashboard, 1, "B"),
      dashboard.put("/docks/1/rule", usual_rule),
      upload(dashboard, []),
      dashboard.post("/stations/1/key", confirmation),
      dashboard.delete("/stations/1/key"),
      dashboard.post("/dashboard/key", confirmation),
      dashboard.delete("/dashboard/key"),
    ]

    expect refused.all(reply => reply.status() == 401)
  })
}

test "a dashboard's key ends when it's replaced or revoked, and stations' keys don't" {
  with_server(() => {
    (olga, station) = set_up()
    expect olga.post("/dashboard/key", `{"password":"a wrong guess"}`).status() == 403
    dashboards = tasks.map_index(3, _ => holder_of(olga.post("/dashboard/key", confirmation)))
    expect dashboards.map(client => client.get("/docks").status()).sorted() == [200, 401, 401]
    expect olga.delete("/dashboard/key").status() == 204
    expect dashboards.all(client => client.get("/docks").status() == 401)
    expect upload(station, []).status() == 200
  })
}

test "a new operator can end the dashboard's key that the last one issued" {
  with_server(() => {
    dashboard = holder_of(operator().post("/dashboard/key", confirmation), "dashboard")
    pia = second_operator()
    expect dashboard.get("/docks").status() == 200
    if each(true, false) {
      expect pia.delete("/dashboard/key").status() == 204
    } else {
      expect pia.post("/dashboard/key", confirmation).status() == 201
    }

    expect dashboard.get("/docks").status() == 401
  })
}
