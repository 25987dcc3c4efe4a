import json
import tasks
import server/scenarios { TestClient, as_user, set_peer }
import server/test_db
import ./main {
  add_station, confirmation, holder_of, issue_key, operator, second_operator, set_up, try_add_dock,
  upload, usual_rule, with_server,
}

with scenarios

test "issuing a key takes the operator's password" {
  with_server(() => {
    olga = operator()
    id = add_station(olga, "Bay 1")
    expect olga.post("/stations/{id}/key", `{}`).status() == 400
    expect olga.post("/stations/{id}/key", `{"password":"a wrong guess"}`).status() == 403
    expect olga.post("/stations/99/key", confirmation).status() == 404
    expect olga.post("/stations/{id}/key", confirmation).text_at("key").starts_with("key_")
  })
}

test "a station's key can't read or manage anything" {
  with_server(() => {
    olga = operator()
    id = add_station(olga, "Bay 1")
    station = issue_key(olga, id)
    expect station.get("/docks").status() == 401 and station.get("/stations").status() == 401
    expect station.post("/stations", `{"name":"Bay 2"}`).status() == 401
    expect station.post("/stations/{id}/key", confirmation).status() == 401
    expect station.delete("/stations/{id}/key").status() == 401
  })
}

test "a station has one key, even if several are issued at once" {
  with_server(() => {
    olga = operator()
    id = add_station(olga, "Bay 1")
    _ = tasks.map_index(3, _ => issue_key(olga, id))
    expect test_db.rows("select id from st_key").size == 1
    expect olga.delete("/stations/{id}/key").status() == 204
    expect test_db.rows("select id from st_key").is_empty()
  })
}

test "a dashboard's key reads everything and changes nothing" {
  with_server(() => {
    (olga, _) = set_up()
    dashboard = holder_of(olga.post("/dashboard/key", confirmation), "dashboard")
    for path in ["/stations", "/docks", "/docks/1", "/docks/1/events", "/dock-time/2027-03"] {
      expect dashboard.get(path).status() == 200
    }

    refused = [
      dashboard.post("/stations", `{"name":"Bay 2"}`),
      try_add_dock(dashboard, 1, "B"),
      dashboard.put("/docks/1/rule", usual_rule),
      upload(dashboard, []),
      dashboard.post("/stations/1/key", confirmation),
      dashboard.delete("/stations/1/key"),
      dashboard.post("/dashboard/key", confirmation),
      dashboard.delete("/dashboard/key"),
    ]

    expect refused.all(reply => reply.status() == 401)
  })
}

test "a dashboard's key ends when it's replaced or revoked, and stations' keys don't" {
  with_server(() => {
    (olga, station) = set_up()
    expect olga.post("/dashboard/key", `{"password":"a wrong guess"}`).status() == 403
    dashboards = tasks.map_index(3, _ => holder_of(olga.post("/dashboard/key", confirmation)))
    expect dashboards.map(client => client.get("/docks").status()).sorted() == [200, 401, 401]
    expect olga.delete("/dashboard/key").status() == 204
    expect dashboards.all(client => client.get("/docks").status() == 401)
    expect upload(station, []).status() == 200
  })
}

test "a new operator can end the dashboard's key that the last one issued" {
  with_server(() => {
    dashboard = holder_of(operator().post("/dashboard/key", confirmation), "dashboard")
    pia = second_operator()
    expect dashboard.get("/docks").status() == 200
    if each(true, false) {
      expect pia.delete("/dashboard/key").status() == 204
    } else {
      expect pia.post("/dashboard/key", confirmation).status() == 201
    }

    expect dashboard.get("/docks").status() == 401
  })
}

// ## Keys belong to the warehouse, whichever operator issues them

table Holder | path: Str {
  bay_1      | "/stations/1/key"
  bay_2      | "/stations/2/key"
  dashboard  | "/dashboard/key"
}

// Returns two operators, for two stations that each have one dock.
fn set_up_for_two() -> List<TestClient> {
  olga = operator()
  for name in ["Bay 1", "Bay 2"] { _ = try_add_dock(olga, add_station(olga, name), "A") }

  [olga, second_operator()]
}

fn Holder.status_with(self, key: TestClient) -> Int {
  match self {
    :bay_1 => upload(key, [], dock_id: 1).status()
    :bay_2 => upload(key, [], dock_id: 2).status()
    :dashboard => key.get("/docks").status()
  }
}

type OperatorIndex = Int where 0 <= it <= 1
type Action = issue(Holder) | revoke(Holder) | change_password
type Actions = List<(OperatorIndex, Action)> where it.size <= 10

data Issued { holder: Holder, by: Int, key: TestClient, is_live: Bool = true }

fn end_keys(edit keys: List<Issued>, is_ended: fn(Issued) -> Bool) {
  for edit issued in keys {
    if is_ended(issued) { issued.is_live = false }
  }
}

test "a key works until any operator replaces or revokes it, and never after" (actions: Actions) {
  set_time_limit(5m)
  with_server(() => {
    var operators = set_up_for_two(), keys = List<Issued>()
    var passwords = List.filled(2, Text("the first password"))
    for turn, (by, action) in actions {
      confirmed = json.object().put("password", passwords[by])
      match action {
        :issue(holder) => {
          key = holder_of(operators[by].post(holder.path, confirmed.finish()))
          end_keys(edit keys, issued => issued.holder == holder)
          keys.push(Issued { holder, by, key })
        }
        :revoke(holder) => {
          expect operators[by].delete(holder.path).status() == 204
          end_keys(edit keys, issued => issued.holder == holder)
        }
        :change_password => {
          passwords[by] = "the password of turn {turn}"
          change = confirmed.put("new_password", passwords[by]).finish()
          operators[by] = as_user("operator{by}").with_login(operators[by].put("/password", change))
          end_keys(edit keys, issued => issued.holder == :dashboard and issued.by == by)
        }
      }

      for issued in keys {
        expect issued.holder.status_with(issued.key) == if issued.is_live { 200 } else { 401 }
      }
    }
  })
}

test "two operators who issue a key at once leave only one that works" {
  with_server(() => {
    (operators, holder) = (set_up_for_two(), each(Holder.all))

    // With a slow database, the two transactions overlap.
    set_peer("sql", :slow(10ms))
    keys = tasks.map_index(2, by => holder_of(operators[by].post(holder.path, confirmation)))
    expect keys.map(key => holder.status_with(key)).sorted() == [200, 401]
  })
}
