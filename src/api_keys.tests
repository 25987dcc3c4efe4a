import tasks
import server/scenarios
import server/test_db
import ./main { add_station, confirmation, issue_key, operator, with_server }

with scenarios

test "issuing a key takes the operator's password" {
  with_server(() => {
    olga = operator()
    id = add_station(olga, "Bay 1")
    expect olga.post("/stations/{id}/key", `{}`).status() == 400
    expect olga.post("/stations/{id}/key", `{"password":"a wrong guess"}`).status() == 403
    expect olga.post("/stations/99/key", confirmation).status() == 404
    expect olga.post("/stations/{id}/key", confirmation).text_at("key").starts_with("key_")
  })
}

test "a station's key can't read or manage anything" {
  with_server(() => {
    olga = operator()
    id = add_station(olga, "Bay 1")
    station = issue_key(olga, id)
    expect station.get("/docks").status() == 401 and station.get("/stations").status() == 401
    expect station.post("/stations", `{"name":"Bay 2"}`).status() == 401
    expect station.post("/stations/{id}/key", confirmation).status() == 401
    expect station.delete("/stations/{id}/key").status() == 401
  })
}

test "a station has one key, even if several are issued at once" {
  with_server(() => {
    olga = operator()
    id = add_station(olga, "Bay 1")
    _ = tasks.map_index(3, _ => issue_key(olga, id))
    expect test_db.rows("select id from st_key").size == 1
    expect olga.delete("/stations/{id}/key").status() == 204
    expect test_db.rows("select id from st_key").is_empty()
  })
}
