import server/scenarios { as_user, kill, start }
import ./main { confirmation, holder_of, operator, set_up, try_login, upload, with_server }

with scenarios

test "logging out ends that session" {
  with_server(() => {
    (first, second) = (operator(), operator())
    expect first.post("/logout", "").status() == 204
    expect first.get("/docks").status() == 401 and second.get("/docks").status() == 200
  })
}

test "a new password ends sessions and the dashboard's key, but stations go on uploading" {
  with_server(() => {
    (olga, station) = set_up()
    dashboard = holder_of(olga.post("/dashboard/key", confirmation), "dashboard")
    change = `{"password":"the first password","new_password":"the second password"}`
    expect olga.put("/password", change.replace("first", "wrong")).status() == 403
    expect as_user("olga").with_login(olga.put("/password", change)).get("/docks").status() == 200
    expect olga.get("/docks").status() == 401 and dashboard.get("/docks").status() == 401
    expect upload(station, []).status() == 200

    // The setting doesn't bring the first password back.
    kill()
    start([])
    expect try_login("the first password").status() == 401
    expect try_login("the second password").status() == 200
  })
}
