import tasks
import server/scenarios { anonymous, as_user, set_peer }
import ./main {
  add_operator, confirmation, holder_of, issue_key, operator, remove_operator, restart_with_admin,
  second_operator, set_up, stagger, try_login, try_login_as, upload, with_server,
}

with scenarios

test "a removed operator is shut out for good, and the stations go on uploading" {
  with_server(() => {
    (olga, station) = set_up()
    dashboard = holder_of(olga.post("/dashboard/key", confirmation), "dashboard")
    pia = second_operator()
    expect remove_operator(pia, "olga").status() == 204
    expect olga.get("/docks").status() == 401 and dashboard.get("/docks").status() == 401
    expect try_login_as("olga").status() == 403 and upload(station, []).status() == 200

    restart_with_admin("olga")
    expect try_login_as("olga").status() == 403 and try_login_as("pia").status() == 200
    expect remove_operator(pia, "olga").status() == 404

    // After a theft, the key that she issued has to be replaced.
    renewed = issue_key(pia, 1)
    expect upload(station, []).status() == 401 and upload(renewed, []).status() == 200
  })
}

test "a refused removal changes nothing" {
  with_server(() => {
    (olga, station) = set_up()
    dashboard = holder_of(olga.post("/dashboard/key", confirmation), "dashboard")
    pia = second_operator()
    for name in ["olga", "nobody", "pia"] {
      expect remove_operator(pia, name, "a wrong guess").status() == 403
    }

    expect remove_operator(pia, "nobody").status() == 404
    expect remove_operator(pia, "pia").status() == 409
    expect remove_operator(pia, " PIA").status() == 409
    for client in [station, dashboard, anonymous()] {
      expect remove_operator(client, "olga").status() == 401
    }

    expect [olga, pia, dashboard].all(client => client.get("/docks").status() == 200)
    expect remove_operator(pia, "olga").status() == 204
  })
}

test "a name is matched as at login, and no spelling of it brings the operator back" {
  with_server(() => {
    olga = operator()
    _ = add_operator("Ölaf")
    spelling = each("Ölaf", "ölaf", "ÖLAF", " Ölaf ")
    expect try_login_as(spelling).status() == 200
    expect remove_operator(olga, spelling).status() == 204

    restart_with_admin(spelling)
    expect try_login_as("Ölaf").status() == 403 and olga.get("/docks").status() == 200
  })
}

test "a thief who changed the password is shut out, and another's dashboard key lives on" {
  with_server(() => {
    change = `{"password":"the first password","new_password":"the thief's password"}`
    thief = as_user("thief").with_login(operator().put("/password", change))
    pia = second_operator()
    dashboard = holder_of(pia.post("/dashboard/key", confirmation), "dashboard")
    expect remove_operator(pia, "olga").status() == 204
    expect thief.get("/docks").status() == 401 and try_login("the thief's password").status() == 403
    expect dashboard.get("/docks").status() == 200
  })
}

test "a write that began before the removal isn't saved after it" {
  with_server(() => {
    (olga, station) = set_up()
    pia = second_operator()
    (method, path, body) = each(
      ("POST", "/stations", `{"name":"Bay 2"}`),
      ("POST", "/stations/1/key", confirmation),
      ("POST", "/dashboard/key", confirmation),
      ("POST", "/operators/remove", `{"name":"pia","password":"the first password"}`),
      ("PUT", "/password", `{"password":"the first password","new_password":"another one"}`),
    )

    // The library signs a request in again if it has waited for over 3 s, and drops it with 503 if
    // that fails, as it does after a logout.
    (delay, refusal) = each((2s, 401), (10s, 503))
    (late, removal) = tasks.all(
      () => olga.with_slow_body(delay).call(method, path, body),
      () => {
        _ = tasks.sleep(1s)
        remove_operator(pia, "olga")
      },
    )

    expect removal.status() == 204 and late.status() == refusal
    expect pia.get("/stations").int_at("items.size") == 1 and upload(station, []).status() == 200
  })
}

test "a dashboard key that's issued during the removal doesn't outlast it" {
  with_server(() => {
    (olga, pia) = (operator(), second_operator())
    delay = 30ms * each(-4..=4)
    set_peer("sql", :slow(10ms))
    (issued, removal) = stagger(
      delay,
      () => olga.post("/dashboard/key", confirmation),
      () => remove_operator(pia, "olga"),
    )

    expect removal.status() == 204
    match issued.status() {
      201 => expect holder_of(issued).get("/docks").status() == 401
      // She was removed after her session was checked, and before her password was.
      403 => expect issued.text_at("code") == "bad_password"
      else => expect issued.status() == 401
    }
  })
}

test "of operators who all remove the next at once, those who weren't removed remain" {
  with_server(() => {
    names = ["olga", "pia", "rut"][..each(2, 3)]
    operators = names.map(name => add_operator(name))

    // With a slow database, the transactions overlap.
    set_peer("sql", :slow(10ms))
    statuses = tasks.map_index(names.size, i => {
      remove_operator(operators[i], names[(i + 1) % names.size]).status()
    })

    expect statuses.has(204) and statuses.has(401)
    for i, status in statuses {
      expect (status, try_login_as(names[(i + 1) % names.size]).status()) is (204, 403) | (401, 200)
    }
  })
}

test "of two removals of one operator at once, the second finds nobody" {
  with_server(() => {
    operators = [second_operator(), add_operator("rut")]
    set_peer("sql", :slow(10ms))
    expect tasks.map_index(2, i => remove_operator(operators[i], "olga").status()).sorted()
      == [204, 404]
  })
}
