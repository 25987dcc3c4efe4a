import server/scenarios { anonymous, kill, start }
import ./main {
  confirmation, holder_of, operator, rule_in_seconds, set_offset, set_up, try_add_dock, try_login,
  with_server,
}

with scenarios

test "only an operator adds a station" {
  with_server(() => {
    expect try_login("a wrong guess").status() == 401
    expect anonymous().post("/stations", `{"name":"Bay 1"}`).status() == 401
    added = operator().post("/stations", `{"name":"Bay 1"}`)
    expect added.status() == 201 and added.body == `{"id":1,"name":"Bay 1","offset_ms":0}`
  })
}

test "a station needs a name of its own" {
  with_server(() => {
    olga = operator()
    expect olga.post("/stations", `{"name":"Bay 1"}`).status() == 201
    expect olga.post("/stations", `{"name":"Bay 1"}`).text_at("code") == "name_taken"
    expect olga.post("/stations", `{"name":""}`).status() == 400
    expect olga.post("/stations", `{"name":"a\u0000b"}`).status() == 400
  })
}

test "a station shows its own offset, even after a restart" {
  with_server(() => {
    (olga, _) = set_up()
    _ = main.add_station(olga, "Bay 2")
    expect olga.put("/stations/1/clock", `{"offset_ms":600000}`).body
      == `{"id":1,"name":"Bay 1","offset_ms":600000}`

    kill()
    start([])
    listed = olga.get("/stations")
    expect listed.int_at("items.0.offset_ms") == 600_000 and listed.int_at("items.1.offset_ms") == 0
  })
}

test "only an operator sets an offset, which is a whole number of up to a day either way" {
  with_server(() => {
    (olga, station) = set_up()
    for offset_ms in [86_400_000, -86_400_000, 5000, 2000] { set_offset(olga, offset_ms) }
    for value in ["86400001", "-86400001", "1.5", "null", `"5000"`] {
      expect olga.put("/stations/1/clock", "\{\"offset_ms\":{value}}").status() == 400
    }

    expect olga.put("/stations/1/clock", `{}`).status() == 400
    dashboard = holder_of(olga.post("/dashboard/key", confirmation), "dashboard")
    for client in [station, dashboard, anonymous()] {
      expect client.put("/stations/1/clock", `{"offset_ms":1}`).status() == 401
    }

    expect olga.put("/stations/2/clock", `{"offset_ms":1}`).status() == 404
    expect olga.get("/stations").int_at("items.0.offset_ms") == 2000
  })
}

test "stations and docks are listed by id, a page at a time" {
  with_server(() => {
    olga = operator()
    for name in ["C", "B", "A"] {
      _ = try_add_dock(olga, main.add_station(olga, name), name, rule_in_seconds)
    }

    for path in ["/stations", "/docks"] {
      first = olga.get("{path}?limit=2")
      expect first.int_at("items.size") == 2
      expect first.int_at("items.0.id") == 1 and first.int_at("items.1.id") == 2

      last = olga.get("{path}?limit=2&after={first.text_at("next").percent_encode()}")
      expect last.int_at("items.size") == 1 and last.int_at("items.0.id") == 3
      expect not last.body.contains("next")
      for bad in ["limit=0", "limit=501", "after=x"] {
        expect olga.get("{path}?{bad}").status() == 400
      }
    }
  })
}

test "a station's or a dock's name may have 100 characters, however many bytes they take" {
  with_server(() => {
    (olga, _) = set_up()
    for (length, status) in [(100, 201), (101, 400)] {
      name = "é".repeat(length)
      expect olga.post("/stations", json.object().put("name", name).finish()).status() == status
      expect try_add_dock(olga, 1, name, rule_in_seconds).status() == status
    }
  })
}
