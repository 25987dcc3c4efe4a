// These go through the routes that the server has, so they cover one that's added later.
import server/scenarios {
  TestClient, anonymous, checkpoint, count_writes_containing, fill_in_path, served_routes,
}
import ./main {
  confirmation, high, holder_of, remove_operator, second_operator, set_up, try_login, upload,
  with_server,
}

with scenarios

// Sends a request to each route, and returns those that don't turn the client away with a 401.
fn routes_open_to(client: TestClient) -> List<Text> {
  var open = List<Text>()
  for (method, pattern) in served_routes() {
    path = fill_in_path(pattern, ["1"])[0]
    reply = client.call(method, path, if method == "GET" { "" } else { `{}` })
    if reply.status() != 401 { open.push("{method} {pattern}") }
  }

  open.sorted()
}

test "a stranger can only log in, a station can only upload, and a dashboard can only read" {
  with_server(() => {
    (olga, station) = set_up()
    dashboard = holder_of(olga.post("/dashboard/key", confirmation), "dashboard")
    expect routes_open_to(anonymous()) == ["GET /healthz", "POST /login"]
    expect routes_open_to(station) == ["GET /healthz", "POST /docks/:id/samples", "POST /login"]
    expect routes_open_to(dashboard) == [
      "GET /dock-time/:month",
      "GET /docks",
      "GET /docks/:id",
      "GET /docks/:id/events",
      "GET /healthz",
      "GET /stations",
      "POST /login",
    ]
  })
}

test "a removed operator's session and dashboard key can do no more than a stranger" {
  with_server(() => {
    (olga, _) = set_up()
    dashboard = holder_of(olga.post("/dashboard/key", confirmation), "dashboard")
    expect remove_operator(second_operator(), "olga").status() == 204
    for client in [olga, dashboard] {
      expect routes_open_to(client) == ["GET /healthz", "POST /login"]
    }
  })
}

test "no password, token or key is saved, logged or shown again" {
  with_server(() => {
    since = checkpoint()
    (olga, _) = set_up()
    (for_station, for_dashboard) =
      (olga.post("/stations/1/key", confirmation), olga.post("/dashboard/key", confirmation))
    secrets: List<Text> = [
      "the first password",
      try_login("the first password").text_at("token"),
      for_station.text_at("key"),
      for_dashboard.text_at("key"),
    ]

    station = holder_of(for_station)
    var replies = [0, 1].map(n => upload(station, [(0, high)], dock_id: n))
    replies.push(olga.post("/stations/99/key", confirmation))
    replies.push(remove_operator(olga, "nobody"))
    for (method, pattern) in served_routes() {
      if method != "GET" { continue }
      for path in fill_in_path(pattern, ["1", "2027-03"]) {
        for client in [olga, holder_of(for_dashboard, "dashboard"), station] {
          replies.push(client.get(path))
        }
      }
    }

    for secret in secrets {
      expect replies.all(reply => not reply.contains(secret))
      expect since.places_reached(secret).is_empty() and count_writes_containing(secret) == 0
    }
  })
}
