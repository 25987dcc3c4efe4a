import server/scenarios { anonymous }
import ./main {
  each_second, events_in, high, low, rule_in_seconds, send, set_up, try_add_dock, upload,
  with_server,
}

with scenarios

test "a dock's events are listed oldest first, from any number" {
  with_server(() => {
    (olga, station) = set_up()
    expect olga.get("/docks/1/events").body == `{"items":[],"has_more":false,"revision":0,"kept":0}`
    _ = upload(station, [(0, high), (200, high), (300, low), (500, low), (600, low), (5000, low)])
    expect olga.get("/docks/1").int_at("event_count") == 3

    first = olga.get("/docks/1/events?limit=2")
    expect first.int_at("items.size") == 2 and first.json_at("has_more") == "true"
    expect first.json_at("items.0")
      == `{"number":1,"kind":"attach","at":"2027-03-01T00:00:00.200Z"}`
    expect first.json_at("items.1")
      == `{"number":2,"kind":"detach","at":"2027-03-01T00:00:00.500Z"}`
    expect olga.get("/docks/1/events?after=2").body
      == `{"items":[{"number":3,"kind":"unknown","at":"2027-03-01T00:00:00.600Z"}],"has_more":false,"revision":0,"kept":2}`

    expect olga.get("/docks/1/events?after=-1").status() == 400
    expect olga.get("/docks/2/events").status() == 404
    expect anonymous().get("/docks/1/events").status() == 401
  })
}

test "a station's docks each have their own state and events" {
  with_server(() => {
    (olga, station) = set_up()
    _ = try_add_dock(olga, 1, "B")
    _ = upload(station, [(0, high), (200, high)])
    _ = upload(station, [(0, low), (200, low)], dock_id: 2)
    for (id, kind) in [(1, "attach"), (2, "detach")] {
      listed = olga.get("/docks/{id}/events")
      expect listed.int_at("items.size") == 1 and listed.text_at("items.0.kind") == kind
      expect listed.int_at("items.0.number") == 1
    }
  })
}

test "a page has at most 1,000 events" {
  with_server(() => {
    (olga, station) = set_up(rule_in_seconds.replace("2000", "0"))
    var batch = each_second(0, 1000)
    for second in 1..1000 by 2 { batch[second].1 = low }
    expect send(station, batch) == (1001, 0, 0, 0, 1001)

    first = olga.get("/docks/1/events")
    expect first.int_at("items.size") == 1000 and first.json_at("has_more") == "true"
    last = olga.get("/docks/1/events?after=1000")
    expect events_in(last) == "attach 1000" and last.int_at("items.0.number") == 1001
    expect last.json_at("has_more") == "false"
    beyond = olga.get("/docks/1/events?after=2000")
    expect beyond.int_at("items.size") == 0 and beyond.int_at("kept") == 2000
    for limit in [0, 1001] {
      expect olga.get("/docks/1/events?limit={limit}").status() == 400
    }
  })
}
