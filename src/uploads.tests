// Batches in time order, and those that are refused. src/late_batches.tests has the rest.
import tasks
import server/scenarios { anonymous, kill, start }
import server/test_db
import ./main {
  add_station, delays, docked_seconds, each_second, events_of, high, issue_key, low, outcomes_of,
  receipt_in, rule_in_seconds, saved_kinds, set_up, stagger, start_of_march, upload, upload_stamp,
  usual_rule, with_server,
}

with scenarios

fn saved_hole_count() -> Int { test_db.rows("select ends_at from hole").size }

test "a hold carries on into the next batch, even after a restart" {
  with_server(() => {
    (olga, station) = set_up()
    expect upload(station, [(0, high), (100, high)]).body
      == `{"accepted":2,"late":0,"ignored":0,"lost":0,"new_events":0}`

    kill()
    start([])
    expect upload(station, [(200, high)]).int_at("new_events") == 1
    dock = olga.get("/docks/1")
    expect dock.text_at("state") == "attached" and saved_kinds() == "attach"
    expect dock.text_at("last_sample_at") == "2027-03-01T00:00:00.200Z"
  })
}

test "a resent batch adds no events, even after later ones" {
  with_server(() => {
    (_, station) = set_up()
    first = [(0, high), (200, high)]
    _ = upload(station, first)
    expect upload(station, first).body
      == `{"accepted":0,"late":0,"ignored":2,"lost":0,"new_events":0}`
    expect upload(station, [(200, high), (300, low), (500, low)]).body
      == `{"accepted":2,"late":0,"ignored":1,"lost":0,"new_events":1}`

    expect upload(station, first).int_at("new_events") == 0
    expect upload(station, []).int_at("accepted") == 0
    expect saved_kinds() == "attach detach"
  })
}

test "only a dock's own station uploads for it, with its current key" {
  with_server(() => {
    (olga, station) = set_up()
    readings = [(0, high), (200, high)]
    expect upload(issue_key(olga, add_station(olga, "Bay 2")), readings).status() == 404
    expect upload(station, readings, dock_id: 2).status() == 404
    expect upload(olga, readings).status() == 401 and upload(anonymous(), readings).status() == 401

    renewed = issue_key(olga, 1)
    expect upload(station, readings).status() == 401 and upload(renewed, []).status() == 200
    _ = olga.delete("/stations/1/key")
    expect upload(renewed, readings).status() == 401 and saved_kinds() == ""
  })
}

test "a batch with bad times is refused whole, and doesn't block later ones" {
  with_server(() => {
    (_, station) = set_up()
    minutes_after_nine = (9 * 60 + 6) * 60_000
    expect upload(station, [(0, high), (minutes_after_nine, high)]).text_at("code") == "bad_clock"
    expect upload(station, [(-(1 << 41), high)]).text_at("code") == "bad_clock"
    expect upload(station, [(0, high), (minutes_after_nine, high), (1, high)]).text_at("code")
      == "bad_clock"
    expect upload(station, [(0, high), (minutes_after_nine - 120_000, high)]).int_at("accepted")
      == 2
  })
}

test "a clock step inside a batch costs only the samples that aren't newer" {
  with_server(() => {
    (olga, station) = set_up(rule_in_seconds)
    batch = each_second(0, 3) + each_second(2, 3, low) + each_second(4, 5)
    expect upload(station, batch).body
      == `{"accepted":6,"late":0,"ignored":2,"lost":0,"new_events":1}`
    expect events_of(olga) == "attach 2" and docked_seconds(olga) == "3"
    expect upload(station, batch).body
      == `{"accepted":0,"late":0,"ignored":8,"lost":0,"new_events":0}`
  })
}

test "a sample's time may be from the start of 1970 to exactly 5 minutes ahead" {
  now = start_of_march()
  (earliest, latest) = (Moment.epoch(), now + 5m)
  expect check_times(
    [earliest, latest - 1us, latest].map(at => Sample { at, mv: high }),
    now,
  ) succeeds
  expect check_times(
    [Sample { at: each(earliest - 1us, latest + 1us), mv: high }],
    now,
  ) fails error.Error { status: 400, .. }
}

test "a stamp needs a zone, and counts to the microsecond" {
  with_server(() => {
    (_, station) = set_up(rule_in_seconds)
    expect receipt_in(upload_stamp(station, "2026-12-01T00:00:00Z")) == (1, 0, 0, 0, 0)
    for same in ["2026-12-01T01:00:00+01:00", "2026-12-01T00:00:00.000000900Z"] {
      expect receipt_in(upload_stamp(station, same)) == (0, 0, 1, 0, 0)
    }

    expect receipt_in(upload_stamp(station, "2026-12-01T00:00:00.000001Z")) == (1, 0, 0, 0, 0)
    expect upload_stamp(station, "2026-12-01T00:00:01").status() == 400
  })
}

test "a batch may be exactly 1 MiB, and no more" {
  with_server(() => {
    (_, station) = set_up(rule_in_seconds)
    batch = `{"samples":[{"at":"2026-12-01T00:00:00Z","mv":5000}]}`
    expect station.post("/docks/1/samples", batch.pad_end(1_048_577)).status() == 413
    expect receipt_in(station.post("/docks/1/samples", batch.pad_end(1_048_576))) == (1, 0, 0, 0, 0)
  })
}

test "a batch that's sent several times at once counts once" {
  with_server(() => {
    (_, station) = set_up()
    batch = [(0, high), (200, high), (300, low), (500, low)]
    replies = simulate(only: [], () => tasks.map_index(4, _ => upload(station, batch)))
    expect replies.map(reply => reply.int_at("new_events")).sorted() == [0, 0, 0, 2]
    expect saved_kinds() == "attach detach"
  })
}

test "overlapping batches that race give the events of the longest" {
  with_server(() => {
    (_, station) = set_up()
    readings = [(0, high), (200, high), (300, low), (500, low), (600, high), (800, high)]
    replies =
      simulate(only: [], () => tasks.map_index(3, i => upload(station, readings[..2 * i + 2])))
    expect replies.sum(reply => reply.int_at("accepted")) == 6
    expect saved_kinds() == "attach detach attach"
  })
}

test "a new rule that races an upload comes before it or after it, and neither is lost" {
  with_server(() => {
    (olga, station) = set_up()
    slower = usual_rule.replace("200", "300")
    outcomes = outcomes_of(olga, usual_rule, delays(-70ms, 125ms, 5ms), (delay, id) => {
      (changed, receipt) = stagger(
        delay,
        () => olga.put("/docks/{id}/rule", slower),
        () => upload(station, [(0, high), (200, high), (300, high), (400, low)], id),
      )

      expect changed.json_at("rule") == slower and receipt.int_at("accepted") == 4

      // The last sample began a hold, which goes on only if the rule came first.
      _ = upload(station, [(700, low), (1000, low)], id)
      expect olga.get("/docks/{id}").json_at("rule") == slower
      events = olga.get("/docks/{id}/events")
      "{events.text_at("items.0.at")} {events.text_at("items.1.at")}".replace(
        "2027-03-01T00:00:",
        "",
      )
    })

    expect outcomes == ["00.200Z 01.000Z", "00.300Z 00.700Z"]
  })
}

test "whatever fails, a batch is saved whole or not at all, and a resend completes it" {
  set_time_limit(5m)
  with_server(() => {
    (olga, station) = set_up()
    batch = [(0, high), (200, high), (300, low), (500, low)]
    first = simulate(() => upload(station, batch))
    saved = (olga.get("/docks/1").text_at("state"), saved_kinds(), saved_hole_count())
    expect saved == ("detached", "attach detach", 1)
      or (saved == ("unknown", "", 0) and first.end is not :status(200))

    expect upload(station, batch).status() == 200
    expect olga.get("/docks/1").text_at("state") == "detached" and saved_kinds() == "attach detach"
    expect saved_hole_count() == 1
  })
}

test "each event is saved with the time that the dock had been docked and empty" {
  with_server(() => {
    (_, station) = set_up()
    _ = upload(station, [(0, high), (200, high), (300, low), (500, low)])
    _ = upload(station, [(900, low), (5000, high), (5200, high)])
    totals = test_db.rows("select docked || ' ' || empty from event order by number")
    expect totals.map(row => row[0] else "null") == [
      "00:00:00 00:00:00",
      "00:00:00.3 00:00:00",
      "00:00:00.3 00:00:00.4",
      "00:00:00.3 00:00:00.4",
    ]
  })
}
