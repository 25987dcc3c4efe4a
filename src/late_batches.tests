// Batches that arrive after later ones, through the server. src/late.tests and src/refill.tests try
// the same rules with no database.
import tasks
import server/scenarios { TestClient, kill, set_peer, start, wait }
import server/test_db
import ./main {
  at_seconds, delays, docked_seconds, each_second, events_in, events_of, high, low, middle,
  outcomes_of, rule_in_seconds, saved_kinds, send, set_up, sheet_rows, sorted_unique, stagger,
  try_add_dock, upload, week, with_server,
}

with scenarios

fn set_up_gapped() -> (TestClient, TestClient) {
  (olga, station) = set_up(rule_in_seconds)
  _ = send(station, each_second(0, 59))
  _ = send(station, each_second(120, 179))
  expect events_of(olga) == "attach 2, unknown 59, attach 122" and docked_seconds(olga) == "114"
  expect revision_of(olga) == 0
  (olga, station)
}

fn revision_of(viewer: TestClient) -> Int { viewer.get("/docks/1").int_at("revision") }

// ## Filling gaps

test "a batch that comes late fills its hole" {
  with_server(() => {
    (olga, station) = set_up()
    _ = upload(station, [(0, high), (200, high)])
    _ = upload(station, [(1000, high)])
    expect upload(station, [(400, high), (800, high)]).int_at("late") == 2
    expect saved_kinds() == "attach" and olga.get("/docks/1").text_at("state") == "attached"
  })
}

test "a backlog fills its gap, once" {
  with_server(() => {
    (olga, station) = set_up_gapped()
    expect send(station, each_second(60, 119)) == (60, 60, 0, 0, -2)
    expect events_of(olga) == "attach 2" and docked_seconds(olga) == "177"
    expect revision_of(olga) == 1 and olga.get("/docks").int_at("items.0.revision") == 1

    expect olga.get("/docks/1/events?after=3&revision=0").body
      == `{"items":[],"has_more":false,"revision":1,"kept":1}`
    expect olga.get("/docks/1/events?after=3").int_at("kept") == 3
    for bad in [2, -1] {
      expect olga.get("/docks/1/events?revision={bad}").status() == 400
    }

    expect send(station, each_second(60, 119)) == (0, 0, 60, 0, 0) and revision_of(olga) == 1
  })
}

test "a gap can be filled a part at a time, in any order" {
  with_server(() => {
    (olga, station) = set_up_gapped()
    expect send(station, each_second(80, 99, low)) == (20, 20, 0, 0, 2)
    page = olga.get("/docks/1/events?after=3&revision=0")
    expect page.int_at("kept") == 2 and events_in(page) == "detach 82, unknown 99, attach 122"
    expect [0, 1, 2].map(i => page.int_at("items.{i}.number")) == [3, 4, 5]

    expect send(station, each_second(100, 119, low)) == (20, 20, 0, 0, -1)
    expect send(station, each_second(60, 79)) == (20, 20, 0, 0, -1)
    expect events_of(olga) == "attach 2, detach 82, attach 122"
    expect sheet_rows(olga, "2026-12") == ["1 | Bay 1 | A | 137 | 40 | 2678223"]

    next = olga.get("/docks/1/events?after=5&revision=1&limit=1")
    expect next.int_at("revision") == 3 and next.int_at("kept") == 1
    expect events_in(next) == "detach 82" and next.int_at("items.0.number") == 2
    expect next.json_at("has_more") == "true"
  })
}

test "a batch's last samples count, though what's left of the gap is by then an allowed pause" {
  with_server(() => {
    (olga, station) = set_up_gapped()
    expect send(station, each_second(60, 115) + each_second(116, 119, low)) == (60, 60, 0, 0, 0)
    expect events_of(olga) == "attach 2, detach 118, attach 122" and revision_of(olga) == 1
  })
}

test "a late batch that begins inside an allowed pause is ignored there" {
  with_server(() => {
    (olga, station) = set_up_gapped()
    expect send(station, each_second(60, 115)) == (56, 56, 0, 0, -2)
    expect send(station, each_second(116, 119, low)) == (0, 0, 4, 0, 0)
    expect events_of(olga) == "attach 2"
  })
}

test "samples from before the first can complete a hold, and adding an event isn't a revision" {
  with_server(() => {
    (olga, station) = set_up(rule_in_seconds)
    expect send(station, at_seconds([10, 11])) == (2, 0, 0, 0, 0)
    expect olga.get("/docks/1").text_at("state") == "unknown"

    expect send(station, at_seconds([8, 9])) == (2, 2, 0, 0, 1)
    dock = olga.get("/docks/1")
    expect dock.text_at("state") == "attached" and dock.int_at("revision") == 0
    expect dock.text_at("last_sample_at") == "2026-12-01T00:00:11.000Z"
    expect events_of(olga) == "attach 10" and docked_seconds(olga) == "1"
  })
}

test "a late sample is judged by the next sample's rule, even after a restart" {
  with_server(() => {
    (olga, station) = set_up(rule_in_seconds)
    _ = send(station, each_second(0, 9))
    _ = send(station, each_second(30, 39))
    expect olga.put("/docks/1/rule", rule_in_seconds.replace("5000", "1000")).status() == 200
    kill()
    start([])

    expect send(station, at_seconds([14, 19, 24, 29])) == (4, 4, 0, 0, -2)
    expect events_of(olga) == "attach 2" and docked_seconds(olga) == "37"
    expect send(station, at_seconds([41])) == (1, 0, 0, 0, 1)
    expect events_of(olga) == "attach 2, unknown 39"
  })
}

test "a late sample may be exactly 7 days older than the newest" {
  with_server(() => {
    (olga, station) = set_up(rule_in_seconds)
    _ = send(station, at_seconds([0, 604_900]))
    expect send(station, each_second(99, 102)) == (3, 3, 1, 1, 2)
    expect events_of(olga) == "attach 102, unknown 102"
    expect send(station, each_second(99, 102)) == (0, 0, 4, 1, 0)
  })
}

test "a batch isn't sorted, and a bad time among ignored samples still refuses it whole" {
  with_server(() => {
    (olga, station) = set_up(rule_in_seconds)
    expect upload(station, at_seconds([0, 1, 2, 20, 10, 21, 22])).body
      == `{"accepted":7,"late":1,"ignored":0,"lost":0,"new_events":3}`
    expect events_of(olga) == "attach 2, unknown 2, attach 22"

    in_1969 = -57 * 365 * 86_400
    refused = upload(station, at_seconds([23, in_1969, 24]))
    expect refused.status() == 400 and refused.text_at("code") == "bad_clock"
    expect olga.get("/docks/1").text_at("last_sample_at") == "2026-12-01T00:00:22.000Z"
  })
}

test "a batch that fills its own gap isn't a revision" {
  with_server(() => {
    (olga, station) = set_up(rule_in_seconds)
    batch = at_seconds([0, 1, 2, 20, 10, 21, 22])
    expect send(station, batch) == (7, 1, 0, 0, 3)
    expect events_of(olga) == "attach 2, unknown 2, attach 22" and revision_of(olga) == 0
    expect send(station, batch) == (0, 0, 7, 0, 0)

    // This one takes away two events that it has just added.
    expect send(station, each_second(30, 32) + each_second(23, 29)) == (10, 7, 0, 0, 0)
    expect events_of(olga) == "attach 2, unknown 2, attach 22" and revision_of(olga) == 0
  })
}

// ## Lost samples

// After this, no sample from the first hour is taken.
fn a_week_later() -> List<(Int, Int)> { at_seconds([week + 3600], middle) }

test "a batch that's too late is reported lost and changes nothing, and a resent one isn't lost" {
  with_server(() => {
    (olga, station) = set_up(rule_in_seconds)
    expect send(station, each_second(0, 59)) == (60, 0, 0, 0, 1)
    expect send(station, each_second(120, 179) + a_week_later()) == (61, 0, 0, 0, 3)
    expect send(station, each_second(60, 119)) == (0, 0, 60, 60, 0)
    expect send(station, each_second(0, 59)) == (0, 0, 60, 0, 0)
    expect send(station, at_seconds([59, 60, 119, 120, 121, week + 3601])) == (1, 0, 5, 2, 0)
    expect events_of(olga) == "attach 2, unknown 59, attach 122, unknown 179"
    expect docked_seconds(olga) == "114"
  })
}

test "a gap that gave no event counts, and stays as it was judged whatever the rule becomes" {
  with_server(() => {
    (olga, station) = set_up(rule_in_seconds)
    expect send(station, at_seconds([10, 30, 35], middle) + a_week_later()) == (4, 0, 0, 0, 0)
    older = at_seconds([9, 10, 20, 30, 32], middle)
    expect send(station, older) == (0, 0, 5, 2, 0)

    for max_gap_ms in ["60000", "1000"] {
      expect olga.put("/docks/1/rule", rule_in_seconds.replace("5000", max_gap_ms)).status() == 200
      expect send(station, older) == (0, 0, 5, 2, 0)
    }

    kill()
    start([])
    expect send(station, older) == (0, 0, 5, 2, 0)
  })
}

test "a lost sample counts each time that it's given, and only in its own dock's holes" {
  with_server(() => {
    (olga, station) = set_up(rule_in_seconds)
    _ = try_add_dock(olga, 1, "B", rule_in_seconds)
    expect send(station, at_seconds([5, 20, week + 20, 10, 10, 4, 4], middle)) == (3, 0, 4, 4, 0)
    expect send(station, at_seconds([0, 5, 10, 15, 20, 4, 10], middle), dock_id: 2)
      == (5, 0, 2, 0, 0)
  })
}

// ## Races

test "a batch that races a later one is taken, either as new or as late" {
  with_server(() => {
    (olga, station) = set_up(rule_in_seconds)
    outcomes = outcomes_of(olga, rule_in_seconds, delays(-45ms, 50ms, 5ms), (delay, id) => {
      _ = send(station, at_seconds([0], middle), id)
      (earlier, later) = stagger(
        delay,
        () => send(station, each_second(1, 9, middle), id),
        () => send(station, at_seconds([10], middle), id),
      )

      expect later == (1, 0, 0, 0, 0)
      earlier
    })

    expect outcomes == [(9, 0, 0, 0, 0), (9, 9, 0, 0, 0)]
  })
}

test "a backlog that's sent twice at once counts once, in both of its months" {
  with_server(() => {
    (olga, station) = set_up(rule_in_seconds)
    _ = send(station, each_second(-20, -11))
    _ = send(station, each_second(10, 19))
    expect sheet_rows(olga, "2026-11") == ["1 | Bay 1 | A | 7 | 0 | 2591993"]
    expect docked_seconds(olga) == "7"

    receipts = simulate(only: [], () => tasks.map_index(2, _ => send(station, each_second(-10, 9))))
    expect receipts.sorted() == [(0, 0, 20, 0, 0), (20, 20, 0, 0, -2)]
    expect sheet_rows(olga, "2026-11") == ["1 | Bay 1 | A | 18 | 0 | 2591982"]
    expect docked_seconds(olga) == "19" and revision_of(olga) == 1
  })
}

test "backlogs and a live batch that race give the same events in any order" {
  with_server(() => {
    (olga, station) = set_up_gapped()
    batches = [each_second(60, 89, low), each_second(90, 119), each_second(180, 189, low)]
    receipts = simulate(only: [], () => tasks.map_index(3, i => send(station, batches[i])))
    expect receipts.sum(receipt => receipt.0) == 70 and revision_of(olga) == 2
    expect events_of(olga) == "attach 2, detach 62, attach 92, detach 182"
    expect sheet_rows(olga, "2026-12") == ["1 | Bay 1 | A | 150 | 37 | 2678213"]
  })
}

test "a dashboard that asks during a correction sees all of it or none of it" {
  with_server(() => {
    (olga, station) = set_up_gapped()
    _ = send(station, each_second(80, 99, low))

    // A request starts in every half of a round trip to the database, so the upload commits between
    // each two statements of some request.
    set_peer("sql", :slow(10ms))
    (pages, _) = tasks.all(
      () => tasks.map_index(120, i => {
        _ = tasks.sleep(5ms * i)
        page = olga.get("/docks/1/events?after=3&revision=0")
        (page.int_at("revision"), page.int_at("kept"), events_in(page))
      }),
      () => send(station, each_second(60, 79)),
    )

    expect sorted_unique(pages)
      == [(1, 2, "detach 82, unknown 99, attach 122"), (2, 1, "detach 82, unknown 99, attach 122")]
  })
}

// ## What's saved

// How many holes, parts of openings and revisions are saved.
fn row_counts() -> Text {
  test_db.rows(
    "select (select count(*) from hole), (select count(*) from opening), (select count(*) from revision)"
  )[0]
    .map(cell => cell else "null")
    .join(" ")
}

test "whatever fails, a late batch is saved whole or not at all, and a resend completes it" {
  set_time_limit(5m)
  with_server(() => {
    (olga, station) = set_up(rule_in_seconds)
    _ = send(station, each_second(0, 2) + each_second(10, 12))
    batch = each_second(3, 9) + at_seconds([13])
    first = simulate(() => upload(station, batch))

    // A write runs on after its client is cut off, and could commit between two of these reads.
    wait(1m)
    saved = (events_of(olga), revision_of(olga), docked_seconds(olga), row_counts())
    expect saved == ("attach 2", 1, "11", "1 1 1")
      or (saved == ("attach 2, unknown 2, attach 12", 0, "0", "2 2 0")
        and first.end is not :status(200))

    _ = send(station, batch)
    expect (events_of(olga), revision_of(olga), docked_seconds(olga), row_counts())
      == ("attach 2", 1, "11", "1 1 1")
  })
}

test "a steady dock takes no more space, even if each backlog follows the next batch" {
  with_server(() => {
    (olga, station) = set_up(rule_in_seconds)
    _ = send(station, each_second(0, 9))
    for n in 1..=5 {
      _ = send(station, each_second(20 * n, 20 * n + 9))
      _ = send(station, each_second(20 * n - 10, 20 * n - 1))
      expect row_counts() == "1 1 1" and events_of(olga) == "attach 2"
    }

    _ = send(station, each_second(110, 500))
    expect row_counts() == "1 1 1" and revision_of(olga) == 5
    expect olga.get("/docks/1/events?after=3&revision=2").int_at("kept") == 1
  })
}

fn saved_openings() -> List<Text> {
  test_db.rows("select array_to_string(voltages, ' ') from opening order by first_at")
    .map(row => row[0] else "null")
}

test "an opening is saved a batch at a time, and a new rule ends it" {
  with_server(() => {
    (olga, station) = set_up(rule_in_seconds.replace("2000", "60000"))
    _ = upload(station, each_second(0, 2, 4000))
    _ = upload(station, each_second(2, 3, 4001))
    _ = olga.put("/docks/1/rule", rule_in_seconds)
    _ = upload(station, each_second(4, 9, 4002))
    expect saved_openings() == ["4000 4000", "4001"]
  })
}
