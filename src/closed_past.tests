// A change of offset closes each dock's past. src/clocks.tests has which offset a stamp gets.
import json
import tasks
import server/scenarios { TestClient, kill, start }
import ./debounce { Event }
import ./main {
  add_station, all_shown, at_seconds, delays, docked_seconds, each_second, events_in, events_of,
  high, low, minute_ms, outcomes_of, rule_in_seconds, send, set_offset, set_up, sheet_rows, stagger,
  try_add_dock, with_server,
}

with scenarios

test "a change of offset closes the gaps before the newest sample, and not the one after it" {
  with_server(() => {
    (olga, station) = set_up(rule_in_seconds)
    _ = send(station, each_second(0, 59))
    _ = send(station, each_second(120, 179))
    set_offset(olga, 1000)
    expect send(station, each_second(240, 299)) == (60, 0, 0, 0, 2)
    expect send(station, each_second(60, 119)) == (0, 0, 60, 60, 0)
    expect send(station, each_second(180, 239)) == (60, 60, 0, 0, -2)
    expect events_of(olga) == "attach 2, unknown 59, attach 122" and docked_seconds(olga) == "235"
  })
}

test "a late batch is corrected too, and is lost if the offset has changed since its gap" {
  with_server(() => {
    (olga, station) = set_up(rule_in_seconds)
    set_offset(olga, 30_000)
    _ = send(station, each_second(0, 59))
    _ = send(station, each_second(120, 179))
    offset_ms = each(30_000, 0, 600_000)
    set_offset(olga, offset_ms)
    before = all_shown(olga)
    receipt = send(station, each_second(60, 119))
    if offset_ms == 30_000 {
      expect receipt == (60, 60, 0, 0, -2) and olga.get("/docks/1").int_at("revision") == 1
      expect events_of(olga) == "attach 32" and docked_seconds(olga) == "177"
    } else {
      expect receipt == (0, 0, 60, 60, 0) and all_shown(olga) == before
    }
  })
}

test "only a change of its own station's offset closes a dock's past, and nothing reopens it" {
  with_server(() => {
    (olga, station) = set_up(rule_in_seconds)
    _ = try_add_dock(olga, 1, "B", rule_in_seconds)
    set_offset(olga, 30_000)
    for dock_id in [1, 2] {
      _ = send(station, each_second(0, 59), dock_id)
      _ = send(station, each_second(120, 179), dock_id)
    }

    set_offset(olga, 30_000)
    set_offset(olga, 1000, add_station(olga, "Bay 2"))
    expect send(station, each_second(60, 119)) == (60, 60, 0, 0, -2)

    set_offset(olga, 31_000)
    set_offset(olga, 30_000)
    kill()
    start([])
    expect send(station, each_second(60, 119), dock_id: 2) == (0, 0, 60, 60, 0)
    expect sheet_rows(olga, "2026-12")[1].starts_with("2 | Bay 1 | B | 114 | ")
  })
}

test "a backlog from before the first stamp is lost after a change, unless the dock is newer" {
  with_server(() => {
    (olga, station) = set_up(rule_in_seconds)
    _ = send(station, each_second(600, 1199))
    set_offset(olga, 10 * minute_ms)
    expect send(station, each_second(0, 599)) == (0, 0, 600, 600, 0)
    expect events_of(olga) == "attach 602"

    _ = try_add_dock(olga, 1, "B", rule_in_seconds)
    _ = send(station, each_second(60, 119), dock_id: 2)
    expect send(station, each_second(0, 59), dock_id: 2) == (60, 60, 0, 0, 0)
    expect events_in(olga.get("/docks/2/events")) == "attach 602"
  })
}

test "setting a fast clock right leaves an old gap unknown" {
  with_server(() => {
    (olga, station) = set_up(rule_in_seconds)
    set_offset(olga, -60 * minute_ms)
    _ = send(station, each_second(3600, 4199))
    _ = send(station, each_second(4800, 7200))
    set_offset(olga, 0)
    expect send(station, each_second(3601, 7299, low)) == (99, 0, 3600, 600, 2)
    expect events_of(olga) == "attach 2, unknown 599, attach 1202, unknown 3600, detach 7203"
    expect sheet_rows(olga, "2026-12")[0].starts_with("1 | Bay 1 | A | 2995 | 96 | ")
    expect olga.get("/docks/1").int_at("revision") == 0
    expect send(station, each_second(3601, 7299, low)) == (0, 0, 3699, 600, 0)
  })
}

test "lowering the offset doesn't put live samples in an old gap" {
  with_server(() => {
    (olga, station) = set_up(rule_in_seconds)
    _ = send(station, each_second(0, 59))
    _ = send(station, each_second(120, 239))
    set_offset(olga, -3 * minute_ms)
    expect send(station, each_second(240, 299, low)) == (0, 0, 60, 60, 0)
    expect send(station, each_second(300, 429, low)) == (10, 0, 120, 0, 1)
    expect events_of(olga) == "attach 2, unknown 59, attach 122, detach 242"
    expect sheet_rows(olga, "2026-12")[0].starts_with("1 | Bay 1 | A | 177 | 7 | ")
  })
}

test "one batch can have lost, ignored, late and new samples, on both sides of a change" {
  with_server(() => {
    (olga, station) = set_up(rule_in_seconds)
    _ = send(station, each_second(0, 9))
    _ = send(station, each_second(20, 29))
    set_offset(olga, 1000)
    _ = send(station, each_second(40, 49))
    expect send(station, each_second(10, 59)) == (20, 10, 30, 10, -2)
    expect events_of(olga) == "attach 2, unknown 9, attach 22" and docked_seconds(olga) == "45"
    expect olga.get("/docks/1/events?after=5&revision=0").body
      == `{"items":[],"has_more":false,"revision":1,"kept":3}`
    expect send(station, each_second(10, 59)) == (0, 0, 50, 10, 0)
  })
}

test "each of a station's docks is closed up to its own newest sample" {
  with_server(() => {
    (olga, station) = set_up(rule_in_seconds)
    a = 1
    b = try_add_dock(olga, 1, "B", rule_in_seconds).int_at("id")
    c = try_add_dock(olga, 1, "C", rule_in_seconds).int_at("id")
    _ = send(station, each_second(0, 9), a)
    _ = send(station, each_second(100, 109), a)
    _ = send(station, each_second(0, 9), b)
    set_offset(olga, 1000)
    for id in [b, c] { _ = send(station, each_second(100, 109), id) }

    expect send(station, each_second(10, 99), a) == (0, 0, 90, 90, 0)
    expect send(station, each_second(10, 99), b) == (90, 90, 0, 0, -2)
    expect send(station, each_second(10, 99), c) == (90, 90, 0, 0, 0)
    expect [a, b, c].map(id => docked_seconds(olga, id)) == ["14", "108", "97"]
  })
}

// ## What must never go wrong
// These tests have no model, and don't know which offset a stamp should get. They only look at what
// a station and a dashboard are told.

// The ranges are small, so that batches often meet each other's samples and gaps.
type Second = Int where 0 <= it <= 60
type Length = Int where 1 <= it <= 6
type OffsetSeconds = Int where -30 <= it <= 30

// The station sends a run of samples, after any change of offset.
data Step { offset: OffsetSeconds?, first: Second, length: Length, is_docked: Bool }
type Steps = [Step; 16]

fn Step.seconds(self) -> List<Int> { List.filled_by(@length, i => @first + i) }

fn events_shown(viewer: TestClient) -> List<Event> {
  json.decode<List<Event>>(viewer.get("/docks/1/events").json_at("items"))
}

// The events that decide the dock time up to a sample. An `unknown` at that sample is about the gap
// after it.
fn events_up_to(viewer: TestClient, time: Moment) -> List<Event> {
  events_shown(viewer).filter(event => (event.at, event.kind == :unknown) <= (time, false))
}

test "once an offset changes, a dock's events and dock time up to then are final" (steps: Steps) {
  set_time_limit(5m)
  with_server(() => {
    (olga, station) = set_up(rule_in_seconds)
    var current = 0, at_changes = List<(Moment, List<Event>)>()
    for step in steps {
      if step.offset is some(offset) {
        set_offset(olga, offset * 1000)
        newest = json.decode<Moment?>(olga.get("/docks/1").json_at("last_sample_at"))
        if offset != current and newest is some(time) {
          at_changes.push((time, events_shown(olga)))
        }

        current = offset
      }

      _ = send(station, at_seconds(step.seconds(), if step.is_docked { high } else { low }))
      for (time, events) in at_changes { expect events_up_to(olga, time) == events }
    }
  })
}

// Each sample that's taken is alone between gaps, and gives an attach. Its stamp has 2 ms for each
// of its seconds, and the offsets are whole seconds, so the event's time shows which stamp it had.
test "samples keep the order of their stamps, and a resend adds none" (steps: Steps) {
  set_time_limit(5m)
  with_server(() => {
    (olga, station) = set_up(`{"high_mv":3000,"low_mv":1000,"hold_ms":0,"max_gap_ms":1}`)
    batches = steps.map(step => step.seconds().map(second => (second * 1002, high)))
    var accepted = 0
    for i, step in steps {
      if step.offset is some(offset) { set_offset(olga, offset * 1000) }
      accepted += send(station, batches[i]).0
    }

    events = events_shown(olga)
    stamps = events.filter(event => event.kind == :attach).map(event => event.at.ms() % 1000)
    expect stamps.size == accepted and stamps.is_sorted() and Set.of(stamps).size == accepted

    expect send(station, batches.flat_map(batch => batch)).0 == 0 and events_shown(olga) == events
  })
}

test "a sample from before the first can't complete a hold in the closed past" {
  with_server(() => {
    (olga, station) = set_up(rule_in_seconds)
    _ = send(station, each_second(2, 3, low))
    set_offset(olga, 1000)
    expect send(station, at_seconds([0], low)) == (0, 0, 1, 1, 0) and events_shown(olga).is_empty()
  })
}

test "a higher offset doesn't carry an earlier stamp past a later one" {
  with_server(() => {
    (olga, station) = set_up(rule_in_seconds)
    _ = send(station, at_seconds([0]))
    set_offset(olga, -1000)
    _ = send(station, at_seconds([2]))
    set_offset(olga, 1000)
    expect send(station, each_second(0, 1)) == (0, 0, 2, 0, 0)
  })
}

// ## Races with a change of offset

test "a backlog that races a change of offset is saved before that's answered, or is lost" {
  with_server(() => {
    (olga, station) = set_up(rule_in_seconds)
    outcomes = outcomes_of(olga, rule_in_seconds, delays(-150ms, 80ms, 10ms), (delay, id) => {
      _ = send(station, each_second(0, 9) + each_second(20, 29), id)
      (receipt, at_change) = stagger(
        delay,
        () => send(station, each_second(10, 19, low), id),
        () => {
          set_offset(olga, (id + 1) % 2 * 1000)
          olga.get("/docks/{id}/events")
        },
      )

      expect events_in(olga.get("/docks/{id}/events")) == events_in(at_change)
      receipt
    })

    expect outcomes == [(0, 0, 10, 10, 0), (10, 10, 0, 0, 0)]
  })
}

test "copies of a batch that race a new offset count once, under one offset or the other" {
  with_server(() => {
    (olga, station) = set_up(rule_in_seconds)
    is_first_batch = each(true, false)
    outcomes = outcomes_of(olga, rule_in_seconds, delays(-120ms, 100ms, 20ms), (delay, id) => {
      set_offset(olga, 0)
      if not is_first_batch { _ = send(station, each_second(-1, -1), id) }

      // The later copies start while the first is still being saved.
      (receipts, _) = stagger(
        delay,
        () => tasks.map_index(4, n => {
          _ = tasks.sleep(20ms * n)
          send(station, each_second(0, 9), id)
        }),
        () => set_offset(olga, 60_000),
      )

      expect receipts.map(receipt => receipt.0).sorted() == [0, 0, 0, 10]
      olga.get("/docks/{id}").text_at("last_sample_at")
    })

    expect outcomes == ["2026-12-01T00:00:09.000Z", "2026-12-01T00:01:09.000Z"]
  })
}
