// What must never go wrong as offsets change. These tests have no model, and don't know which
// offset a stamp should get. They only look at what a station and a dashboard are told.
import json
import server/scenarios { TestClient }
import ./debounce { Event }
import ./main {
  at_seconds, delays, each_second, events_in, high, low, outcomes_of, rule_in_seconds, send,
  set_offset, set_up, stagger, with_server,
}

with scenarios

// The ranges are small, so that batches often meet each other's samples and gaps.
type Second = Int where 0 <= it <= 60
type Length = Int where 1 <= it <= 6
type OffsetSeconds = Int where -30 <= it <= 30

// The station sends a run of samples, after any change of offset.
data Step { offset: OffsetSeconds?, first: Second, length: Length, is_docked: Bool }
type Steps = [Step; 16]

fn Step.seconds(self) -> List<Int> { List.filled_by(@length, i => @first + i) }

fn events_shown(viewer: TestClient) -> List<Event> {
  json.decode<List<Event>>(viewer.get("/docks/1/events").json_at("items"))
}

// The events that decide the dock time up to a sample. An `unknown` at that sample is about the gap
// after it.
fn events_up_to(viewer: TestClient, time: Moment) -> List<Event> {
  events_shown(viewer).filter(event => (event.at, event.kind == :unknown) <= (time, false))
}

test "once an offset changes, a dock's events and dock time up to then are final" (steps: Steps) {
  set_time_limit(5m)
  with_server(() => {
    (olga, station) = set_up(rule_in_seconds)
    var current = 0, at_changes = List<(Moment, List<Event>)>()
    for step in steps {
      if step.offset is some(offset) {
        set_offset(olga, offset * 1000)
        newest = json.decode<Moment?>(olga.get("/docks/1").json_at("last_sample_at"))
        if offset != current and newest is some(time) {
          at_changes.push((time, events_shown(olga)))
        }

        current = offset
      }

      _ = send(station, at_seconds(step.seconds(), if step.is_docked { high } else { low }))
      for (time, events) in at_changes { expect events_up_to(olga, time) == events }
    }
  })
}

// Each sample that's taken is alone between gaps, and gives an attach. Its stamp has 2 ms for each
// of its seconds, and the offsets are whole seconds, so the event's time shows which stamp it had.
test "samples keep the order of their stamps, and a resend adds none" (steps: Steps) {
  set_time_limit(5m)
  with_server(() => {
    (olga, station) = set_up(`{"high_mv":3000,"low_mv":1000,"hold_ms":0,"max_gap_ms":1}`)
    batches = steps.map(step => step.seconds().map(second => (second * 1002, high)))
    var accepted = 0
    for i, step in steps {
      if step.offset is some(offset) { set_offset(olga, offset * 1000) }
      accepted += send(station, batches[i]).0
    }

    events = events_shown(olga)
    stamps = events.filter(event => event.kind == :attach).map(event => event.at.ms() % 1000)
    expect stamps.size == accepted and stamps.is_sorted() and Set.of(stamps).size == accepted

    expect send(station, batches.flat_map(batch => batch)).0 == 0 and events_shown(olga) == events
  })
}

test "a sample from before the first can't complete a hold in the closed past" {
  with_server(() => {
    (olga, station) = set_up(rule_in_seconds)
    _ = send(station, each_second(2, 3, low))
    set_offset(olga, 1000)
    expect send(station, at_seconds([0], low)) == (0, 0, 1, 1, 0) and events_shown(olga).is_empty()
  })
}

test "a higher offset doesn't carry an earlier stamp past a later one" {
  with_server(() => {
    (olga, station) = set_up(rule_in_seconds)
    _ = send(station, at_seconds([0]))
    set_offset(olga, -1000)
    _ = send(station, at_seconds([2]))
    set_offset(olga, 1000)
    expect send(station, each_second(0, 1)) == (0, 0, 2, 0, 0)
  })
}

test "a backlog that races a change of offset is saved before that's answered, or is lost" {
  with_server(() => {
    (olga, station) = set_up(rule_in_seconds)
    outcomes = outcomes_of(olga, rule_in_seconds, delays(-150ms, 80ms, 10ms), (delay, id) => {
      _ = send(station, each_second(0, 9) + each_second(20, 29), id)
      (receipt, at_change) = stagger(
        delay,
        () => send(station, each_second(10, 19, low), id),
        () => {
          set_offset(olga, (id + 1) % 2 * 1000)
          olga.get("/docks/{id}/events")
        },
      )

      expect events_in(olga.get("/docks/{id}/events")) == events_in(at_change)
      receipt
    })

    expect outcomes == [(0, 0, 10, 10, 0), (10, 10, 0, 0, 0)]
  })
}
