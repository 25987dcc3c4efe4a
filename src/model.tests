// Compares the whole server with a slow model that keeps every sample. The model is written from
// SPEC.md, and calls none of the program's code.
import server/scenarios { TestClient, kill, start }
import ./main { set_up, sheet_rows, start_of_march, upload, with_server }

with scenarios

// These lie on and around the usual rule's limits.
table Voltage | mv: Int {
  high        | 3001
  on_high     | 3000
  on_low      | 1000
  low         | 999
}

table Pause | ms: Int {
  brief     | 1
  short     | 100
  longest   | 500
  gap       | 501
}

type Repeats = Int where 1 <= it <= 3
type Action = take_samples(Pause, Voltage, Repeats) | send | lose | resend_all | restart
type Actions = List<Action> where it.size <= 24

data Model {
  readings: List<(Int, Int)> = [],
  states: List<Text> = [],
  events: List<(Text, Int)> = [],
}

fn Model.has_held(self, is_past: fn(Int) -> Bool) -> Bool {
  (now, _) = @readings.last() else return false
  var next = now
  for (ms, mv) in reverse @readings {
    if not is_past(mv) or next - ms > 500 { return false }
    if now - ms >= 200 { return true }
    next = ms
  }

  false
}

fn Model.receive(edit self, ms: Int, mv: Int) {
  var state: Text = @states.last() else "unknown"
  if @readings.last() is some((last, _)) {
    if ms <= last { return }
    if ms - last > 500 and state != "unknown" {
      state = "unknown"
      @events.push(("unknown", last))
    }
  }

  @readings.push((ms, mv))
  if state != "attached" and @has_held(voltage => voltage > 3000) {
    state = "attached"
    @events.push(("attach", ms))
  } else if state != "detached" and @has_held(voltage => voltage < 1000) {
    state = "detached"
    @events.push(("detach", ms))
  }

  @states.push(state)
}

// Adds up the time from each sample to the next, and not from events as the program does.
fn Model.seconds_in(self, state: Str, from: Int, to: Int) -> F64 {
  var total = 0
  for i in 1..@readings.size {
    (earlier, later) = (@readings[i - 1].0, @readings[i].0)
    if @states[i - 1] == state and later - earlier <= 500 {
      total += max(min(later, to) - max(earlier, from), 0)
    }
  }

  F64(total) / 1000.0
}

fn expect_same(viewer: TestClient, model: Model) {
  expect viewer.get("/docks/1").text_at("state") == (model.states.last() else "unknown")

  listed = viewer.get("/docks/1/events")
  expect listed.int_at("items.size") == model.events.size
  for i, (kind, ms) in model.events {
    expect listed.text_at("items.{i}.kind") == kind
    expect listed.text_at("items.{i}.at") == "{start_of_march() + Duration.from_ms(ms)}"
  }

  for (month, from, to) in [("2027-02", -1_000_000, 0), ("2027-03", 0, 1_000_000)] {
    (docked, empty) =
      (model.seconds_in("attached", from, to), model.seconds_in("detached", from, to))
    expect sheet_rows(viewer, month)[0].starts_with("1 | Bay 1 | A | {docked} | {empty} | ")
  }
}

test "the server agrees with a model that keeps every sample" (actions: Actions) {
  set_time_limit(5m)
  with_server(() => {
    (olga, station) = set_up()
    var model = Model {}, taken = List<(Int, Int)>(), unsent = 0
    var now = -1500  // March begins partway through.
    for action in actions + [Action.send] {
      match action {
        :take_samples(pause, voltage, repeats) => for _ in 0..repeats {
          now += pause.ms
          taken.push((now, voltage.mv))
        }
        :send | :resend_all => {
          batch = taken[if action is :send { unsent } else { 0 }..]
          expect upload(station, batch).status() == 200
          for (ms, mv) in batch { model.receive(ms, mv) }
          unsent = taken.size
        }
        :lose => unsent = taken.size
        :restart => {
          kill()
          start([])
        }
      }
    }

    expect_same(olga, model)
  })
}
