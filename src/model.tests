// Compares the whole server with a slow model that keeps every sample. The model is written from
// SPEC.md, NOTES.md and README.md, and calls none of the program's code. Its times are microseconds
// from the start of March.
import json
import server/scenarios { TestClient, kill, start }
import ./main {
  add_station, issue_key, set_offset, set_up, sheet_rows, start_of_march, try_add_dock, week,
  with_server,
}

with scenarios

table Rule | high_mv: Int | low_mv: Int | hold_ms: Int | max_gap_ms: Int {
  usual    | 3000         | 1000        | 200          | 500
  strict   | 3001         | 999         | 300          | 100
  instant  | 2999         | 1001        | 0            | 900
}

fn Rule.as_json(self) -> Text {
  json.object()
    .put("high_mv", @high_mv)
    .put("low_mv", @low_mv)
    .put("hold_ms", @hold_ms)
    .put("max_gap_ms", @max_gap_ms)
    .finish()
}

// These lie on and around the rules' thresholds.
table Voltage | mv: Int {
  highest     | 3002
  just_high   | 3001
  on_high     | 3000
  on_low      | 1000
  just_low    | 999
  lowest      | 998
}

type Pause = tick | short | almost_hold | longest | gap

fn Pause.micros(self, rule: Rule) -> Int {
  match self {
    :tick => 1
    :short => 100_000
    :almost_hold => 199_999
    :longest => rule.max_gap_ms * 1000
    :gap => rule.max_gap_ms * 1000 + 1
  }
}

// Some of these fit inside a hold or an allowed pause, and some don't.
table Offset | ms: Int {
  far_back   | -86_400_000
  back       | -700
  just_back  | -100
  zero       | 0
  just_ahead | 100
  ahead      | 700
  far_ahead  | 3_600_000
}

// ## The model of one dock

// `rule_number` counts the changes of rule before this reading, and `state` is the dock's after it.
data Reading {
  at: Int,
  mv: Int,
  rule: Rule,
  rule_number: Int,
  follows_gap: Bool = false,
  state: Text = "unknown",
}

data Model {
  rule: Rule = :usual,
  rule_number: Int = 0,
  readings: List<Reading> = [],  // In time order.
  events: List<(Text, Int)> = [],
  spared: List<Int> = [],  // By each revision.
  offset: Offset = :zero,
  closed_until: Int? = none,
  offsets: Map<Int, Offset> = Map(),  // By each stamp that has been sent.
}

// A stamp that has been sent is its own next, so it's never given two times.
fn Model.time_for(edit self, stamp: Int) -> Int {
  next = @offsets.keys().filter(sent => sent >= stamp).min()
  offset = if next is some(sent) { @offsets[sent] } else { @offset }
  @offsets[stamp] = offset
  stamp + offset.ms * 1000
}

fn Model.state(self) -> Text { @readings.last()?.state else "unknown" }

fn Model.set_rule(edit self, rule: Rule) {
  if rule != @rule { @rule_number += 1 }
  @rule = rule
}

fn Model.set_offset(edit self, offset: Offset) {
  if offset != @offset { @closed_until = @readings.last()?.at }
  @offset = offset
}

fn has_held(readings: [Reading], is_past: fn(Int) -> Bool) -> Bool {
  now = readings[readings.size - 1]
  for reading in reverse readings {
    if reading.rule_number != now.rule_number or not is_past(reading.mv) { return false }
    if now.at - reading.at >= now.rule.hold_ms * 1000 { return true }
    if reading.follows_gap { return false }
  }

  false
}

// Works out the gaps, the states and the events from the very first reading.
fn Model.read_all(edit self) {
  @events = []
  var state = "unknown"
  for i in 0..@readings.size {
    Reading { at, rule, .. } = @readings[i]
    last = @readings.get(i - 1)?.at else at
    @readings[i].follows_gap = at - last > rule.max_gap_ms * 1000
    if @readings[i].follows_gap and state != "unknown" {
      state = "unknown"
      @events.push(("unknown", last))
    }

    if state != "attached" and has_held(@readings[..i + 1], voltage => voltage > rule.high_mv) {
      state = "attached"
      @events.push(("attach", at))
    } else if state != "detached"
        and has_held(@readings[..i + 1], voltage => voltage < rule.low_mv) {
      state = "detached"
      @events.push(("detach", at))
    }

    @readings[i].state = state
  }
}

type Fate = new | late | lost | ignored

const week_micros = week * 1_000_000

// `last_added` is the time of the last sample that this one's batch added.
fn Model.receive(edit self, at: Int, mv: Int, last_added: Int?) -> Fate {
  i = @readings.find_where(reading => reading.at >= at) else {
    @readings.push(Reading { at, mv, rule: @rule, rule_number: @rule_number })
    @read_all()
    return :new
  }

  next = @readings[i]
  if next.at == at { return :ignored }
  is_unseen = i == 0 or next.follows_gap
  is_recent = @readings[@readings.size - 1].at - at <= week_micros
  is_open = @closed_until is not some(end) or at > end
  if not (is_recent and is_open and (is_unseen or @readings[i - 1].at == last_added)) {
    return if is_unseen { :lost } else { :ignored }
  }

  @readings.insert(i, Reading { at, mv, rule: next.rule, rule_number: next.rule_number })
  @read_all()
  :late
}

// Adds up the time from each sample to the next, and not from events as the program does.
fn Model.micros_in(self, state: Str, from: Int, to: Int) -> Int {
  var total = 0
  for i in 1..@readings.size {
    (earlier, later) = (@readings[i - 1], @readings[i])
    if earlier.state == state and not later.follows_gap {
      total += max(min(later.at, to) - max(earlier.at, from), 0)
    }
  }

  total
}

// ## The comparison

// These are in the sheet's order. The first two share a station.
table DockName | id: Int | station_id: Int | row_start: Str {
  a            | 1       | 1               | "1 | Bay 1 | A"
  b            | 2       | 1               | "2 | Bay 1 | B"
  c            | 3       | 2               | "3 | Bay 2 | A"
}

type Repeats = Int where 1 <= it <= 3

type Order = oldest_batch | newest_batch | all_backward

type Action =
  | take_samples(Pause, Voltage, Repeats)
  | set_clock_back(Pause, Repeats)
  | set_clock_back_a_week
  | send
  | hold_back
  | send_held_back(Order)
  | resend_all
  | set_rule(Rule)
  | set_offset(Offset)
  | poll
  | restart

type Actions = List<Action> where it.size <= 24

// A dock as its station and a dashboard see it. Its clock starts so that March begins partway
// through.
data TestedDock {
  name: DockName,
  station: TestClient,
  model: Model = Model {},
  now: Int = -1_000_000,
  taken: List<(Int, Int)> = [],
  first_unsent: Int = 0,
  held_back: List<List<(Int, Int)>> = [],
  shown: List<(Text, Text)> = [],
  revision: Int = 0,
}

fn time_of(micros: Int) -> Text { "{start_of_march() + 1us * micros}" }

fn in_seconds(micros: Int) -> Text {
  fraction = (micros % 1_000_000).zero_pad(6)
  "{micros / 1_000_000}.{fraction}".trim_end_chars("0").trim_suffix(".")
}

fn count_same(a: [(Text, Int)], b: [(Text, Int)]) -> Int {
  for i in 0..a.size {
    if b.get(i) != a[i] { return i }
  }

  a.size
}

// The dashboard asks for one page, and returns whether there's more.
fn TestedDock.poll(edit self, viewer: TestClient) -> Bool {
  page = viewer.get("/docks/{@name.id}/events?after={@shown.size}&revision={@revision}&limit=2")
  kept = page.int_at("kept")
  expect kept == ([@shown.size] + @model.spared[@revision..]).min()

  @revision = page.int_at("revision")
  @shown.truncate(kept)
  for i in 0..page.int_at("items.size") {
    @shown.push((page.text_at("items.{i}.kind"), page.text_at("items.{i}.at")))
  }

  expect @revision == @model.spared.size
  expect @shown == @model.events[..@shown.size].map(((kind, at)) => (kind, time_of(at)))
  has_more = page.json_at("has_more") == "true"
  expect has_more == (@shown.size < @model.events.size)
  has_more
}

fn TestedDock.send(edit self, batch: [(Int, Int)]) {
  before = @model
  var fates = List<Fate>(), last_added: Int? = none
  corrected = batch.map(((stamp, mv)) => (@model.time_for(stamp), mv))
  for (at, mv) in corrected {
    fate = @model.receive(at, mv, last_added)
    if fate is :new | :late { last_added = at }
    fates.push(fate)
  }

  same = count_same(before.events, @model.events)
  if same < before.events.size { @model.spared.push(same) }

  samples = batch.map(((at, mv)) => "\{\"at\":\"{time_of(at)}\",\"mv\":{mv}}").join(",")
  receipt = @station.post("/docks/{@name.id}/samples", "\{\"samples\":[{samples}]}")
  accepted = @model.readings.size - before.readings.size
  expect receipt.int_at("accepted") == accepted
    and receipt.int_at("ignored") == batch.size - accepted
  expect receipt.int_at("late") == fates.count(fate => fate == :late)
  expect receipt.int_at("lost") == fates.count(fate => fate == :lost)
  expect receipt.int_at("new_events") == @model.events.size - before.events.size

  // No time that was counted has changed, and the same batch again would add nothing.
  for i in 1..before.readings.size {
    (earlier, later) = (before.readings[i - 1], before.readings[i])
    if earlier.state != "unknown" and not later.follows_gap {
      expect @model.micros_in(earlier.state, earlier.at, later.at) == later.at - earlier.at
    }
  }

  for (at, mv) in corrected { expect @model.receive(at, mv, none) is :lost | :ignored }
}

fn TestedDock.send_from(edit self, first: Int) {
  @send(copy @taken[first..])
  @first_unsent = @taken.size
}

fn TestedDock.act(edit self, operator: TestClient, action: Action) {
  match action {
    :take_samples(pause, voltage, repeats) => for _ in 0..repeats {
      @now += pause.micros(@model.rule)
      @taken.push((@now, voltage.mv))
    }
    :set_clock_back(pause, repeats) => @now -= repeats * pause.micros(@model.rule)
    :set_clock_back_a_week => @now -= week_micros
    :send => @send_from(@first_unsent)
    :resend_all => @send_from(0)
    :hold_back => {
      @held_back.push(@taken[@first_unsent..])
      @first_unsent = @taken.size
    }
    :send_held_back(:oldest_batch) => if not @held_back.is_empty() { @send(@held_back.remove(0)) }
    :send_held_back(:newest_batch) => if @held_back.pop() is some(batch) { @send(batch) }
    :send_held_back(:all_backward) => @send(@held_back.flat_map(batch => batch).reversed())
    :set_rule(rule) => {
      expect operator.put("/docks/{@name.id}/rule", rule.as_json()).status() == 200
      @model.set_rule(rule)
    }
    :set_offset(offset) => set_offset(operator, offset.ms, @name.station_id)
    :poll => _ = @poll(operator)
    :restart => {
      kill()
      start([])
    }
  }
}

fn TestedDock.expect_same(self, viewer: TestClient) {
  shown = viewer.get("/docks/{@name.id}")
  expect shown.text_at("state") == @model.state() and shown.json_at("rule") == @model.rule.as_json()
  expect shown.int_at("event_count") == @model.events.size
  expect shown.int_at("revision") == @model.spared.size
  expect shown.json_at("last_sample_at")
    == (@model.readings.last().map(reading => json.quote(time_of(reading.at))) else "null")

  listed = viewer.get("/docks/{@name.id}/events")
  expect listed.int_at("items.size") == @model.events.size
  for i, (kind, at) in @model.events {
    expect listed.int_at("items.{i}.number") == i + 1
    expect listed.text_at("items.{i}.kind") == kind
      and listed.text_at("items.{i}.at") == time_of(at)
  }
}

fn TestedDock.sheet_row(self, from: Int, to: Int) -> Text {
  (docked, empty) = (@model.micros_in("attached", from, to), @model.micros_in("detached", from, to))
  "{@name.row_start} | " + [docked, empty, to - from - docked - empty].map(in_seconds).join(" | ")
}

// The docks take turns to do their next action.
fn compare(a: [Action], b: [Action], c: [Action]) {
  with_server(() => {
    (olga, station) = set_up()
    expect try_add_dock(olga, 1, "B").status() == 201
    expect try_add_dock(olga, add_station(olga, "Bay 2"), "A").status() == 201
    var docks = [
      TestedDock { name: :a, station },
      TestedDock { name: :b, station },
      TestedDock { name: :c, station: issue_key(olga, 2) },
    ]

    for turn in 0..=max(a.size, max(b.size, c.size)) {
      for i, actions in [a, b, c] {
        if turn > actions.size { continue }
        action = actions.get(turn) else :send
        docks[i].act(olga, action)
        :set_offset(offset) = action else continue
        station_id = docks[i].name.station_id
        for edit dock in docks {
          if dock.name.station_id == station_id { dock.model.set_offset(offset) }
        }
      }
    }

    for edit dock in docks {
      dock.expect_same(olga)
      while dock.poll(olga) {}
    }

    day = 86_400_000_000
    for (month, from, to) in [("2027-02", -28 * day, 0), ("2027-03", 0, 31 * day)] {
      expect sheet_rows(olga, month) == docks.map(dock => dock.sheet_row(from, to))
    }
  })
}

test "the server agrees with a model that keeps every sample" (a: Actions, b: Actions, c: Actions) {
  set_time_limit(5m)
  compare(a, b, c)
}

// Generated actions seldom put a new rule just where it matters. Here it comes during a hold,
// during a pause that only some rules allow, and between a batch and its resend.
test "the server agrees with the model across each change of rule" {
  (first, second) = (each(Rule.all), each(Rule.all))
  opening: List<Action> = [
    :set_rule(first),
    :take_samples(:tick, :on_high, 1),
    :take_samples(:longest, :highest, 3),
    :take_samples(:short, :highest, 2),
  ]
  change: List<Action> = [:send, :set_rule(second)]
  closing: List<Action> = [
    :take_samples(:short, :lowest, 3),
    :take_samples(:short, :lowest, 2),
    :take_samples(:almost_hold, :highest, 2),
    :send,
    :take_samples(:gap, :highest, 1),
    :take_samples(:longest, :highest, 3),
  ]

  compare(
    opening + [Action.take_samples(:short, :lowest, 2)] + change + closing,
    opening + change + [Action.take_samples(:longest, :highest, 1)] + closing,
    opening
      + [Action.send, :take_samples(:longest, :highest, 1)]
      + change[1..]
      + [Action.resend_all]
      + closing,
  )
}

// Generated actions seldom come within a microsecond of a hole's ends, or split one run two ways.
test "the server agrees with the model around a hole, wherever the batch is split" {
  run: List<Action> = [
    :take_samples(:tick, :highest, 1),
    :set_clock_back(:tick, 2),
    :take_samples(:tick, :lowest, 3),
    :take_samples(:gap, :highest, 1),
    :set_clock_back(:gap, 1),
    :set_clock_back(:tick, 1),
    :take_samples(:tick, :lowest, 2),
    :take_samples(:longest, :highest, 1),
    :set_clock_back(:tick, 2),
    :take_samples(:tick, :highest, 3),
    :take_samples(:longest, :highest, 1),
    :set_clock_back(:short, 2),
    :take_samples(:short, :lowest, 3),
  ]

  cut = each(1, 3, 4, 7, 8, 11)
  compare(
    run + [Action.send, :resend_all],
    run[..cut] + [Action.send] + run[cut..],
    run.flat_map(action => [action, :send]),
  )
}

// Generated actions seldom leave several gaps and then fill them. Here the second run of samples
// that's sent in time is too short for a hold, and a new rule may come on either side of it.
test "the server agrees with the model as gaps are filled in any order" {
  set_time_limit(5m)
  (order, voltage) = (each(Order.all), each(Voltage.highest, :lowest))
  in_time: List<Action> = [:take_samples(:short, :highest, 2), :send]
  backlog: List<Action> = [
    :take_samples(:longest, :lowest, 2),
    :hold_back,
    :take_samples(:short, voltage, 3),
    :take_samples(:tick, :highest, 1),
    :hold_back,
  ]
  change: List<Action> = [:set_rule(:strict), :set_rule(each(Rule.usual, :instant))]
  fill: List<Action> = [:poll, :poll, :send_held_back(order), :send_held_back(order)]
  catch_up = fill + fill + [Action.resend_all]

  compare(
    backlog + in_time + backlog + in_time + backlog + in_time + catch_up + in_time,
    in_time + backlog + change + in_time + backlog + in_time + in_time + catch_up,
    in_time + backlog + in_time + change + backlog + in_time + change + catch_up + in_time,
  )
}

// Generated actions seldom change an offset twice with a backlog on each side. Dock b only has its
// station's changes, and dock c's clock is set back across its eras.
test "the server agrees with the model across changes of offset" {
  set_time_limit(5m)
  (first, second) = (each(Offset.all), each(Offset.back, :zero, :just_ahead))
  in_time: List<Action> = [:take_samples(:short, :highest, 3), :send]
  backlog: List<Action> = [:take_samples(:longest, :lowest, 2), :hold_back]
  era = backlog + in_time + backlog + in_time
  fill: List<Action> = [:resend_all, :send_held_back(:all_backward), :resend_all]
  step_back: List<Action> = [:set_clock_back(:longest, 3), :set_clock_back(:longest, 3)]

  compare(
    era + [Action.set_offset(first)] + era + [Action.set_offset(second)] + in_time + fill,
    in_time + era + era + fill + in_time,
    era
      + [Action.set_offset(second)]
      + step_back
      + step_back
      + era
      + era
      + [Action.set_offset(first)]
      + fill,
  )
}
