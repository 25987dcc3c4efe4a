import ./debounce { Rule }
import ./main { high, low, middle }

table Setting | hold_ms: Int | max_gap_ms: Int {
  usual       | 2000         | 3000
  slow        | 9000         | 2000
  instant     | 0            | 1000
}

fn Setting.rule(self) -> Rule {
  Rule { high_mv: 3000, low_mv: 1000, hold_ms: @hold_ms, max_gap_ms: @max_gap_ms }
}

table Voltage | mv: Int {
  above       | high
  between     | middle
  below       | low
}

type Seconds = Int where 1 <= it <= 4
type Repeats = Int where 1 <= it <= 5

// Some samples, each after the same pause. Those that come in time may follow a new rule.
data Run { pause: Seconds, voltage: Voltage, repeats: Repeats, is_withheld: Bool, set: Setting? }

data Reading { sample: Sample, is_withheld: Bool, new_rule: Rule? }

fn readings_of(runs: [Run]) -> List<Reading> {
  var readings = List<Reading>(), seconds = 0
  for run in runs {
    for i in 0..run.repeats {
      seconds += run.pause
      readings.push(Reading {
        sample: Sample { at: Moment.from_seconds(seconds), mv: run.voltage.mv },
        is_withheld: run.is_withheld,
        new_rule: if i == 0 and not run.is_withheld { run.set?.rule() } else { none },
      })
    }
  }

  readings
}

// Reads the samples in time order. Each that isn't withheld comes with the late ones just before
// it.
fn read_in_order(first: Setting, readings: [Reading], late: [Sample]) -> (Contact, Outcome) {
  var contact = Contact {}, all = Outcome {}, rule = first.rule(), waiting = List<Sample>()
  for reading in readings {
    if not reading.is_withheld or late.has(reading.sample) { waiting.push(reading.sample) }
    if reading.is_withheld { continue }
    if reading.new_rule is some(new_rule) {
      rule = new_rule
      contact.drop_holds()
    }

    outcome = contact.read_batch(rule, replace(edit waiting, []))
    all.events.extend(outcome.events)
    all.holes.extend(outcome.holes)
    all.openings.extend(outcome.openings)
  }

  (contact, all)
}

fn is_in(hole: Hole, sample: Sample) -> Bool {
  sample.at < hole.ends_at and (hole.starts_at is not some(start) or start < sample.at)
}

fn expect_as_in_time(first: Setting, runs: [Run]) {
  readings = readings_of(runs)
  (contact, before) = read_in_order(first, readings, [])
  late = readings
    .map(reading => reading.sample)
    .filter(sample => before.holes.any(hole => is_in(hole, sample)))
  (expected_contact, expected) = read_in_order(first, readings, late)

  var loaded = List<Hole>(), follows_filled = false
  for hole in before.holes {
    is_filled = late.any(sample => is_in(hole, sample))
    if is_filled or follows_filled { loaded.push(hole) }
    follows_filled = is_filled
  }

  var refilled = copy contact
  by_hole = group_by_hole(loaded.map(hole => hole.ends_at), late.reversed())
  found = refill(edit refilled, fillings_of(loaded, by_hole, before.openings), before.events)
  expect found.events == expected.events and refilled == expected_contact

  holes = before.holes.filter(hole => not loaded.has(hole)) + found.holes
  expect holes.sorted_by(hole => hole.ends_at) == expected.holes
  openings = found.openings
    + before.openings.filter(kept => not loaded.any(hole => hole.ends_at == kept.hole_ends_at))
  expect openings.sorted_by(kept => kept.sample.at) == expected.openings
}

test "filling holes leaves just what the samples would have in time order" (
  first: Setting,
  runs: List<Run>,
) {
  expect_as_in_time(first, runs)
}

test "a hold runs on through two filled gaps, unless a voltage or a new rule breaks it" {
  on_time = Run { pause: 1, voltage: :above, repeats: 2, is_withheld: false, set: none }
  withheld = Run { ..on_time, repeats: each(2, 3), is_withheld: true }
  second = Run { ..on_time, voltage: each(Voltage.all), set: each(none, some(Setting.slow)) }
  last = Run { ..on_time, repeats: each(1, 5), pause: each(1, 3) }
  expect_as_in_time(:slow, [on_time, withheld, second, withheld, on_time, last])
}
