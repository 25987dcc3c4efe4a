import ./main { high, low, middle }

const usual = Rule { high_mv: 3000, low_mv: 1000, hold_ms: 200, max_gap_ms: 500 }

// Each reading is a time in milliseconds and a voltage.
fn samples_of(readings: [(Int, Int)]) -> List<Sample> {
  readings.map(((ms, mv)) => Sample { at: Moment.from_ms(ms), mv })
}

fn events_of(readings: [(Int, Int)], rule: Rule = usual) -> Text {
  var contact = Contact {}
  events = contact.read_batch(rule, samples_of(readings)).events
  events.map(event => "{event.kind.name} {event.at.ms()}").join(", ")
}

test "an event comes with the sample that completes the hold" {
  expect events_of([(0, high), (199, high)]) == ""
  expect events_of([(0, high), (199, high), (200, high), (300, high)]) == "attach 200"
  expect events_of([(0, low), (200, low), (300, high), (500, high)]) == "detach 200, attach 500"
}

test "a bounce starts the hold again" {
  bounce = each(low, middle, 3000)
  expect events_of([(0, high), (100, bounce), (200, high), (399, high), (400, high)])
    == "attach 400"
}

test "a voltage on or between the thresholds changes nothing" {
  mv = each(1000, middle, 3000)
  expect events_of([(0, mv), (400, mv)]) == ""
  expect events_of([(0, high), (200, high), (300, mv), (700, mv)]) == "attach 200"
  expect events_of([(0, low), (200, low), (300, mv), (700, mv)]) == "detach 200"
}

test "a gap is longer than the allowed interval, and dates from the sample before it" {
  expect events_of([(0, high), (200, high), (700, high)]) == "attach 200"
  expect events_of([(0, high), (200, high), (300, high), (801, high)]) == "attach 200, unknown 300"
}

test "a hold doesn't reach across a gap" {
  expect events_of([(0, high), (501, high), (700, high), (701, high)]) == "attach 701"
}

test "after a gap, a dock is only known again once the voltage has held" {
  expect events_of([(0, high), (200, high), (9000, middle), (20_000, high), (20_200, high)])
    == "attach 200, unknown 200, attach 20200"
}

test "with no hold time, one sample can end a gap and attach" {
  expect events_of([(0, low), (9000, high)], Rule { ..usual, hold_ms: 0 })
    == "detach 0, unknown 0, attach 9000"
}

test "a sample that's no newer than the newest isn't read" {
  expect events_of([(100, high), (100, low), (50, low), (300, high)]) == "attach 300"
}

test "the longest hold and interval don't overflow" {
  rule = Rule { ..usual, hold_ms: Int.max_value(), max_gap_ms: Int.max_value() }
  ends = [-(1 << 59), 1 << 59].map(micros => Sample {
    at: Moment.checked_from_micros(micros) else panic("that's a Moment"),
    mv: high,
  })

  var contact = Contact {}
  expect contact.read_batch(rule, ends).events.is_empty()
}

test "a resent batch adds nothing, even with samples of the next one" {
  batch = samples_of([(0, high), (200, high), (900, low), (1000, low)])
  var contact = Contact {}
  expect contact.read_batch(usual, batch).events.size == 2
  before = contact
  expect contact.read_batch(usual, batch).events.is_empty() and contact == before
  expect contact.read_batch(usual, batch + samples_of([(1100, low)])).events
    == [Event { kind: :detach, at: Moment.from_ms(1100) }]
}

test "a hole ends at the first sample and after each gap, even one that gives no event" {
  var contact = Contact {}
  readings = [(100, middle), (600, middle), (1101, middle), (700, middle), (1102, middle)]
  outcome = contact.read_batch(usual, samples_of(readings))
  expect outcome.events.is_empty() and outcome.not_new == [Moment.from_ms(700)]
  expect outcome.holes.map(hole => (hole.starts_at?.ms(), hole.ends_at.ms()))
    == [(none, 100), (some(600), 1101)]
}

test "an opening's samples are kept until its hold is over or broken" {
  readings = [
    (0, high),
    (100, high),
    (199, high),
    (200, high),
    (300, high),
    (1000, low),
    (1050, low),
    (1100, middle),
    (1150, low),
    (1200, low),
    (2000, middle),
    (2050, high),
    (2100, high),
  ]

  var contact = Contact {}
  openings = contact.read_batch(usual, samples_of(readings)).openings
  expect openings.map(kept => (kept.hole_ends_at.ms(), kept.sample.at.ms()))
    == [(0, 100), (0, 199), (1000, 1050)]
}
