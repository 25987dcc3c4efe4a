import ./debounce { Kind }

fn last_entry(events: [(Kind, Int)]) -> Entry? {
  var latest: Entry? = none
  for (kind, seconds) in events {
    latest = entry_after(latest, Event { kind, at: Moment.from_seconds(seconds) })
  }

  latest
}

test "time counts toward the state that the last event gave, unless that's unknown" {
  end = Moment.from_seconds(100)
  expect totals_at(none, end) == Totals {}
  expect totals_at(last_entry([(:attach, 10)]), end) == Totals { docked: 90s }
  expect totals_at(last_entry([(:attach, 10), (:detach, 30)]), end)
    == Totals { docked: 20s, empty: 70s }
  expect totals_at(last_entry([(:attach, 10), (:unknown, 30), (:attach, 95)]), end)
    == Totals { docked: 25s }
}
