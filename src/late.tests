import ./main { week }

fn hole(start: Int?, end: Int, max_gap_ms: GapMs? = 5000) -> Span {
  Span {
    starts_at: start.map(seconds => Moment.from_seconds(seconds)),
    ends_at: Moment.from_seconds(end),
    max_gap_ms,
  }
}

// Returns the times that are late, and how many are lost. All are in seconds.
fn chosen(newest: Int, holes: [Span], times: [Int], closed_until: Int? = none) -> (List<Int>, Int) {
  samples = times.map(seconds => Sample { at: Moment.from_seconds(seconds), mv: 0 })
  closed = ClosedPast { until: closed_until.map(seconds => Moment.from_seconds(seconds)) }
  choice = choose(Moment.from_seconds(newest), closed, holes, samples)
  (choice.late.map(sample => sample.at.seconds()), choice.lost)
}

test "a sample is late if it's strictly inside a gap, or before the first sample" {
  holes = [hole(none, 10), hole(20, 40)]
  expect chosen(50, holes, [10, 15, 20, 40, 45, 50, 51]) == ([], 0)
  expect chosen(50, holes, [39, 21, 9, 9, 21]) == ([39, 21, 9], 0)
}

test "a batch can fill a gap to its very end, but only going forward" {
  expect chosen(50, [hole(20, 30)], [24, 27, 28, 29, 30]) == ([24, 27, 28, 29], 0)
  expect chosen(50, [hole(20, 30)], [27, 29, 28, 22, 21]) == ([27, 29, 22], 0)
}

test "an allowed pause stays open past an ignored sample, and not past one that's taken" {
  holes = [hole(0, 10), hole(20, 30)]
  expect chosen(50, holes, [27, 45, 28]) == ([27, 28], 0)
  expect chosen(50, holes, [27, 51, 28]) == ([27], 0)
  expect chosen(50, holes, [27, 5, 28]) == ([27, 5], 0)
}

test "what's left of a gap is judged by the gap's own rule" {
  expect chosen(50, [hole(20, 30)], [25, 23]) == ([25], 0)
  expect chosen(50, [hole(20, 30, 1000)], [25, 23]) == ([25, 23], 0)
}

test "a sample is lost if it's over 7 days older than the newest so far" {
  holes = [hole(0, 200)]
  expect chosen(week + 100, holes, [99, 100, 150, week + 160, 159, 160]) == ([100, 150, 160], 2)
}

test "a sample is lost if it's in a gap at its turn, even one that the batch then closes" {
  expect chosen(week + 100, [hole(98, 200)], [99, 100, 99]) == ([100], 1)
}

test "a sample is lost if it's in a hole in the closed past" {
  holes = [hole(none, 10), hole(20, 30), hole(40, 50)]
  expect chosen(50, holes, [5, 15, 29, 40, 41], closed_until: 40) == ([41], 2)
}

test "a hole from an older build isn't filled" {
  expect chosen(50, [hole(none, 10, none), hole(20, 40, none)], [5, 30, 15]) == ([], 2)
}
