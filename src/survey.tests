import ./report { Report }
import ./samples { batch, minute }

fn survey_of(reports: [Report], now: Moment) -> Survey {
  var counted = Tally.new()
  for each in reports { _ = counted.add(each) }
  Survey.of("b1", counted, now)
}

test "a branch that two workers each reached once has been seen twice" {
  found = survey_of(
    [batch("ann", 1, [("a", 1), ("b", 1)]), batch("bob", 2, [("a", 1), ("c", 3)])],
    minute(2),
  )
  expect (found.branches, found.once, found.twice) == (3, 1, 1)
  expect found.inputs == 12_000 and found.last_discovery == minute(2)
}

test "the pace is that of the running workers' latest batches" {
  reports = [
    Report { ..batch("ann", 9, []), inputs: 600 },
    batch("ann", 8, []),
    batch("bob", 5, []),
  ]
  expect survey_of(reports, minute(9)).pace == 110.0
  expect survey_of(reports, minute(9) + 1s).pace == 10.0
}

test "a run that has stopped keeps the pace that it ended with" {
  found = survey_of([batch("ann", 9, []), batch("bob", 8, []), batch("cy", 1, [])], minute(900))
  expect not found.is_live and found.pace == 200.0
}

test "a report from the far future doesn't keep a run alive, or hide the other workers" {
  found =
    survey_of([batch("ann", 1, []), batch("bob", 1, []), batch("cy", 50_000_000, [])], minute(900))
  expect not found.is_live and found.pace == 200.0
}

test "a worker that tries no inputs isn't running" {
  found = survey_of([batch("ann", 1, []), Report { ..batch("ann", 2, []), inputs: 0 }], minute(2))
  expect not found.is_live and found.pace == 0.0
}
