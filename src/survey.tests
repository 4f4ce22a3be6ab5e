import ./report { Count, Report }
import ./samples { Sketch, batch, minute }

fn survey_of(reports: [Report], now: Moment) -> Survey {
  var counted = Tally.new()
  for each in reports { _ = counted.add(each) }
  Survey.of("b1", counted, now)
}

test "a branch that two workers each reached once has been seen twice" {
  found = survey_of(
    [batch("ann", 1, [("a", 1), ("b", 1)]), batch("bob", 2, [("a", 1), ("c", 3)])],
    minute(2),
  )
  expect (found.discoveries.size, found.once, found.twice) == (3, 1, 1)
  expect found.inputs == 12_000
  expect found.discoveries.map(each => (each.branch, each.at, each.only_worker))
    == [("c", minute(2), "bob"), ("a", minute(1), none), ("b", minute(1), "ann")]
}

test "the pace is that of the running workers' latest batches" {
  reports = [
    Report { ..batch("ann", 9, []), inputs: 600 },
    batch("ann", 8, []),
    batch("bob", 5, []),
  ]
  expect survey_of(reports, minute(9)).pace == 110.0
  expect survey_of(reports, minute(9) + 1s).pace == 10.0
}

test "a run that has stopped keeps the pace that it ended with" {
  found = survey_of([batch("ann", 9, []), batch("bob", 8, []), batch("cy", 1, [])], minute(900))
  expect not found.is_live and found.pace == 200.0
}

test "a report from the far future doesn't keep a run alive, or hide the other workers" {
  found =
    survey_of([batch("ann", 1, []), batch("bob", 1, []), batch("cy", 50_000_000, [])], minute(900))
  expect not found.is_live and found.pace == 200.0
}

test "a worker that tries no inputs isn't running" {
  found = survey_of([batch("ann", 1, []), Report { ..batch("ann", 2, []), inputs: 0 }], minute(2))
  expect not found.is_live and found.pace == 0.0
}

// A worker's one batch, which lasts this long and ends at minute 6000.
fn shift(worker: Str, took: Duration, hits: [(Str, Count)]) -> Report {
  Report { ..batch(worker, 6000, hits), took }
}

fn advice_for(reports: [Report]) -> List<(Text, Advice)> {
  survey_of(reports, minute(6000)).workers.map(worker => (worker.standing.name, worker.advice))
}

test "workers are ranked by what they alone reached, and one that only repeats is stopped" {
  expect advice_for([
    shift("ann", 1h, [("a", 9)]),
    shift("bob", 1h, [("a", 9), ("b", 9)]),
    shift("cy", 1h, [("a", 9), ("c", 1), ("d", 1), ("e", 1)]),
    shift("di", 1h, [("f", 1), ("g", 2)]),
  ]) == [("cy", :promising), ("di", :promising), ("bob", :distinct), ("ann", :repeating)]
}

test "a rare branch is worth less from a worker that took much longer" {
  expect advice_for([shift("ann", 9h, [("a", 1), ("b", 1)]), shift("bob", 1h, [("c", 1)])])
    == [("ann", :distinct), ("bob", :promising)]
}

test "of two workers that only repeat each other, the quicker is kept" {
  expect advice_for([
    shift("ann", 2h, [("a", 9)]),
    shift("bob", 1h, [("a", 9)]),
    shift("cy", 1h, [("b", 9)]),
  ]) == [("cy", :distinct), ("ann", :repeating), ("bob", :needed)]
}

test "one broad worker is kept in place of two narrow ones" {
  expect advice_for([
    shift("ann", 1h, [("a", 9)]),
    shift("bob", 1h, [("a", 9), ("b", 9)]),
    shift("cy", 1h, [("b", 9)]),
  ]) == [("ann", :repeating), ("bob", :needed), ("cy", :repeating)]
}

test "a worker that's silent, or dated far ahead, stands in for nobody" {
  gone = batch("ann", each(1, 50_000_000), [("a", 9)])
  expect advice_for([gone, shift("bob", 1h, [("a", 9)]), shift("cy", 1h, [("b", 9)])])
    == [("cy", :distinct), ("ann", :silent), ("bob", :needed)]
}

test "the last worker isn't stopped, even if nothing has been reached" {
  expect advice_for([shift("ann", 1h, []), shift("bob", 1h, [])])
    == [("ann", :needed), ("bob", :repeating)]
}

test "a new worker gets five minutes, and a tenth of the longest time" {
  (veteran, trial) = each((20m, 5m), (90h, 9h))
  ann = shift("ann", veteran, [("a", 9)])
  expect advice_for([ann, shift("bob", trial - 1s, [])])[1] == ("bob", :untried)
  expect advice_for([ann, shift("bob", trial, [])])[1] == ("bob", :repeating)
}

// A build only exists once it has a report.
type Sketches = List<Sketch> where it.size > 0

// Keeps the first report for each batch, as if they were all for one build.
fn distinct_reports(sketches: [Sketch]) -> List<Report> {
  var seen = Set<(Text, Int)>()
  sketches.map(sketch => sketch.report()).filter(next => seen.add((next.worker, next.batch)))
}

fn reached_by(reports: [Report], workers: [Text]) -> Set<Text> {
  own = reports.filter(each => workers.has(each.worker))
  Set.of(own.flat_map(each => each.hits.filter((_, count) => count > 0).keys()))
}

test "the order that reports arrive in makes no difference, and nor do repeats" (
  sketches: Sketches,
) {
  reports = distinct_reports(sketches)
  (forward, backward) =
    (survey_of(reports, minute(45)), survey_of(reports.reversed() + reports, minute(45)))
  expect forward == backward
}

test "the standings and the advice agree with the reports themselves" (sketches: Sketches) {
  reports = distinct_reports(sketches)
  workers = survey_of(reports, minute(45)).workers
  names = workers.map(worker => worker.standing.name)
  staying = workers
    .filter(worker => worker.standing.is_running and worker.advice != :repeating)
    .map(worker => worker.standing.name)
  for worker in workers {
    Standing { name, reached, alone, once, .. } = worker.standing
    own = reached_by(reports, [name])
    expect reached == own.size
    expect alone == own.difference(reached_by(reports, names.filter(other => other != name))).size
    expect once == own.count(branch => reports.sum(each => each.hits.get(branch) else 0) == 1)

    // Every worker here has had a fair trial, so it's stopped exactly when it can be spared.
    rest = staying.filter(other => other != name)
    can_be_spared = rest.size > 0 and reached_by(reports, rest).has_all(own)
    expect (worker.advice == :repeating) == (worker.standing.is_running and can_be_spared)
  }
}
