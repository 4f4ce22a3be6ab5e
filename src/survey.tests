import ./advice { Advice }
import ./report { Count, Report }
import ./samples { Sketch, Stints, batch, minute, reached_by, reports_of }
import ./screens { limit_of }
import ./standings { Standing }
import ./verdict { Verdict }

fn survey_of(reports: [Report], now: Moment) -> Survey {
  var counted = Tally.new()
  for each in reports { _ = counted.add(each) }
  Survey.of("b1", counted, Doubts.new(), now)
}

test "a branch that two workers each reached once has been seen twice" {
  found = survey_of(
    [batch("ann", 1, [("a", 1), ("b", 1)]), batch("bob", 2, [("a", 1), ("c", 3)])],
    minute(2),
  )
  expect (found.discoveries.size, found.once, found.twice) == (3, 1, 1)
  expect found.inputs == 12_000
  expect found.discoveries.map(each => (each.branch, each.at, each.only_worker))
    == [("c", minute(2), "bob"), ("a", minute(1), none), ("b", minute(1), "ann")]
}

test "the pace is that of the running workers' latest batches" {
  reports = [
    Report { ..batch("ann", 9, []), inputs: 600 },
    batch("ann", 8, []),
    batch("bob", 5, []),
  ]
  expect survey_of(reports, minute(9)).pace == 110.0
  expect survey_of(reports, minute(9) + 1s).pace == 10.0
}

test "a run that has stopped keeps the pace that it ended with" {
  found = survey_of([batch("ann", 9, []), batch("bob", 8, []), batch("cy", 1, [])], minute(900))
  expect not found.is_live and found.pace == 200.0
}

test "a report from the far future doesn't keep a run alive, or hide the other workers" {
  found =
    survey_of([batch("ann", 1, []), batch("bob", 1, []), batch("cy", 50_000_000, [])], minute(900))
  expect not found.is_live and found.pace == 200.0
}

test "if every report is from the future, the run is as of the last" {
  found = survey_of([batch("ann", 900, []), batch("bob", 500, [])], minute(1))
  expect not found.is_live and found.as_of == minute(900)
}

test "a worker may be quiet for three times its longest batch, plus a minute" {
  reports = [Report { ..batch("ann", 60, []), took: 1h }, batch("ann", 61, [])]
  expect survey_of(reports, minute(61 + 181)).is_live
  expect not survey_of(reports, minute(61 + 181) + 1us).is_live
}

test "a worker that tries no inputs isn't running" {
  found = survey_of([batch("ann", 1, []), Report { ..batch("ann", 2, []), inputs: 0 }], minute(2))
  expect not found.is_live and found.pace == 0.0
}

// A worker's one batch, which lasts this long and ends at minute 6000.
fn shift(worker: Str, took: Duration, hits: [(Str, Count)]) -> Report {
  Report { ..batch(worker, 6000, hits), took }
}

fn advice_for(reports: [Report]) -> List<(Text, Advice)> {
  survey_of(reports, minute(6000)).workers.map(worker => (worker.standing.name, worker.advice))
}

test "workers are ranked by what they alone reached, and one that only repeats is stopped" {
  expect advice_for([
    shift("ann", 1h, [("a", 9)]),
    shift("bob", 1h, [("a", 9), ("b", 9)]),
    shift("cy", 1h, [("a", 9), ("c", 1), ("d", 1), ("e", 1)]),
    shift("di", 1h, [("f", 1), ("g", 2)]),
  ]) == [("cy", :promising), ("di", :promising), ("bob", :distinct), ("ann", :repeating)]
}

test "a rare branch is worth less from a worker that took much longer" {
  expect advice_for([shift("ann", 9h, [("a", 1), ("b", 1)]), shift("bob", 1h, [("c", 1)])])
    == [("ann", :distinct), ("bob", :promising)]
}

test "of two workers that only repeat each other, the quicker is kept" {
  expect advice_for([
    shift("ann", 2h, [("a", 9)]),
    shift("bob", 1h, [("a", 9)]),
    shift("cy", 1h, [("b", 9)]),
  ]) == [("cy", :distinct), ("ann", :repeating), ("bob", :needed)]
}

test "one broad worker is kept in place of two narrow ones" {
  expect advice_for([
    shift("ann", 1h, [("a", 9)]),
    shift("bob", 1h, [("a", 9), ("b", 9)]),
    shift("cy", 1h, [("b", 9)]),
  ]) == [("ann", :repeating), ("bob", :needed), ("cy", :repeating)]
}

test "a worker that's silent, or dated far ahead, stands in for nobody" {
  gone = batch("ann", each(1, 50_000_000), [("a", 9)])
  expect advice_for([gone, shift("bob", 1h, [("a", 9)]), shift("cy", 1h, [("b", 9)])])
    == [("cy", :distinct), ("ann", :silent), ("bob", :needed)]
}

test "the last worker isn't stopped, even if nothing has been reached" {
  expect advice_for([shift("ann", 1h, []), shift("bob", 1h, [])])
    == [("ann", :needed), ("bob", :repeating)]
}

test "a new worker gets five minutes, and a tenth of the longest time" {
  (veteran, trial) = each((20m, 5m), (90h, 9h))
  ann = shift("ann", veteran, [("a", 9)])
  expect advice_for([ann, shift("bob", trial - 1s, [])])[1] == ("bob", :untried)
  expect advice_for([ann, shift("bob", trial, [])])[1] == ("bob", :repeating)
}

test "a silent worker sets neither the length of a trial nor the average to beat" {
  gone = Report { ..batch("ann", 1, [("a", 1), ("b", 1)]), took: each(1m, 30h) }
  expect advice_for([gone, shift("bob", 1h, [("c", 1)]), shift("cy", 1h, [])])
    == [("ann", :silent), ("bob", :promising), ("cy", :repeating)]
}

// A build only exists once it has a report.
type Sketches = List<Sketch> where it.size > 0

// Keeps the first report for each batch, as if they were all for one build.
fn distinct_reports(sketches: [Sketch]) -> List<Report> {
  var seen = Set<(Text, Int)>()
  sketches.map(sketch => sketch.report()).filter(next => seen.add((next.worker, next.batch)))
}

test "the order that reports arrive in makes no difference, and nor do repeats" (
  sketches: Sketches,
) {
  reports = distinct_reports(sketches)
  (forward, backward) =
    (survey_of(reports, minute(45)), survey_of(reports.reversed() + reports, minute(45)))
  expect forward == backward
}

test "the standings and the advice agree with the reports themselves" (sketches: Sketches) {
  reports = distinct_reports(sketches)
  workers = survey_of(reports, minute(45)).workers
  names = workers.map(worker => worker.standing.name)
  staying = workers
    .filter(worker => worker.standing.is_running and worker.advice != :repeating)
    .map(worker => worker.standing.name)
  for worker in workers {
    Standing { name, reached, alone, once, .. } = worker.standing
    own = reached_by(reports, [name])
    expect reached == own.size
    expect alone == own.difference(reached_by(reports, names.filter(other => other != name))).size
    expect once == own.count(branch => reports.sum(each => each.hits.get(branch) else 0) == 1)

    // Every worker here has had a fair trial, so it's stopped exactly when it can be spared.
    rest = staying.filter(other => other != name)
    can_be_spared = rest.size > 0 and reached_by(reports, rest).has_all(own)
    expect (worker.advice == :repeating) == (worker.standing.is_running and can_be_spared)
  }
}

// A slow model of the forecast, which works from the reports themselves.

// Returns the latest report of each worker that's running. Every batch here takes ten minutes.
fn running_at(reports: [Report], at: Moment) -> List<Report> {
  reports.filter(last => {
    not reports.any(other => other.worker == last.worker and other.ended > last.ended)
      and last.inputs > 0
      and last.ended >= at - 31m
  })
}

fn running_now_or_last(reports: [Report], now: Moment) -> List<Report> {
  running = running_at(reports, now)
  if running.size > 0 { return running }
  work = reports.filter(each => each.inputs > 0)
  running_at(work, work.map(each => each.ended).max() else now)
}

// How often this worker reached the branches that the whole build has seen so many times.
fn hits_on_seen(reports: [Report], worker: Str, times: Int) -> F64 {
  own = reports.filter(each => each.worker == worker)
  F64(
    own.sum(
      each => each.hits
        .map((branch, count) => {
          if reports.sum(other => other.hits.get(branch) else 0) == times { Int(count) } else { 0 }
        })
        .sum()
    )
  )
}

fn inputs_by(reports: [Report], worker: Str) -> F64 {
  F64(reports.filter(each => each.worker == worker).sum(each => each.inputs))
}

fn joint_pace(running: [Report]) -> F64 { running.sum(last => F64(last.inputs)) / 600.0 }

fn model_finds(reports: [Report], running: [Report], seconds: F64) -> F64 {
  var expected = 0.0
  for last in running {
    once = hits_on_seen(reports, last.worker, 1)
    if once == 0.0 { continue }
    growth = 1.0 - hits_on_seen(reports, last.worker, 2) / once
    stretch = (F64(last.inputs) / 600.0 * seconds / inputs_by(reports, last.worker)).log1p()
    expected += once * if growth > 0.0 { (growth * stretch).expm1() / growth } else { stretch }
  }

  expected
}

fn model_chance(reports: [Report], running: [Report], seconds: F64) -> F64 {
  expected = model_finds(reports, running, seconds)
  if expected > 0.0 { return -(-expected).expm1() }

  // The guess is that a find is as likely to come in any input, of those tried and those to come.
  more = joint_pace(running) * seconds
  more / (running.sum(last => inputs_by(reports, last.worker)) + more)
}

test "the forecast is that of the running workers, each by its own record and pace" (
  stints: Stints,
) {
  (reports, now) = (reports_of(stints), minute(each(60, 200)))
  running = running_now_or_last(reports, now)
  found = survey_of(reports, now)
  expect (found.forecast() is none) == running.is_empty()
  forecast = found.forecast() else return
  expect forecast.is_measured() == running.any(last => hits_on_seen(reports, last.worker, 1) > 0.0)
  next_input = model_chance(reports, running, 1.0 / joint_pace(running))
  expect (forecast.in_inputs().chance_within(1.0) / next_input).is_near(1.0, 1e-6)
  for seconds in [60.0, 3600.0, 604_800.0] {
    expect forecast.chance_within(seconds).is_near(model_chance(reports, running, seconds), 1e-9)
  }

  for chance in [0.5, 0.9] {
    wait = forecast.wait_for(chance)
    expect model_chance(reports, running, wait).is_near(chance, 1e-9)
  }
}

// The chance of a new branch in a stretch of time that starts later.
fn model_chance_after(reports: [Report], running: [Report], delay: F64, seconds: F64) -> F64 {
  by_the_end = model_finds(reports, running, delay + seconds)
  if by_the_end > 0.0 {
    return -(model_finds(reports, running, delay) - by_the_end).expm1()
  }

  tried = running.sum(last => inputs_by(reports, last.worker))
  seconds / (tried / joint_pace(running) + delay + seconds)
}

type LimitMinutes = Int where 1 <= it <= 200

test "the verdict and the time left agree with the model's chances" (
  stints: Stints,
  minutes: LimitMinutes,
) {
  (reports, now, limit) = (reports_of(stints), minute(each(60, 200)), F64(minutes * 60))
  running = running_now_or_last(reports, now)
  verdict =
    survey_of(reports, now).forecast().map(forecast => Verdict.of(forecast, limit_of("{minutes}m")))
  expect (verdict is none) == running.is_empty()
  finders = running.filter(last => hits_on_seen(reports, last.worker, 1) > 0.0)
  added_up = if finders.is_empty() { running } else { finders }
  batches =
    added_up.map(last => reports.count(each => each.worker == last.worker)).max() else return
  furthest = F64(3 * batches * 600)
  match (verdict else return) {
    :past => expect model_chance(reports, running, limit) < 0.5
    :within(:about(left)) => {
      expect 0.0 <= left <= furthest
      expect model_chance_after(reports, running, left, limit).is_near(0.5, 1e-6)
    }
    :within(:more_than(span)) => {
      expect span == furthest
      expect model_chance_after(reports, running, furthest, limit) > 0.5
    }
  }
}

// The forecast but for its workers' Time, to which an empty batch does add.
fn curves_of(survey: Survey) -> Forecast? {
  Forecast.of(survey.records.map(record => Record { ..record, time_spent: 0s }))
}

test "a run ends with its last work, and empty batches change nothing that's forecast from it" (
  stints: Stints,
) {
  reports = reports_of(stints)
  work = reports.filter(each => each.inputs > 0)
  last_work = work.map(each => each.ended).max() else return
  (found, plain) = (survey_of(reports, minute(200)), survey_of(work, minute(200)))
  expect found.as_of == last_work and curves_of(found) == curves_of(plain)
}
