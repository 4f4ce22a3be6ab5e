// Examples of rule 5 in NOTES.md: who stands in for a worker that I'm told to stop, as I follow the
// advice, retire workers and let each send a last report. stand_ins_drawn.tests has drawn runs.
import json
import ./advice { Advice }
import ./app { App }
import ./follow
import ./report { Report }
import ./samples {
  batch, evening, four_workers, long_batch, long_run, minute, moved_back, steady_run, work,
}
import ./screens {
  app_with, deliver, deliver_on_time, press_r_on, ranked, rows, screen_of, told_to_stop,
}

test "once one of two twins is stopped, the other isn't told to stop, even by a new monitor" {
  reports = [long_batch("ann", 10, ["a"]), long_batch("bob", 10, ["a"])]
  expect told_to_stop(app_with(reports, minute(10))) == ["bob"]
  expect told_to_stop(app_with(reports + [long_batch("ann", 20, ["a"])], minute(20))) == ["bob"]
}

test "a worker that was told to stop doesn't stand in for one that loses its only own branch" {
  var app = app_with(
    [
      long_batch("ann", 10, ["a", "b"]),
      long_batch("bob", 10, ["b", "c", "d"]),
      long_batch("cy", 10, ["c", "d", "e"]),
    ],
    minute(10),
  )
  expect told_to_stop(app) == ["bob"]

  // With Bob stopped, only Ann can reach b.
  deliver_on_time(edit app, long_batch("cy", 20, ["a"]))
  expect told_to_stop(app) == ["bob"]
}

test "a worker that was told to stop stands in again once it has shown that it carries on" {
  var app = app_with([long_batch("ann", 10, ["a"]), long_batch("bob", 10, ["a"])], minute(10))

  // This may be the batch that Bob was stopped in.
  deliver_on_time(edit app, long_batch("bob", 20, ["b"]))
  expect told_to_stop(app).is_empty()
  deliver_on_time(edit app, long_batch("bob", 31, []))
  expect told_to_stop(app).is_empty()
  deliver_on_time(edit app, long_batch("bob", 32, []))
  expect told_to_stop(app) == ["ann"]
}

fn advice_in(app: App) -> List<(Text, Advice)> {
  ranked(app).map(worker => (worker.standing.name, worker.advice))
}

test "a batch that began while its worker was still marked Stop doesn't show that it carries on" {
  (began, ann) =
    each((1s, Advice.needed), (4s, Advice.needed), (5s, Advice.needed), (6s, Advice.repeating))
  var app = app_with([long_batch("ann", 10, ["a"]), long_batch("bob", 10, ["a"])], minute(10))
  expect told_to_stop(app) == ["bob"]

  // The "Stop" lasts for 5 seconds, and Bob may have been stopped at any time until it's gone.
  deliver_on_time(edit app, Report {
    ..long_batch("bob", 11, ["b"]),
    ended: minute(10) + 5s,
    took: 2s,
  })

  expect advice_in(app) == [("bob", :distinct), ("ann", :needed)]

  // Two more reports follow, so it all depends on when the second began.
  ended = minute(11)
  deliver_on_time(edit app, Report { ..long_batch("bob", 12, []), ended, took: 1s })
  deliver_on_time(edit app, Report { ..long_batch("bob", 13, []), ended, took: 1m - began })
  expect advice_in(app) == [("bob", :distinct), ("ann", ann)]
}

test "a Stop is remembered while another build is shown, and holds in that one too" {
  var app = app_with([long_batch("ann", 10, ["a"]), long_batch("bob", 10, ["a"])], minute(10))
  deliver_on_time(edit app, Report { ..long_batch("ann", 11, ["a"]), build: "b2" })
  deliver_on_time(edit app, Report { ..long_batch("bob", 11, ["a", "b"]), build: "b2" })
  expect told_to_stop(app).is_empty()

  deliver_on_time(edit app, long_batch("bob", 12, ["b"]))
  app.change_build(-1, minute(12))
  expect app.survey?.build == "b1" and told_to_stop(app).is_empty()
}

test "a retired worker stands in for no other, from the moment of the key, even during a backlog" {
  var app = app_with(four_workers(), evening())
  press_r_on(edit app, "ann")
  expect rows(app) == "cy Check: silent, di Keep, bob Stop: repeats, ann Retired"
  if each(false, true) {
    app.receive("log", json.encode(batch("ed", 10_000, [("e1", 1)])), evening())
    app.finish_poll(follow.Status { is_caught_up: false }, evening())
  }

  press_r_on(edit app, "di")
  expect rows(app) == "cy Check: silent, bob Keep: needed, ann Retired, di Retired"
  expect screen_of(app, evening()).contains("Branches reached 7")

  press_r_on(edit app, "di")
  expect rows(app) == "cy Check: silent, di Keep, bob Stop: repeats, ann Retired"
}

test "of two workers that were told to stop, neither stands in for the other when a third retires" {
  var app = app_with(long_run("ann") + long_run("bob") + long_run("cy"), evening())
  press_r_on(edit app, "ann")
  if each(false, true) { deliver(edit app, [], evening() + 1m) }
  expect rows(app) == "bob Keep: needed, cy Keep: needed, ann Retired"
}

fn reaching_x(take report: Report, times: Int = 1) -> Report {
  report.hits["x"] = times
  report
}

// Both have been in their first batch for b2 for almost ten minutes.
fn before_a_new_build() -> App {
  reports = ["ann", "bob"].flat_map(worker => {
    List.filled_by(60, n => work(worker, n + 1, 1s - 10m * (60 - n), 10m))
  })

  app = app_with(reports, evening())
  expect rows(app) == "ann Keep: needed, bob Stop: repeats"
  app
}

fn work_on_b2(worker: Str, number: Int) -> Report {
  ends = 10m * (number - 1) + if worker == "ann" { 1s } else { 2s }
  Report { ..work(worker, number, ends, 10m), build: "b2" }
}

test "a stopped worker whose last batch is for a new build stands in for nobody there" {
  var app = before_a_new_build()
  if each(false, true) { press_r_on(edit app, "bob") }
  deliver_on_time(edit app, work_on_b2("ann", 1))
  deliver_on_time(edit app, reaching_x(work_on_b2("bob", 1)))
  expect screen_of(app, evening()).contains("Build 2 of 2: b2")
  expect rows(app) == "bob More time, ann Keep: needed"

  for number in [2, 3] {
    for worker in ["ann", "bob"] { deliver_on_time(edit app, work_on_b2(worker, number)) }
  }

  expect rows(app) == "bob More time, ann Stop: repeats"
}

test "if that batch finds nothing, it's the stopped worker that's told to stop in the new build" {
  var app = before_a_new_build()
  for worker in ["ann", "bob"] { deliver_on_time(edit app, work_on_b2(worker, 1)) }
  expect screen_of(app, evening()).contains("Build 2 of 2: b2")
  expect rows(app) == "ann Keep: needed, bob Stop: repeats"
}

test "a stopped worker whose clock is ahead stands in for nobody until it has reported twice more" {
  (ahead, took) = each((10s, 5s), (90s, 1m))
  var app = app_with(long_run("ann") + moved_back(long_run("bob", 610), took - ahead), evening())
  expect rows(app) == "ann Keep: needed, bob Stop: repeats"
  deliver(edit app, [reaching_x(work("bob", 611, ahead, took))], evening())
  expect rows(app) == "bob More time, ann Keep: needed"

  for (n, advice) in [(1, "Keep: needed"), (2, "Stop: repeats")] {
    batches = [work("ann", 600 + n, 1m * n), work("bob", 611 + n, 1m * n + ahead)]
    deliver(edit app, batches, evening() + 1m * n)
    expect rows(app) == "bob More time, ann {advice}"
  }
}

test "a retired worker whose clock is ahead keeps its mark at its last batch, even if that's repeated" {
  bob = moved_back(long_run("bob"), -5s).map(each => reaching_x(each, 9))
  var app = app_with(long_run("ann") + bob, evening())
  expect rows(app) == "bob Keep, ann Stop: repeats"
  press_r_on(edit app, "bob")
  for _ in 0..2 {
    expect rows(app) == "ann Keep: needed, bob Retired"
    deliver(edit app, [work("bob", 601, 10s, 5s)], evening())
  }

  expect rows(app) == "ann Keep: needed, bob Retired"
  deliver(edit app, [work("ann", 601, 1m), reaching_x(work("bob", 602, 70s), 9)], evening() + 1m)
  expect rows(app) == "bob Keep, ann Stop: repeats"
}

test "a mark stays in its own build, though reports for another show that its worker carries on" {
  var app = before_a_new_build()
  press_r_on(edit app, "bob")
  for number in 1..=2 {
    deliver_on_time(edit app, work_on_b2("ann", number))
    deliver_on_time(edit app, reaching_x(work_on_b2("bob", number)))
  }

  expect rows(app) == "bob Keep, ann Stop: repeats"
  app.change_build(-1, evening() + 11m)
  expect rows(app) == "ann Keep: needed, bob Retired"
}

test "a mark keeps its worker from standing in elsewhere, until that very mark is taken off" {
  in_b1 = long_run("ann") + steady_run("bob", ["x"])
  in_b2 = in_b1.map(each => Report { ..each, build: "b2" })
  var app = app_with(moved_back(in_b1, 30s) + in_b2, evening())
  expect rows(app) == "bob Keep, ann Stop: repeats"
  press_r_on(edit app, "bob")
  expect rows(app) == "ann Keep: needed, bob Retired"

  app.change_build(-1, evening())
  expect rows(app) == "bob Keep, ann Keep: needed"
  for _ in 0..2 { press_r_on(edit app, "bob") }
  expect rows(app) == "bob Keep, ann Keep: needed"

  app.change_build(1, evening())
  press_r_on(edit app, "bob")
  expect rows(app) == "bob Keep, ann Stop: repeats"
  app.change_build(-1, evening())
  expect app.survey?.build == "b1" and rows(app) == "bob Keep, ann Stop: repeats"
}

test "r during a backlog doesn't count on a worker that only the backlog shows to carry on" {
  reports = ["ann", "bob", "cy"].map(worker => long_batch(worker, 10, ["a"]))
  var app = app_with(reports, minute(10))
  expect told_to_stop(app) == ["bob", "cy"]
  deliver_on_time(edit app, long_batch("bob", 11, ["b"]))
  for number in [22, 23] {
    app.receive("log", json.encode(long_batch("bob", number, [])), minute(23))
  }

  app.finish_poll(follow.Status { is_caught_up: false }, minute(23))
  press_r_on(edit app, "cy")
  expect rows(app) == "bob Keep, ann Keep: needed, cy Retired"
  deliver(edit app, [], minute(23))
  expect rows(app) == "bob Keep, ann Stop: repeats, cy Retired"
}
