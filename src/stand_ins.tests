// Stops workers and lets them send a last report, to see who is then counted on in place of
// another.
import json
import ./app { App }
import ./follow
import ./report { Report }
import ./samples {
  BranchName, BuildName, Few, WorkerName, batch, evening, long_run, moved_back, reached_by,
}
import ./screens {
  app_with, deliver, deliver_on_time, press_r_on, ranked, rows, screen_of, told_to_stop,
}

// A batch at the usual pace, which ends so long after the evening by its worker's clock.
fn work(worker: Str, number: Int, ends: Duration, took: Duration = 1m) -> Report {
  Report {
    ..long_run(worker, 1)[0],
    batch: number,
    ended: evening() + ends,
    took,
    inputs: took.ms(),
    hits: Map.of_pairs([("common", took.ms())]),
  }
}

fn reaching_x(take report: Report, times: Int = 1) -> Report {
  report.hits["x"] = times
  report
}

// Both have been in their first batch for b2 for almost ten minutes.
fn before_a_new_build() -> App {
  reports = ["ann", "bob"].flat_map(worker => {
    List.filled_by(60, n => work(worker, n + 1, 1s - 10m * (60 - n), 10m))
  })

  app = app_with(reports, evening())
  expect rows(app) == "ann Keep: needed, bob Stop: repeats"
  app
}

fn work_on_b2(worker: Str, number: Int) -> Report {
  ends = 10m * (number - 1) + if worker == "ann" { 1s } else { 2s }
  Report { ..work(worker, number, ends, 10m), build: "b2" }
}

test "a stopped worker whose last batch is for a new build stands in for nobody there" {
  var app = before_a_new_build()
  if each(false, true) { press_r_on(edit app, "bob") }
  deliver_on_time(edit app, work_on_b2("ann", 1))
  deliver_on_time(edit app, reaching_x(work_on_b2("bob", 1)))
  expect screen_of(app, evening()).contains("Build 2 of 2: b2")
  expect rows(app) == "bob More time, ann Keep: needed"

  for number in [2, 3] {
    for worker in ["ann", "bob"] { deliver_on_time(edit app, work_on_b2(worker, number)) }
  }

  expect rows(app) == "bob More time, ann Stop: repeats"
}

test "if that batch finds nothing, it's the stopped worker that's told to stop in the new build" {
  var app = before_a_new_build()
  for worker in ["ann", "bob"] { deliver_on_time(edit app, work_on_b2(worker, 1)) }
  expect screen_of(app, evening()).contains("Build 2 of 2: b2")
  expect rows(app) == "ann Keep: needed, bob Stop: repeats"
}

test "a stopped worker whose clock is ahead stands in for nobody until it has reported twice more" {
  (ahead, took) = each((10s, 5s), (90s, 1m))
  var app = app_with(long_run("ann") + moved_back(long_run("bob", 610), took - ahead), evening())
  expect rows(app) == "ann Keep: needed, bob Stop: repeats"
  deliver(edit app, [reaching_x(work("bob", 611, ahead, took))], evening())
  expect rows(app) == "bob More time, ann Keep: needed"

  for (n, advice) in [(1, "Keep: needed"), (2, "Stop: repeats")] {
    batches = [work("ann", 600 + n, 1m * n), work("bob", 611 + n, 1m * n + ahead)]
    deliver(edit app, batches, evening() + 1m * n)
    expect rows(app) == "bob More time, ann {advice}"
  }
}

test "a retired worker whose clock is ahead keeps its mark at its last batch, even if that's repeated" {
  bob = moved_back(long_run("bob"), -5s).map(each => reaching_x(each, 9))
  var app = app_with(long_run("ann") + bob, evening())
  expect rows(app) == "bob Keep, ann Stop: repeats"
  press_r_on(edit app, "bob")
  for _ in 0..2 {
    expect rows(app) == "ann Keep: needed, bob Retired"
    deliver(edit app, [work("bob", 601, 10s, 5s)], evening())
  }

  expect rows(app) == "ann Keep: needed, bob Retired"
  deliver(edit app, [work("ann", 601, 1m), reaching_x(work("bob", 602, 70s), 9)], evening() + 1m)
  expect rows(app) == "bob Keep, ann Stop: repeats"
}

// When a batch began, by its worker's clock, counting from when it's read.
table Dating | begins: Duration {
  on_time    | -10m
  late       | -25m
  just_now   | 0s
  ahead      | 1s
  far_ahead  | 20m
}

// A batch arrives, perhaps in a backlog, which lasts until the next one that isn't. Then I act.
data Turn {
  build: BuildName,
  worker: WorkerName,
  dating: Dating,
  reaches: BranchName?,
  is_idle: Bool,
  is_backlog: Bool,
  action: Action,
}

type Action = obey | stop_and_retire(row: Few) | other_build | wait
type Turns = List<Turn> where 8 <= it.size <= 20

// It takes ten minutes, so nobody has the time to fall silent.
fn Turn.report(self, number: Int, now: Moment) -> Report {
  Report {
    ..batch(@worker.name, number, if @reaches is some(branch) { [(branch.name, 9)] } else { [] }),
    build: @build.name,
    ended: now + @dating.begins + 10m,
    took: 10m,
    inputs: if @is_idle and @reaches is none { 0 } else { 6000 },
  }
}

fn expect_stand_ins(app: App, reports: [Report], stopped: Set<Text>) {
  stopping = told_to_stop(app)
  staying = ranked(app)
    .map(worker => worker.standing.name)
    .filter(name => not stopping.has(name) and not stopped.has(name))
  in_build = reports.filter(each => each.build == app.survey?.build)
  expect stopping.is_empty() or staying.size > 0
  expect reached_by(in_build, staying).has_all(reached_by(in_build, stopping))
}

test "whatever a stopped worker's last report says, those that I haven't stopped stand in for each Stop" (
  turns: Turns,
) {
  var reports = WorkerName.all.map(worker => work(worker.name, 0, 0s, 10m))
  var app = app_with(reports, evening()), surveyed = copy reports
  var stopped = Set.of(told_to_stop(app).first_items(each(0, 3))), gone = Set<Text>()
  for turn in turns {
    // A worker that has been stopped sends one more report.
    if not stopped.has(turn.worker.name) or gone.add(turn.worker.name) {
      reports.push(turn.report(reports.size, evening()))
      app.receive("log", json.encode(reports[reports.size - 1]), evening())
    }

    app.finish_poll(follow.Status { is_caught_up: not turn.is_backlog }, evening())
    if not turn.is_backlog { surveyed = reports }
    expect_stand_ins(app, surveyed, stopped)
    match turn.action {
      :obey => stopped.extend(told_to_stop(app))
      :stop_and_retire(row) => if ranked(app).get(row) is some(worker)
          and worker.advice is not :retired {
        stopped.add(worker.standing.name)
        press_r_on(edit app, worker.standing.name)
      }
      :other_build => app.change_build(if app.build_position() == 0 { 1 } else { -1 }, evening())
      :wait => {}
    }

    expect_stand_ins(app, surveyed, stopped)
  }
}

// A moment at which I may have stopped a worker, and how many reports had been read by then.
data Occasion { worker: Text, at: Moment, already_read: Size }

fn carries_on(since: Occasion, reports: [Report], build: Text? = none) -> Bool {
  work = reports[since.already_read..].filter(each => {
    each.worker == since.worker and each.inputs > 0 and (build is none or each.build == build)
  })

  work.size >= 2 and work[1..].any(each => each.ended - each.took > since.at)
}

test "who stands in and who is retired agree with a model that looks back over every report" (
  turns: Turns,
) {
  var reports = WorkerName.all.map(worker => work(worker.name, 0, 0s, 10m))
  var app = app_with(reports, evening())
  var stops = List<Occasion>(), marks = Map<(Text, Text), Occasion>()
  for seconds, turn in turns {
    now = evening() + 1s * seconds
    told_before = told_to_stop(app)
    reports.push(turn.report(reports.size, now))
    app.receive("log", json.encode(reports[reports.size - 1]), now)
    app.finish_poll(follow.Status { is_caught_up: not turn.is_backlog }, now)
    for worker in told_before + told_to_stop(app) {
      stops.push(Occasion { worker, at: now, already_read: reports.size })
    }

    if turn.action is :other_build {
      app.change_build(if app.build_position() == 0 { 1 } else { -1 }, now)
    }

    build = copy app.survey?.build else panic("there's a report")
    if turn.action is :stop_and_retire(row) and ranked(app).get(row) is some(chosen) {
      worker = copy chosen.standing.name
      if chosen.advice is :retired {
        _ = marks.swap_remove((build, worker))
      } else {
        marks[(build, worker)] = Occasion { worker, at: now, already_read: reports.size }
      }

      app.select_worker(row)
      app.toggle_retired(now)
    }

    if turn.is_backlog { continue }
    for worker in ranked(app).filter(each => each.advice is not :repeating) {
      name = worker.standing.name
      is_retired = marks.get((build, name)) is some(mark) and not carries_on(mark, reports, build)
      expect (worker.advice is :retired) == is_retired
      occasions = (stops + marks.values()).filter(each => each.worker == name)
      expect is_retired
        or worker.standing.may_be_stopped == occasions.any(each => not carries_on(each, reports))
    }
  }
}

test "a mark stays in its own build, though reports for another show that its worker carries on" {
  var app = before_a_new_build()
  press_r_on(edit app, "bob")
  for number in 1..=2 {
    deliver_on_time(edit app, work_on_b2("ann", number))
    deliver_on_time(edit app, reaching_x(work_on_b2("bob", number)))
  }

  expect rows(app) == "bob Keep, ann Stop: repeats"
  app.change_build(-1, evening() + 11m)
  expect rows(app) == "ann Keep: needed, bob Retired"
}
