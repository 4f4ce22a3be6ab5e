// Checks rule 5 in NOTES.md on drawn runs: however I follow the advice, a worker that I haven't
// stopped stands in for each that I'm told to stop. stand_ins.tests has examples.
import json
import ./app { App }
import ./follow
import ./report { Report }
import ./retiring_drawn { Run, Steps }
import ./samples {
  BranchName, BuildName, Few, WorkerName, batch, evening, long_batch, minute, reached_by, work,
}
import ./screens { app_with, deliver_on_time, press_r_on, ranked, told_to_stop }

// One worker ends a batch, which may have begun late, after a pause. Then, a second before the next
// round, I may stop all those that I'm told to.
data Round { worker: WorkerName, reaches: BranchName?, begins_late: Bool, is_obeyed: Bool }

// A round takes a minute, so none of these workers has the time to fall silent.
type Rounds = List<Round> where it.size <= 25

test "whenever I stop those that I'm told to, workers that I haven't stopped have their branches" (
  at_first: List<(WorkerName, BranchName)>,
  rounds: Rounds,
) {
  var reports = WorkerName.all.map(worker => {
    own = at_first.first_items(10).filter(((by, _)) => by == worker)
    long_batch(worker.name, 10, own.map(((_, branch)) => branch.name))
  })

  var app = app_with(reports, minute(10)), left = reports.map(each => each.worker)
  var gone = Set<Text>(), stopped_at = Map<Text, Moment>()
  for at, round in rounds {
    // A worker that has been stopped may still report the batch that it was in.
    name = round.worker.name
    if left.has(name) or gone.add(name) {
      last = reports.last_where(each => each.worker == name) else panic("each began with a batch")
      next =
        long_batch(name, 11 + at, if round.reaches is some(branch) { [branch.name] } else { [] })
      began = if round.begins_late {
        (stopped_at.get(name) else next.ended) - 1s
      } else {
        last.ended
      }

      reports.push(Report { ..next, took: next.ended - began })
      deliver_on_time(edit app, reports[reports.size - 1])
    }

    if not round.is_obeyed { continue }
    stopping = told_to_stop(app).filter(worker => left.has(worker))
    for worker in stopping { stopped_at[worker] = minute(12 + at) - 1s }
    left.retain(worker => not stopping.has(worker))
    expect left.size > 0 and reached_by(reports, left).has_all(reached_by(reports, stopping))
  }
}

// When a batch began, by its worker's clock, counting from when it's read.
table Dating | begins: Duration {
  on_time    | -10m
  late       | -25m
  just_now   | 0s
  ahead      | 1s
  far_ahead  | 20m
}

// A batch arrives, perhaps in a backlog, which lasts until the next one that isn't. Then I act.
data Turn {
  build: BuildName,
  worker: WorkerName,
  dating: Dating,
  reaches: BranchName?,
  is_idle: Bool,
  is_backlog: Bool,
  action: Action,
}

type Action = obey | stop_and_retire(row: Few) | other_build | wait
type Turns = List<Turn> where 8 <= it.size <= 20

// It takes ten minutes, so nobody has the time to fall silent.
fn Turn.report(self, number: Int, now: Moment) -> Report {
  Report {
    ..batch(@worker.name, number, if @reaches is some(branch) { [(branch.name, 9)] } else { [] }),
    build: @build.name,
    ended: now + @dating.begins + 10m,
    took: 10m,
    inputs: if @is_idle and @reaches is none { 0 } else { 6000 },
  }
}

fn expect_stand_ins(app: App, reports: [Report], stopped: Set<Text>) {
  stopping = told_to_stop(app)
  staying = ranked(app)
    .map(worker => worker.standing.name)
    .filter(name => not stopping.has(name) and not stopped.has(name))
  in_build = reports.filter(each => each.build == app.survey?.build)
  expect stopping.is_empty() or staying.size > 0
  expect reached_by(in_build, staying).has_all(reached_by(in_build, stopping))
}

test "whatever a stopped worker's last report says, those that I haven't stopped stand in for each Stop" (
  turns: Turns,
) {
  var reports = WorkerName.all.map(worker => work(worker.name, 0, 0s, 10m))
  var app = app_with(reports, evening()), surveyed = copy reports
  var stopped = Set.of(told_to_stop(app).first_items(each(0, 3))), gone = Set<Text>()
  for turn in turns {
    // A worker that has been stopped sends one more report.
    if not stopped.has(turn.worker.name) or gone.add(turn.worker.name) {
      reports.push(turn.report(reports.size, evening()))
      app.receive("log", json.encode(reports[reports.size - 1]), evening())
    }

    app.finish_poll(follow.Status { is_caught_up: not turn.is_backlog }, evening())
    if not turn.is_backlog { surveyed = reports }
    expect_stand_ins(app, surveyed, stopped)
    match turn.action {
      :obey => stopped.extend(told_to_stop(app))
      :stop_and_retire(row) => if ranked(app).get(row) is some(worker)
          and worker.advice is not :retired {
        stopped.add(worker.standing.name)
        press_r_on(edit app, worker.standing.name)
      }
      :other_build => app.change_build(if app.build_position() == 0 { 1 } else { -1 }, evening())
      :wait => {}
    }

    expect_stand_ins(app, surveyed, stopped)
  }
}

// A moment at which I may have stopped a worker, and how many reports had been read by then.
data Occasion { worker: Text, at: Moment, already_read: Size }

fn carries_on(since: Occasion, reports: [Report], build: Text? = none) -> Bool {
  work = reports[since.already_read..].filter(each => {
    each.worker == since.worker and each.inputs > 0 and (build is none or each.build == build)
  })

  work.size >= 2 and work[1..].any(each => each.ended - each.took > since.at)
}

test "who stands in and who is retired agree with a model that looks back over every report" (
  turns: Turns,
) {
  var reports = WorkerName.all.map(worker => work(worker.name, 0, 0s, 10m))
  var app = app_with(reports, evening())
  var stops = List<Occasion>(), marks = Map<(Text, Text), Occasion>()
  for seconds, turn in turns {
    now = evening() + 1s * seconds
    told_before = told_to_stop(app)
    reports.push(turn.report(reports.size, now))
    app.receive("log", json.encode(reports[reports.size - 1]), now)
    app.finish_poll(follow.Status { is_caught_up: not turn.is_backlog }, now)
    for worker in told_before + told_to_stop(app) {
      stops.push(Occasion { worker, at: now, already_read: reports.size })
    }

    if turn.action is :other_build {
      app.change_build(if app.build_position() == 0 { 1 } else { -1 }, now)
    }

    build = copy app.survey?.build else panic("there's a report")
    if turn.action is :stop_and_retire(row) and ranked(app).get(row) is some(chosen) {
      worker = copy chosen.standing.name
      if chosen.advice is :retired {
        _ = marks.swap_remove((build, worker))
      } else {
        marks[(build, worker)] = Occasion { worker, at: now, already_read: reports.size }
      }

      app.select_worker(row)
      app.toggle_retired(now)
    }

    if turn.is_backlog { continue }
    for worker in ranked(app).filter(each => each.advice is not :repeating) {
      name = worker.standing.name
      is_retired = marks.get((build, name)) is some(mark) and not carries_on(mark, reports, build)
      expect (worker.advice is :retired) == is_retired
      occasions = (stops + marks.values()).filter(each => each.worker == name)
      expect is_retired
        or worker.standing.may_be_stopped == occasions.any(each => not carries_on(each, reports))
    }
  }
}

test "I'm never told to stop a worker whose branches only stopped or retired workers have" (
  steps: Steps,
) {
  var run = Run.new(), surveyed = copy run.reports
  for step in steps {
    run.take_step(step)
    if run.app.status.is_caught_up { surveyed = run.reports }
    reports = surveyed.filter(each => each.build == run.build())
    stopping = told_to_stop(run.app)
    staying = ranked(run.app)
      .filter(worker => worker.standing.is_running and worker.advice is not :repeating)
      .map(worker => worker.standing.name)
      .filter(name => not run.marks.has((run.build(), name)))
    expect stopping.is_empty() or staying.size > 0
    expect reached_by(reports, staying).has_all(reached_by(reports, stopping))
  }
}
