// Checks retiring on drawn runs, against a model of the marks and a monitor where r is never
// pressed. retiring.tests has examples, and stand_ins_drawn.tests checks who then stands in.
import json
import extra/term_ui as ui
import ./app { App }
import ./follow
import ./report { Report }
import ./samples { BranchName, BuildName, Few, WorkerName, batch, minute }
import ./screens { between, down, home, ranked, render, screen_of }

// A batch of ten minutes. It begins `lag` - 1 minutes before it's read, so it may be dated ahead.
pub data Arrival {
  build: BuildName,
  worker: WorkerName,
  lag: Few,
  is_idle: Bool,
  hit: (BranchName, Few),
}

// A backlog lasts until the next poll.
pub type Step =
  | arrive(Arrival)
  | backlog(Arrival)
  | poll(minutes: Few)
  | press_r(row: Few)
  | other_build

pub type Steps = List<Step> where it.size <= 20

pub data Run {
  app: App = App.new(),
  // This one gets the same reports, but r is never pressed.
  plain: App = App.new(),
  now: Moment = minute(60),
  reports: List<Report> = [],
  // When each worker was retired and how many reports had been read, by its build and its name.
  marks: Map<(Text, Text), (Moment, Size)> = Map(),
}

// Each worker begins with one batch in the build b2, which reaches `main`.
pub fn Run.new() -> Run {
  var run = Run {}
  for worker in WorkerName.all {
    run.receive(Report { ..batch(worker.name, 60, [("main", 9)]), build: "b2", took: 10m })
  }

  run.poll(follow.Status {})
  run
}

fn Run.receive(edit self, report: Report) {
  @app.receive("log", json.encode(report), @now)
  @plain.receive("log", json.encode(report), @now)
  @reports.push(report)
  @marks.retain((mark, (pressed, already_read)) => {
    work =
      @reports[already_read..].filter(each => (each.build, each.worker) == mark and each.inputs > 0)
    work.size < 2 or work[1..].all(each => each.ended <= pressed + 10m)
  })
}

fn Run.poll(edit self, status: follow.Status) {
  @app.finish_poll(status, @now)
  @plain.finish_poll(status, @now)
}

pub fn Run.build(self) -> Text { @app.survey?.build else panic("there's a report") }

pub fn Run.take_step(edit self, step: Step) {
  match step {
    :arrive(arrival) | :backlog(arrival) => {
      (branch, count) = arrival.hit
      @receive(Report {
        ..batch(
          arrival.worker.name,
          @reports.size,
          if arrival.is_idle { [] } else { [(branch.name, count)] },
        ),
        build: arrival.build.name,
        ended: @now + 1m * (11 - arrival.lag),
        took: 10m,
        inputs: if arrival.is_idle { 0 } else { 6000 },
      })

      @poll(follow.Status { is_caught_up: step is :arrive(_) })
    }
    :poll(minutes) => {
      @now += 1m * minutes.pow(3)
      @poll(follow.Status {})
    }
    :press_r(row) => {
      worker = ranked(@app).get(row) else return
      mark = (@build(), copy worker.standing.name)
      if worker.advice is :retired {
        _ = @marks.swap_remove(mark)
      } else {
        @marks[mark] = (@now, @reports.size)
      }

      var session = ui.Session.new((80, 24))
      session.send_keys("{home}{down.repeat(row)}r")
      _ = render(edit session, edit @app, @now)
    }
    :other_build => {
      way = if @app.build_position() == 0 { 1 } else { -1 }
      @app.change_build(way, @now)
      @plain.change_build(way, @now)
    }
  }
}

test "the workers shown as retired are those that I marked and haven't restarted, and come last" (
  steps: Steps,
) {
  var run = Run.new()
  for step in steps {
    run.take_step(step)
    if not run.app.status.is_caught_up { continue }
    order = ranked(run.app).map(worker => {
      name = worker.standing.name
      is_marked = run.marks.has((run.build(), name))
      expect (worker.advice is :retired) == is_marked
      (is_marked, -worker.standing.alone, name)
    })

    expect order.is_sorted()
    expect screen_of(run.app, run.now).split_text(" Retired ").size - 1 == order.count(key => key.0)
  }
}

fn figures_of_each(app: App) -> Set<(Text, Bool, Size, Size, Size)> {
  Set.of(ranked(app).map(worker => {
    standing = worker.standing
    (standing.name, standing.is_running, standing.reached, standing.alone, standing.once)
  }))
}

test "retiring changes no count, wait, chance or verdict" (steps: Steps) {
  var run = Run.new()
  for step in steps {
    run.take_step(step)
    expect figures_of_each(run.app) == figures_of_each(run.plain)
    for (keys, end) in [("", "more may remain"), ("b", "q quit")] {
      expect between(screen_of(run.app, run.now, keys), "Build", end)
        == between(screen_of(run.plain, run.now, keys), "Build", end)
    }

    expect between(screen_of(run.app, run.now, "w"), "What it would change", "q quit")
      == between(screen_of(run.plain, run.now, "w"), "What it would change", "q quit")
  }
}

test "a second r puts back the advice and the order as they were" (steps: Steps, row: Few) {
  var run = Run.new()
  for step in steps { run.take_step(step) }

  // Taking a mark off can bring a new Stop, which may then have been followed.
  if ranked(run.app).get(row)?.advice is none | some(:retired) { return }
  var session = ui.Session.new((80, 24))
  session.send_keys("{home}{down.repeat(row)}")
  before = render(edit session, edit run.app, run.now)
  session.send_keys("rr")
  expect render(edit session, edit run.app, run.now).text() == before.text()
}
