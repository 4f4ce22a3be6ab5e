// Marks workers as retired, and reads back what the screen then shows. Who stands in for whom
// afterward is in stand_ins.tests.
import json
import extra/term_ui as ui
import ./app { App }
import ./follow
import ./report { Report }
import ./samples { batch, evening, finding_two, four_workers, long_run, moved_back, steady_run }
import ./screens {
  app_with, between, deliver, down, escape, lines_of, press, press_r_on, rows, screen, screen_of,
  words_in,
}

// A batch like this worker's others, which begins so long after the evening.
fn further_batch(worker: Str, number: Int, begins: Duration) -> Report {
  usual = steady_run(worker, if worker == "di" { ["d1"] } else { [] })[0]
  Report { ..usual, batch: number, ended: evening() + begins + 1m }
}

fn app_retiring(workers: [Str], reports: [Report] = four_workers()) -> App {
  var app = app_with(reports, evening())
  for worker in workers { press_r_on(edit app, worker) }
  app
}

fn title(app: App) -> Text {
  between(lines_of(app).filter(line => line.starts_with("╭"))[1], "╭", "─")
}

const at_first = "cy Check: silent, ann More time, di Keep, bob Stop: repeats"

test "r retires the selected worker, which goes to the end and stays selected, and r undoes that" {
  var app = app_with(four_workers(), evening()), session = ui.Session.new((80, 24))
  before = press(edit session, edit app, "")
  expect rows(app) == at_first
  expect title(app) == "4 workers: 1 to give more time, 1 to stop, 1 to check"

  frame = press(edit session, edit app, "r")
  expect rows(app) == "ann More time, di Keep, bob Stop: repeats, cy Retired"
  expect words_in(ui.highlighted_text(frame)) == "cy 10 h - 4 3 0 Retired"
  expect title(app) == "4 workers: 1 to give more time, 1 to stop, 1 retired"
  text = screen_of(app, evening())
  expect text.contains("cy is a worker that you retired.")
  expect text.contains("Branches reached 7") and text.contains("a new branch within 3.5 h")

  own = press(edit session, edit app, "\r").text()
  expect ["3 branches that only cy", " c1 ", " c2 ", " c3 "].all(part => own.contains(part))
  _ = press(edit session, edit app, escape)
  expect press(edit session, edit app, "r").text() == before.text()
}

test "retired workers are in the usual order, and the pace goes by their reports" {
  var app = app_retiring(["bob", "cy"])
  for (minutes, pace) in [(0, "3k"), (5, "2k")] {
    for n in 0..minutes {
      batches = ["ann", "di"].map(worker => further_batch(worker, 601 + n, 1m * n))
      deliver(edit app, batches, evening() + 1m * (n + 1))
    }

    expect rows(app) == "ann More time, di Keep, cy Retired, bob Retired"
    expect title(app) == "4 workers: 1 to give more time, 0 to stop, 2 retired"
    expect screen_of(app, evening() + 1m * minutes).contains("Build b1 {pace} inputs/s")
  }
}

test "a mark belongs to one build, and a new monitor has none" {
  older = moved_back(four_workers(), 2m).map(each => Report { ..each, build: "b0" })
  var app = app_retiring(["cy"], older + four_workers()), session = ui.Session.new((80, 24))
  expect press(edit session, edit app, "[").text().contains("Build 1 of 2")
    and rows(app) == at_first
  _ = press(edit session, edit app, "]")
  expect rows(app).ends_with("cy Retired")

  app = app_with(older + four_workers(), evening())
  _ = press(edit session, edit app, each("", "["))
  expect rows(app) == at_first
}

test "with every worker of a run that has ended retired, there's still a forecast" {
  app = app_retiring(["bob", "ann", "cy", "di"], moved_back(four_workers(cy_ended: 0s), 24h))
  expect rows(app) == "cy Retired, ann Retired, di Retired, bob Retired"
  expect title(app) == "4 workers: 0 to give more time, 0 to stop, 4 retired"
  text = screen_of(app, evening())
  expect text.contains("If testing resumes: even odds of a new branch within 3.5 h")
  expect text.contains("more may remain")
}

test "r does nothing on the other pages" {
  (open, close) =
    each(("b", "b"), ("w", "w"), ("\r", escape), ("w\r", "ww"), ("p", "p"), ("?", "?"))
  app = app_with(four_workers(), evening())
  expect screen_of(app, evening(), "{open}r") == screen_of(app, evening(), open)
  expect screen_of(app, evening(), "{open}r{close}") == screen_of(app, evening())
}

test "r does nothing before the first report" {
  var app = app_with([], evening()), session = ui.Session.new((80, 24))
  expect press(edit session, edit app, "").text() == press(edit session, edit app, "r").text()
  deliver(edit app, four_workers(), evening())
  expect rows(app) == at_first
}

test "in a long table the selection follows its worker to the end, and the keys take two rows" {
  reports = List.filled_by(30, n => Report { ..batch("w{10 + n}", 1, []), ended: evening() })
  var app = app_with(reports + [Report { ..batch("ann", 1, []), build: "b0" }], evening())
  var session = ui.Session.new((80, 24))
  for (keys, action) in [("", "r retire it"), ("r", "r unretire"), ("r", "r retire it")] {
    frame = press(edit session, edit app, keys)
    lines = frame.text().lines()
    expect ui.highlighted_text(frame).contains("w10")
    expect lines[21].starts_with("╰")
      and lines[22].contains(action)
      and lines[23].trim() == "p problems  [ older  ] newer  ? help  q quit"
  }
}

fn with_no_inputs(report: Report) -> Report { Report { ..report, inputs: 0, hits: Map() } }

const without_di = "cy Check: silent, ann More time, bob Stop: repeats, di Retired"

test "the mark comes off at a second batch with inputs, which began after r, and stays off" {
  var app = app_retiring(["di"])
  for report in [further_batch("di", 601, -30s), with_no_inputs(further_batch("di", 602, 30s))] {
    deliver(edit app, [report], report.ended)
    expect rows(app) == without_di
  }

  deliver(edit app, [further_batch("di", 603, 90s)], evening() + 150s)
  expect rows(app) == at_first
  deliver(edit app, ["ann", "bob"].map(worker => further_batch(worker, 601, 9m)), evening() + 10m)
  expect rows(app) == "cy Check: silent, ann More time, di Check: silent, bob Stop: repeats"
}

// Di has been retired, and has since reported the batch that she was in.
fn after_a_last_batch(reports: [Report] = four_workers()) -> App {
  var app = app_retiring(["di"], reports)
  deliver(edit app, [further_batch("di", 700, -59s)], evening())
  expect rows(app) == without_di
  app
}

test "a batch that began at the very moment of r didn't begin after it" {
  (begins, expected) = each((0s, without_di), (1ms, at_first))
  var app = after_a_last_batch()
  deliver(edit app, [further_batch("di", 601, begins)], evening() + 1m)
  expect rows(app) == expected
}

test "only a new report that's counted, from that worker and in that build, takes the mark off" {
  // This one's clock is ahead, so it seems to have begun after r although it was read before.
  early = further_batch("di", 601, 10s)
  var app = after_a_last_batch(four_workers() + [early])
  report = each(
    early,
    further_batch("di", 601, 20s),
    further_batch("di", 602, 48h),
    further_batch("ann", 602, 20s),
    Report { ..further_batch("di", 602, 20s), build: "b2" },
  )
  deliver(edit app, [report], evening() + 2m)
  app.change_build(-1, evening() + 2m)
  expect rows(app) == without_di
}

test "a report takes the mark off even if a later one came first, or another build is shown" {
  var app = after_a_last_batch()
  later = with_no_inputs(further_batch("di", 602, 61s))
  newer = Report { ..further_batch("ann", 1, 1m), build: each("b1", "b2"), batch: 601 }
  deliver(edit app, [later, newer], evening() + 2m)
  deliver(edit app, [further_batch("di", 601, 1s)], evening() + 2m)
  app.change_build(-1, evening() + 2m)
  expect rows(app) == "cy Check: silent, ann More time, di Check: silent, bob Stop: repeats"
}

test "during a backlog the mark is still shown, and r takes it off and doesn't make another" {
  var app = after_a_last_batch()
  app.receive("log", json.encode(further_batch("di", 601, 1s)), evening())
  app.finish_poll(follow.Status { is_caught_up: false }, evening())
  expect rows(app) == without_di
  if each(false, true) { press_r_on(edit app, "di") }
  deliver(edit app, [], evening())
  expect rows(app) == at_first
}

test "the what-if page lists a retired worker, and s ticks it too" {
  app = app_retiring(["di"])
  expect title(app) == "4 workers: 1 to give more time, 1 to stop, 1 to check, 1 retired"
  expect screen_of(app, evening(), "w")
    .contains("alone [ ] ann More time 3.5 h [ ] bob Stop: repeats - [ ] di Retired - ╰")

  text = screen_of(app, evening(), "ws")
  expect text.contains("[ ] ann More time 3.5 h [x] bob Stop: repeats - [x] di Retired - ")
  expect text.contains("Unticked only Even odds of a new branch within 3.5 h.")
  expect text.contains("Left behind 1 branch ")
  expect screen_of(app, evening(), "ws\r").contains("Reached by d1 ")
}

test "once a retired worker is silent it isn't listed, and s takes its tick off like any other" {
  var app = app_retiring(["di"]), session = ui.Session.new((80, 24))
  expect press(edit session, edit app, "ws").text().contains("[x] di")
  deliver(edit app, ["ann", "bob"].map(worker => further_batch(worker, 601, 4m)), evening() + 5m)
  expect not press(edit session, edit app, "s").text().contains(" di ")
  expect app.ticks().keys() == ["bob"]
}

test "on the what-if page, a retired worker saves a branch until it's ticked" {
  reports = finding_two("ann") + steady_run("bob", ["x"]) + steady_run("cy", ["x"])
  expect rows(app_with(reports, evening())).ends_with("cy Stop: repeats")
  app = app_retiring(["bob"], reports)
  expect rows(app) == "ann More time, cy Keep: needed, bob Retired"
  expect screen_of(app, evening(), "w{down} ").contains("Left behind 0 branches")
  expect screen_of(app, evening(), "w{down} {down} ").contains("Left behind 1 branch ")
  expect screen_of(app, evening(), "w{down} {down} \r")
    .contains("Reached by x 10 h ago 11k 2 workers ╰")
}
