// Checks that what matters is on the screen, and is whole, from 60 by 16 up.
import extra/term_ui as ui
import ./app { App }
import ./fit { Room }
import ./follow
import ./outlook
import ./report { Report }
import ./samples {
  Few, batch, evening, finding_two, four_workers, long_run, moved_back, trio, work,
}
import ./screens { app_with, between, caveat, down, home, limit_of, press, press_r_on, words_in }
import ./survey { Survey }
import ./workers

// Returns the words on the screen after these keys, and those in the selected row.
fn drawn(take app: App, size: (Int, Int), keys: Str) -> (Text, Text) {
  var session = ui.Session.new(size)
  frame = press(edit session, edit app, keys)
  (words_in(frame.text()), words_in(ui.highlighted_text(frame)))
}

fn ann_and_bob() -> List<Report> { finding_two("ann") + long_run("bob") }

test "a small screen shows the selected worker's advice, the wait, and that more may remain" {
  app = app_with(ann_and_bob(), evening())
  (size, page) = (each((80, 18), (80, 16), (60, 16)), each("", "w"))
  for (keys, name, advice) in [("", "ann", "More time"), (down, "bob", "Stop: repeats")] {
    (text, selected) = drawn(app, size, "{page}{keys}")
    expect selected.contains(name) and selected.contains(advice)
    subject = if size.0 == 60 and page == "w" { "" } else { " of a new branch" }
    expect text.contains(caveat) and text.contains("Even odds{subject} within 3.5 h")
    expect not text.contains("…")
  }
}

test "a long count beside Seen once isn't cut, and nor is a time in the future" {
  var report = Report { ..long_run("ann", 1)[0], ended: evening() + 1h }
  for number in 0..123_456 { report.hits["x{number}"] = 1 }
  app = app_with([report], evening())
  (overview, _) = drawn(app, (80, 24), "")
  expect overview.contains("Seen once 123,456 ") and not overview.contains("…")
  expect drawn(app, (80, 24), "b").1 == "common 60 min ahead 60k ann"
}

test "a count beside Seen once loses digits, and then what it came from, as it grows" {
  (once, finds, expected) = each(
    (191, 186, "191 in ~186 inputs"),
    (2468, 1235, "2,468 in ~1.2k inputs"),
    (123_456, 60_000, "123,456 in ~60k tries"),
    (123_456_789, 60_000, "123,456,789"),
  )
  app = app_with(ann_and_bob(), evening())
  survey = Survey { ..app.survey else panic("there's a report"), once, finds }
  room = Room { columns: each(60, 80), rows: 24 }
  var session = ui.Session.new((room.columns, room.rows))
  frame = session.render((edit provider) => with ui.View = edit provider {
    outlook.show(survey, app.limit, evening(), room)
  })

  expect between(words_in(frame.text()), "Seen once", "Next day") == expected
}

// The keys for the older build take a third row at 60 columns.
fn in_two_builds(reports: [Report]) -> App {
  app_with([Report { ..batch("ann", 1, []), build: "b0" }] + reports, evening())
}

test "at 60 by 16, the what-if page gives each wait and verdict in a line, and the limit once" {
  (text, _) = drawn(in_two_builds(trio()), (60, 16), "w- ")
  expect text.contains("What it would change (limit 8 hours)")
  expect between(text, "Now", "These are")
    == "Even odds within 2.6 h, within limit. Unticked only Even odds within 10 h, past limit. Left behind 3 branches"
}

test "a guess that's shortened is still called one, and its chance still isn't zero" {
  app = in_two_builds(moved_back(long_run("bob"), 24h))
  expect drawn(app, (60, 16), "").0.contains(
    "too small to measure, but isn't zero. At a guess, a new branch takes 10 h or more. Within your limit of 1 day, for about 14 h, if testing resumes (a guess)."
  )
  expect between(drawn(in_two_builds(long_run("bob")), (60, 16), "w").0, "Now", "Left behind")
    == "At a guess, 10 h or more, within limit. Unticked only Too small a chance to measure, not zero."
}

test "the reason goes before the figures do, and the selection stays in sight as the screen shrinks" {
  var app = app_with(trio(), evening()), session = ui.Session.new((80, 24))
  _ = press(edit session, edit app, "{down}{down}")
  for (rows, has_figures, has_reason) in [
    (19, true, true),
    (18, true, false),
    (17, true, false),
    (16, false, true),
  ] {
    session.resize((80, rows))
    frame = press(edit session, edit app, "")
    expect ui.highlighted_text(frame).contains("bob")
    expect frame.text().contains("Seen twice") == has_figures
    expect frame.text().contains("bob has only repeated") == has_reason
  }
}

test "a header with long counts shortens its words" {
  reports = List.filled_by(1000, number => Report { ..batch("ann", 1, []), build: "b{number}" })
  var app = app_with(reports, evening())
  app.finish_poll(follow.Status { troubles: List.filled(100_000, "denied") }, evening())
  expect drawn(app, (60, 16), "").0
    .starts_with("Build 1000 of 1000: b999 100,000 problems None running")
}

test "on a narrow screen, the workers' title drops its first count" {
  var app = app_with(four_workers(), evening())
  press_r_on(edit app, "di")
  (columns, first) = each((80, "1 to give more time, "), (60, ""))
  expect drawn(app, (columns, 24), "").0
    .contains("╭ 4 workers: {first}1 to stop, 1 to check, 1 retired ─")
}

test "on a narrow screen, the title of a worker's own branches drops their order" {
  name = "fuzz-parser-grammar-02"
  app = app_with(finding_two(name) + long_run("bob"), evening())
  (columns, order) = each((80, ", newest first"), (60, ""))
  expect drawn(app, (columns, 24), "\r").0
    .contains("╭ 2 branches that only {name} has reached{order} ─")
}

test "a time in the future is shortened on the page of branches, but not among those left behind" {
  var ahead = work("ann", 1, 1h, took: 1h)
  ahead.hits["x"] = 1
  app = app_with([ahead, work("bob", 1, 0s, took: 1h)], evening())
  expect drawn(app, (80, 24), "").0.contains("Last new one 60 min from now")
  expect drawn(app, (80, 24), "b").1 == "x 60 min ahead 1 ann"
  expect drawn(app, (80, 24), "w \r").0.contains("Reached by x 60 min from now 1 ann ╰")
}

table Ending | offset: Duration {
  just_now   | 0s
  ahead      | 23h
  yesterday  | -30h
  years_ago  | -8766h * 3
}

table Length | took: Duration {
  instant    | 1us
  minute     | 1m
  days       | 60h
  years      | 8766h * 19 / 2
}

table Amount | count: Size {
  zero       | 0
  one        | 1
  some_more  | 123
  thousands  | 1234
}

table Effort | inputs: Int {
  idle       | 0
  least      | 1
  usual      | 60_000
  most       | Int.max_value()
}

// One batch each, from 1, 4, 9 or 16 workers. The first of them has the branches of its own.
data Team {
  size: Few,
  ending: Ending,
  length: Length,
  effort: Effort,
  own: Amount,
  hits: Few,
  has_long_names: Bool,
}

data Situation { teams: [Team; 3], has_older_build: Bool, has_odd_limit: Bool, retires_one: Bool }

// A worker's name is mostly @, so that any part of it that's cut can be told from a figure that is.
fn Team.reports(self, team: Int) -> List<Report> {
  List.filled_by((@size + 1).pow(2), member => {
    name = "@{"@".repeat(if @has_long_names { 40 + 9 * member } else { 0 })}{team}{member}"
    var report = Report {
      ..batch(name, 1, []),
      ended: evening() + @ending.offset,
      took: @length.took,
      inputs: @effort.inputs,
    }

    if report.inputs > 0 {
      report.hits["main"] = report.inputs
      for n in 0..if member == 0 { @own.count } else { 0 } {
        report.hits["{team}:{n}"] = 1 + @hits / 2
      }
    }

    report
  })
}

fn Situation.app(self) -> App {
  var reports = [0, 1, 2].flat_map(team => @teams[team].reports(team))
  if @has_older_build {
    reports.push(Report { ..batch("@0", 1, []), build: "b0", ended: evening() - 8766h * 20 })
  }

  var app = app_with(reports, evening())
  if @has_odd_limit { app.set_limit(limit_of("525599m")) }
  if @retires_one { app.toggle_retired(evening()) }
  app
}

fn has_cut(text: Str) -> Bool {
  text.words().any(word => word.contains("…") and not word.starts_with("@"))
}

type Columns = Int where 60 <= it <= 100
type Rows = Int where 16 <= it <= 26

test "from 60 by 16 up, the selected worker's advice and the caveat are there, and no figure is cut" (
  situation: Situation,
  columns: Columns,
  rows: Rows,
  downs: Few,
) {
  set_time_limit(120s)
  app = situation.app()
  moves = down.repeat(downs * downs)
  for size in [(60, 16), (80, 24), (columns, 16), (60, rows), (columns, rows)] {
    for (page, listed) in [
      ("", app.survey?.workers else []),
      ("w", app.candidates()),
      ("w ", app.candidates()),
    ] {
      (text, selected) = drawn(app, size, "{page}{if page == "" { home } else { "" }}{moves}")
      expect text.contains(caveat) and not has_cut(text)
      if listed.get(min(downs * downs, listed.size - 1)) is some(worker) {
        expect selected.contains("{worker.standing.name.last_bytes(2)} ")
        expect selected.contains(workers.badge(worker.advice).0)
      }
    }

    for page in ["b", "\r", "w \r"] { expect not has_cut(drawn(app, size, page).0) }
  }
}
