// Checks that what matters is on the screen, and is whole, from 60 by 16 up.
import extra/term_ui as ui
import ./app { App }
import ./report { Report }
import ./samples { Few, batch, evening, long_run }
import ./screens { app_with, limit_of, press }
import ./workers

const down = "\x1b[B"
const caveat = "These are estimates. However long it stays quiet, more may remain."

fn words_in(text: Str) -> Text { text.replace("│", " ").words().list().join(" ") }

// Returns the words on the screen after these keys, and those in the selected row.
fn drawn(take app: App, size: (Int, Int), keys: Str) -> (Text, Text) {
  var session = ui.Session.new(size)
  frame = press(edit session, edit app, keys)
  (words_in(frame.text()), words_in(ui.highlighted_text(frame)))
}

fn ann_and_bob() -> List<Report> {
  var ann = long_run("ann")
  ann[99].hits["a1"] = 1
  ann[199].hits["a2"] = 1
  ann + long_run("bob")
}

test "a small screen shows the selected worker's advice, the wait, and that more may remain" {
  app = app_with(ann_and_bob(), evening())
  (size, page) = (each((80, 18), (80, 16), (60, 16)), each("", "w"))
  for (keys, name, advice) in [("", "ann", "More time"), (down, "bob", "Stop: repeats")] {
    (text, selected) = drawn(app, size, "{page}{keys}")
    expect selected.contains(name) and selected.contains(advice)
    expect text.contains(caveat) and text.contains("Even odds of a new branch within 3.5 h")
    expect not text.contains("…")
  }
}

test "a long count beside Seen once isn't cut, and nor is a time in the future" {
  var report = Report { ..long_run("ann", 1)[0], ended: evening() + 1h }
  for number in 0..123_456 { report.hits["x{number}"] = 1 }
  app = app_with([report], evening())
  (overview, _) = drawn(app, (80, 24), "")
  expect overview.contains("Seen once 123,456 ") and not overview.contains("…")
  expect drawn(app, (80, 24), "b").1 == "common 60 min ahead 60k ann"
}

table Ending | offset: Duration {
  just_now   | 0s
  ahead      | 23h
  yesterday  | -30h
  years_ago  | -8766h * 3
}

table Length | took: Duration {
  instant    | 1us
  minute     | 1m
  days       | 60h
  years      | 8766h * 19 / 2
}

table Amount | count: Size {
  zero       | 0
  one        | 1
  some_more  | 123
  thousands  | 1234
}

table Effort | inputs: Int {
  idle       | 0
  least      | 1
  usual      | 60_000
  most       | Int.max_value()
}

// One batch each, from 1, 4, 9 or 16 workers. The first of them has the branches of its own.
data Team {
  size: Few,
  ending: Ending,
  length: Length,
  effort: Effort,
  own: Amount,
  hits: Few,
  has_long_names: Bool,
}

data Situation { teams: [Team; 3], has_older_build: Bool, has_odd_limit: Bool, retires_one: Bool }

// A worker's name begins with @, so that one that's shortened can be told from a figure that's cut.
fn Team.reports(self, team: Int) -> List<Report> {
  List.filled_by((@size + 1).pow(2), member => {
    name = "@{"n".repeat(if @has_long_names { 40 + 9 * member } else { 0 })}{team}{member}"
    var report = Report {
      ..batch(name, 1, []),
      ended: evening() + @ending.offset,
      took: @length.took,
      inputs: @effort.inputs,
    }

    if report.inputs > 0 {
      report.hits["main"] = report.inputs
      for n in 0..if member == 0 { @own.count } else { 0 } {
        report.hits["{team}:{n}"] = 1 + @hits / 2
      }
    }

    report
  })
}

fn Situation.app(self) -> App {
  var reports = [0, 1, 2].flat_map(team => @teams[team].reports(team))
  if @has_older_build {
    reports.push(Report { ..batch("@0", 1, []), build: "b0", ended: evening() - 8766h * 20 })
  }

  var app = app_with(reports, evening())
  if @has_odd_limit { app.set_limit(limit_of("525599m")) }
  if @retires_one { app.toggle_retired(evening()) }
  app
}

fn has_cut(text: Str) -> Bool {
  text.words().any(word => word.contains("…") and not word.starts_with("@"))
}

type Columns = Int where 60 <= it <= 100
type Rows = Int where 16 <= it <= 26

test "from 60 by 16 up, the selected worker's advice and the caveat are there, and no figure is cut" (
  situation: Situation,
  columns: Columns,
  rows: Rows,
  downs: Few,
) {
  app = situation.app()
  moves = down.repeat(downs * downs)
  for size in [(60, 16), (80, 24), (columns, 16), (60, rows), (columns, rows)] {
    for (page, listed) in [
      ("", app.survey?.workers else []),
      ("w", app.candidates()),
      ("w ", app.candidates()),
    ] {
      (text, selected) = drawn(app, size, "{page}{if page == "" { "\x1b[H" } else { "" }}{moves}")
      expect text.contains(caveat) and not has_cut(text)
      if listed.get(min(downs * downs, listed.size - 1)) is some(worker) {
        expect selected.contains("{worker.standing.name.last_bytes(2)} ")
        expect selected.contains(workers.badge(worker.advice).0)
      }
    }

    for page in ["b", "\r", "w \r"] { expect not has_cut(drawn(app, size, page).0) }
  }
}
