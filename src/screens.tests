// Draws the screen for the other tests.
import json
import extra/term_ui as ui
import extra/tui
import ./app { App }
import ./follow
import ./limit { Limit }
import ./ranking { Ranking }
import ./report { Report }
import ./samples { evening }
import ./view

// What a terminal sends for each of these keys.
pub const up = "\x1b[A"
pub const down = "\x1b[B"
pub const home = "\x1b[H"
pub const end_key = "\x1b[F"
pub const escape = "\x1b"

// This is spelled out again, so that a slip in the program's own copy would be noticed.
pub const caveat = "These are estimates. However long it stays quiet, more may remain."

// Leaves out the panels' sides, and puts one space between the words.
pub fn words_in(text: Str) -> Text { text.replace("│", " ").words().list().join(" ") }

pub fn app_with(reports: [Report], now: Moment) -> App {
  var app = App.new()
  for index, each in reports { app.receive("log:{index + 1}", json.encode(each), now) }
  app.finish_poll(follow.Status {}, now)
  app
}

pub fn render(edit session: ui.Session, edit app: App, now: Moment) -> tui.Frame {
  session.render((edit provider) => with ui.View = edit provider { view.show(edit app, now) })
}

// Returns the frame after these keys, which are pressed in the evening.
pub fn press(edit session: ui.Session, edit app: App, keys: Str) -> tui.Frame {
  session.send_keys(keys)
  render(edit session, edit app, evening())
}

pub fn deliver(edit app: App, reports: [Report], now: Moment) {
  for each in reports { app.receive("log", json.encode(each), now) }
  app.finish_poll(follow.Status {}, now)
}

// The report is read at the moment that its batch ends.
pub fn deliver_on_time(edit app: App, report: Report) { deliver(edit app, [report], report.ended) }

// The workers in the build that's shown, from the top of the table down.
pub fn ranked(app: App) -> List<Ranking> { app.survey?.workers else panic("there's a report") }

pub fn told_to_stop(app: App) -> List<Text> {
  ranked(app).filter(worker => worker.advice is :repeating).map(worker => worker.standing.name)
}

// Returns the text on the screen after these keys, with one space between its words.
pub fn screen(reports: [Report], now: Moment, keys: Str = "", columns: Int = 80) -> Text {
  screen_of(app_with(reports, now), now, keys, columns)
}

pub fn screen_of(take app: App, now: Moment, keys: Str = "", columns: Int = 80) -> Text {
  var session = ui.Session.new((columns, 24))
  session.send_keys(keys)
  words_in(render(edit session, edit app, now).text())
}

pub fn limit_of(text: Str) -> Limit { Limit.read(text) else panic("it's a valid limit") }

// Returns the screen in the evening, as if `limit` had followed --limit.
pub fn screen_with_limit(reports: [Report], limit: Str, keys: Str = "") -> Text {
  var app = app_with(reports, evening())
  app.set_limit(limit_of(limit))
  screen_of(app, evening(), keys)
}

pub fn between(text: Str, start: Str, end: Str) -> Text {
  (_, some(rest)) = text.cut_text(start) else panic("the start is on the screen")
  (middle, some(_)) = rest.cut_text(end) else panic("the end is on the screen")
  copy middle.trim()
}

// Moves the selection to this worker, and presses r.
pub fn press_r_on(edit app: App, worker: Str) {
  row = ranked(app).find_where(each => each.standing.name == worker)
  var session = ui.Session.new((80, 24))
  _ = press(edit session, edit app, "{up.repeat(3)}{down.repeat(row else panic("it's listed"))}r")
}

pub fn lines_of(take app: App) -> List<Text> {
  var session = ui.Session.new((80, 24))
  press(edit session, edit app, "").text().lines().map(line => copy line)
}

// Each worker's name and advice, from the top of the table down.
pub fn rows(app: App) -> Text {
  lines_of(app)
    .map(line => words_in(line).words().map(word => copy word))
    .filter(cells => cells is [_, _, "h" | "min", _, _, _, _, _, ..])
    .map(cells => "{cells[0]} {cells[7..].join(" ")}")
    .join(", ")
}
