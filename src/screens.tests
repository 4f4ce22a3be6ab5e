// Draws the screen for the other tests.
import json
import extra/term_ui as ui
import extra/tui
import ./app { App }
import ./follow
import ./limit { Limit }
import ./report { Report }
import ./samples { evening }
import ./view

pub fn app_with(reports: [Report], now: Moment) -> App {
  var app = App.new()
  for index, each in reports { app.receive("log:{index + 1}", json.encode(each), now) }
  app.finish_poll(follow.Status {}, now)
  app
}

pub fn render(edit session: ui.Session, edit app: App, now: Moment) -> tui.Frame {
  session.render((edit provider) => with ui.View = edit provider { view.show(edit app, now) })
}

// Returns the frame after these keys, which are pressed in the evening.
pub fn press(edit session: ui.Session, edit app: App, keys: Str) -> tui.Frame {
  session.send_keys(keys)
  render(edit session, edit app, evening())
}

pub fn deliver(edit app: App, reports: [Report], now: Moment) {
  for each in reports { app.receive("log", json.encode(each), now) }
  app.finish_poll(follow.Status {}, now)
}

// Returns the text on the screen after these keys, with one space between its words.
pub fn screen(reports: [Report], now: Moment, keys: Str = "", columns: Int = 80) -> Text {
  screen_of(app_with(reports, now), now, keys, columns)
}

pub fn screen_of(take app: App, now: Moment, keys: Str = "", columns: Int = 80) -> Text {
  var session = ui.Session.new((columns, 24))
  session.send_keys(keys)
  render(edit session, edit app, now).text().replace("│", " ").words().list().join(" ")
}

pub fn limit_of(text: Str) -> Limit { Limit.read(text) else panic("it's a valid limit") }

// Returns the screen in the evening, as if `limit` had followed --limit.
pub fn screen_with_limit(reports: [Report], limit: Str, keys: Str = "") -> Text {
  var app = app_with(reports, evening())
  app.set_limit(limit_of(limit))
  screen_of(app, evening(), keys)
}

pub fn between(text: Str, start: Str, end: Str) -> Text {
  (_, some(rest)) = text.cut_text(start) else panic("the start is on the screen")
  (middle, some(_)) = rest.cut_text(end) else panic("the end is on the screen")
  copy middle.trim()
}
