// What the screen shows, and what each key does.
import extra/term_ui as ui
import extra/tui { Style }
import ./app { App, Page }
import ./discoveries
import ./fit { Room }
import ./help
import ./outlook
import ./what_if
import ./words
import ./workers

// This runs again after every key or timer, so it changes the app only in a key's handler.
pub fn show(edit app: App, now: Moment) {
  // The figures are those of the survey whose build the header names.
  claim header(app: old app) called
  claim before outlook.show(survey, _, _, _) { identical(old app.survey, survey) }
  claim before discoveries.show(survey, _, _, _, _) { identical(old app.survey, survey) }
  claim before discoveries.show_left_behind(survey, _, _, _, _) {
    identical(old app.survey, survey)
  }

  claim before what_if.show(survey, _, _, _, _) { identical(old app.survey, survey) }
  claim before workers.show(ranked, _, _, _) {
    old app.survey is some(survey) and identical(survey.workers, ranked)
  }

  header(app)
  match app.page {
    :overview => overview(edit app, now)
    :discoveries(worker) => if app.survey is some(survey) {
      row = in_room(
        app.discovery_row,
        (room, selected) => discoveries.show(survey, worker, selected, now, room),
      )
      app.select_discovery(row)
    } else {
      waiting(app)
    }
    :what_if => {
      row = in_room(
        app.candidate_row(),
        (room, selected) => what_if.show(app.survey, app.ticks(), app.limit, selected, room),
      )
      app.select_candidate(row)
    }
    :left_behind => if app.survey is some(survey) {
      row = in_room(
        app.discovery_row,
        (room, selected) => discoveries.show_left_behind(survey, app.ticks(), selected, now, room),
      )
      app.select_discovery(row)
    }
    :problems => problems(app)
    :help => help.show()
  }

  ui.key_help()
  keys(edit app, now)
}

// Draws a page that has a list, and returns the row that's selected now.
fn in_room(selected: Size, page: fn(Room, Size) -> Size) -> Size {
  var row = selected
  ui.with_size((columns, rows) => row = page(Room { columns, rows }, selected))
  row
}

fn keys(edit app: App, now: Moment) {
  claim before App.toggle_retired(_, _) { ui.is_pressed(key: :char('r')) returned true }

  if app.page is not :overview and ui.is_pressed(:escape, help: "back") {
    app.open(if app.page is :left_behind { :what_if } else { :overview })
  }

  if app.page is :overview and app.survey?.workers.get(app.worker_row()) is some(worker) {
    if ui.is_pressed(:enter, help: "its own") { app.open(:discoveries(worker.standing.name)) }
    action = if worker.advice is :retired { "unretire" } else { "retire it" }
    if ui.is_pressed(:char('r'), help: action) { app.toggle_retired(now) }
  }

  if app.page is :what_if and app.survey?.is_live == true {
    if ui.is_pressed(:char(' '), help: "tick") { app.toggle_tick() }
    if ui.is_pressed(:char('s'), help: "tick Stops") { app.tick_those_to_stop() }
    if ui.is_pressed(:enter, help: "list them") { app.open(:left_behind) }
  }

  page_key(edit app, 'w', :what_if, "what if")
  if app.page is :overview | :what_if {
    if ui.is_pressed(:char('+'), help: "raise limit") { app.set_limit(app.limit.longer()) }
    if ui.is_pressed(:char('-'), help: "lower limit") { app.set_limit(app.limit.shorter()) }
  }

  page_key(edit app, 'b', :discoveries(none), "branches")
  page_key(edit app, 'p', :problems, "problems")
  if app.builds.size > 1 {
    if ui.is_pressed(:char('['), help: "older") { app.change_build(-1, now) }
    if ui.is_pressed(:char(']'), help: "newer") { app.change_build(1, now) }
  }

  page_key(edit app, '?', :help, "help")
  if ui.is_pressed(:char('q'), help: "quit") { ui.quit() }
}

// The key that opens a page also closes it.
fn page_key(edit app: App, key: Char, page: Page, title: Str) {
  if ui.is_pressed(:char(key), help: title) {
    app.open(if app.page == page { :overview } else { page })
  }
}

const header_gap = 2
const header_padding = 1

fn header(app: App) {
  claim ui.label(content: build_title(app)) called
  claim if app.problem_count() > 0 {
    ui.label(content: app.problem_count().with_noun("problem", "problems")) called
  }

  var columns = 0
  ui.with_size(height: :fixed(0), (width, _) => columns = width)
  ui.row(gap: header_gap, padding: (header_padding, 0), () => {
    ui.label(build_title(app), style: Style { bold: true }, width: :fill)
    if app.problem_count() > 0 {
      ui.label(problems_label(app.problem_count()), style: Style { color: :red, bold: true })
    }

    if not app.status.is_caught_up {
      ui.spinner(title: "Reading reports")
    } else if app.survey is some(survey) {
      if survey.is_live {
        ui.label("{words.amount(survey.pace)} inputs/s", style: Style { color: :green })
      } else {
        room = room_for_notice(app, columns)
        notice = fit.first_within(room, ["No worker is running", "None running"])
        ui.label(notice, style: Style { color: :yellow })
      }
    }
  })
}

// What the header's other two labels leave, if the build's name is cut to an ellipsis. It allows
// for the last build's position and for a few problems, so that the notice keeps its words when the
// user changes builds or the first problem is listed.
fn room_for_notice(app: App, columns: Int) -> Int {
  others = [
    "{position_label(app.builds.size, app.builds.size)}…",
    problems_label(max(app.problem_count(), 2)),
  ]
  columns - 2 * header_padding - others.sum(label => label.char_count() + header_gap)
}

fn problems_label(count: Size) -> Text { count.with_noun("problem", "problems") }

fn position_label(number: Int, builds: Size) -> Text { "Build {number} of {builds}:" }

// The position comes first, so that a long name can't push it off the screen.
fn build_title(app: App) -> Text {
  claim if app.survey is some(survey) {
    result == "Build {survey.build}" or result.ends_with(": {survey.build}")
  }

  position = app.build_position() else return ""
  name = app.builds[position]
  if app.builds.size == 1 {
    "Build {name}"
  } else {
    "{position_label(position + 1, app.builds.size)} {name}"
  }
}

fn overview(edit app: App, now: Moment) {
  survey = app.survey else return waiting(app)
  row = in_room(app.worker_row(), (room, selected) => {
    outlook.show(survey, app.limit, now, room)
    workers.show(survey.workers, selected, now, room)
  })

  app.select_worker(row)
}

fn waiting(app: App) {
  ui.panel("Is testing still finding anything?", height: :fill, padding: (1, 0), () => {
    if app.status.is_caught_up { ui.text("Waiting for the first report.") }
  })
}

fn problems(app: App) {
  ui.panel("What couldn't be counted", height: :fill, padding: (1, 0), () => {
    if app.problem_count() == 0 { return ui.text("There are no problems.") }
    ui.scroll_list("problems", app.problem_count(), index => ui.text(app.problem(index)))
  })
}
