// The page for trying out what it would cost to stop some workers.
import extra/term_ui as ui
import extra/tui { Style }
import ./fit { Room }
import ./forecast { Forecast, Record }
import ./limit { Limit }
import ./names
import ./outlook
import ./ranking { Ranking }
import ./stopping { Ticks }
import ./survey { Survey }
import ./verdict { Verdict }
import ./words
import ./workers

table Column | title: Str        | width: ui.Length | align: ui.Align {
  tick       | ""                | :fixed(3)        | :left
  worker     | "Worker"          | :fill            | :left
  advice     | "Advice"          | :fixed(15)       | :left
  wait       | "Even odds alone" | :fixed(15)       | :right
}

// How much is said of each forecast, most first.
type Detail = sentences | one_line | wait_only

const label_width = 15

// Returns the row that's selected now. The list comes first, so that its rows stay where they are
// when the text below changes its height.
pub fn show(survey: Survey?, ticks: Ticks, limit: Limit, selected: Size, room: Room) -> Size {
  claim ui.text(
    content: "These are estimates. However long it stays quiet, more may remain."
  ) called

  var row = selected
  ui.panel("What if I stop these?", height: :fill, padding: (1, 0), () => {
    if survey is some(shown) and shown.is_live {
      row = list(shown, ticks, selected)
    } else {
      ui.text("No worker is running.")
    }
  })

  (title, entries) = if survey is some(shown)
      and shown.is_live
      and shown.forecast() is some(forecast) {
    changes(shown, forecast, ticks, limit, room)
  } else {
    ("What it would change", [])
  }

  ui.panel(title, height: :fit, padding: (1, 0), () => {
    for (name, text) in entries { entry(name, text) }
    if entries.is_empty() { ui.text("Your limit is {limit.in_words()}.") }
    ui.text(outlook.caveat, style: Style { dim: true })
  })

  row
}

fn list(survey: Survey, ticks: Ticks, selected: Size) -> Size {
  running = stopping.candidates(survey)
  headings = Column.all.map(column => ui.TableColumn {
    title: column.title,
    width: column.width,
    align: column.align,
  })

  ui.table_list(
    "candidates",
    headings,
    running.size,
    selected,
    (index, at) => cell(survey, ticks, running[index], Column.all[at]),
  )
}

fn cell(survey: Survey, ticks: Ticks, worker: Ranking, column: Column) {
  name = worker.standing.name
  match column {
    :tick => ui.label(if ticks.has(name) { "[x]" } else { "[ ]" })
    :worker => names.show(name)
    :advice => {
      (advice, color) = workers.badge(worker.advice)
      ui.label(advice, style: Style { color })
    }
    :wait => ui.label(stopping.own_wait(survey, name).map(words.span) else "-", align: :right)
  }
}

// Returns the lower panel's title and entries, in as much detail as leaves room for a worker's row.
fn changes(
  survey: Survey,
  forecast: Forecast,
  ticks: Ticks,
  limit: Limit,
  room: Room,
) -> (Text, List<(Text, Text)>) {
  left = words.branches(stopping.left_behind(survey, ticks).count(is_left => is_left))
  unticked = stopping.unticked(survey, ticks)
  width = room.panel_width()
  var entries = List<(Text, Text)>(), title = "What it would change"
  for detail in Detail.all {
    entries = [
      ("Now", as_it_is(forecast, limit, detail)),
      ("Unticked only", prospects(unticked, limit, detail)),
      ("Left behind", left),
    ]
    rows = entries.sum(((_, text)) => fit.rows_for(text, width - label_width))
    if room.holds_beside_table(rows + fit.rows_for(outlook.caveat, width)) { break }
    title = "What it would change (limit {limit.in_words()})"
  }

  (title, entries)
}

fn as_it_is(forecast: Forecast, limit: Limit, detail: Detail) -> Text {
  if detail is not :sentences {
    return in_brief(forecast, Verdict.of(forecast, limit), detail)
  }

  wait = if forecast.is_measured() {
    even_odds(forecast)
  } else {
    "At a guess, the next new branch takes {words.span(forecast.wait_for(0.5))} or more."
  }

  "{wait}\n{outlook.verdict_on(forecast, limit, is_live: true)}"
}

// These get no guess, since it could make stopping the best worker look like a gain.
fn prospects(unticked: [Record], limit: Limit, detail: Detail) -> Text {
  forecast = Forecast.of(unticked) else return "No worker would be left."
  if not forecast.is_measured() {
    if detail is not :sentences { return "Too small a chance to measure, not zero." }
    return "None of them has a branch that was seen once, so their chance is too small to measure. That doesn't make it zero."
  }

  verdict = Verdict.of(forecast, limit)
  if detail is not :sentences { return in_brief(forecast, verdict, detail) }
  "{even_odds(forecast)}\n{verdict.in_words(limit)}."
}

fn in_brief(forecast: Forecast, verdict: Verdict, detail: Detail) -> Text {
  span = words.span(forecast.wait_for(0.5))
  wait = if forecast.is_measured() {
    "Even odds within {span}"
  } else {
    "At a guess, {span} or more"
  }

  if detail is :wait_only { return "{wait}." }
  "{wait}, {if verdict is :past { "past" } else { "within" }} limit."
}

fn even_odds(forecast: Forecast) -> Text {
  "Even odds of a new branch within {words.span(forecast.wait_for(0.5))}."
}

fn entry(name: Str, text: Str) {
  ui.row(() => {
    ui.label(name, style: Style { bold: true }, width: :fixed(label_width))
    ui.text(text, width: :fill)
  })
}
