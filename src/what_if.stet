// The page for trying out what it would cost to stop some workers.
import extra/term_ui as ui
import extra/tui { Style }
import ./fit { Room }
import ./forecast { Forecast }
import ./limit { Limit }
import ./names
import ./outlook
import ./ranking { Ranking }
import ./stopping { Ticks }
import ./survey { Survey }
import ./verdict { Verdict }
import ./words
import ./workers

table Column | title: Str        | width: ui.Length | align: ui.Align {
  tick       | ""                | :fixed(3)        | :left
  worker     | "Worker"          | :fill            | :left
  advice     | "Advice"          | :fixed(15)       | :left
  wait       | "Even odds alone" | :fixed(15)       | :right
}

// How much is said of each forecast, most first.
type Detail = sentences | one_line | wait_only

// What the lower panel says.
type Comparison { now: Forecast, unticked: Forecast?, left_behind: Size }

// How it says that. Each entry is a label and its text.
type Changes { title: Text = changes_title, entries: List<(Text, Text)> = [] }

const changes_title = "What it would change"
const label_width = 15

// Returns the row that's selected now. The list comes first, so that its rows stay where they are
// when the text below changes its height.
pub fn show(survey: Survey?, ticks: Ticks, limit: Limit, selected: Size, room: Room) -> Size {
  claim ui.text(
    content: "These are estimates. However long it stays quiet, more may remain."
  ) called

  var row = selected
  ui.panel("What if I stop these?", height: :fill, padding: (1, 0), () => {
    if survey is some(shown) and shown.is_live {
      row = list(shown, ticks, selected)
    } else {
      ui.text("No worker is running.")
    }
  })

  changes = if survey is some(shown) and Comparison.of(shown, ticks) is some(comparison) {
    comparison.fitted(limit, room)
  } else {
    Changes {}
  }

  ui.panel(changes.title, height: :fit, padding: (1, 0), () => {
    for (name, text) in changes.entries { entry(name, text) }
    if changes.entries.is_empty() { ui.text("Your limit is {limit.in_words()}.") }
    ui.text(outlook.caveat, style: Style { dim: true })
  })

  row
}

fn list(survey: Survey, ticks: Ticks, selected: Size) -> Size {
  running = stopping.candidates(survey)
  headings = Column.all.map(column => ui.TableColumn {
    title: column.title,
    width: column.width,
    align: column.align,
  })

  ui.table_list(
    "candidates",
    headings,
    running.size,
    selected,
    (index, at) => cell(survey, ticks, running[index], Column.all[at]),
  )
}

fn cell(survey: Survey, ticks: Ticks, worker: Ranking, column: Column) {
  name = worker.standing.name
  match column {
    :tick => ui.label(if ticks.has(name) { "[x]" } else { "[ ]" })
    :worker => names.show(name)
    :advice => {
      (advice, color) = workers.badge(worker.advice)
      ui.label(advice, style: Style { color })
    }
    :wait => ui.label(stopping.own_wait(survey, name).map(words.span) else "-", align: :right)
  }
}

// There's nothing to compare unless a worker is running.
fn Comparison.of(survey: Survey, ticks: Ticks) -> Comparison? {
  if not survey.is_live { return none }
  Comparison {
    now: try survey.forecast(),
    unticked: Forecast.of(stopping.unticked(survey, ticks)),
    left_behind: stopping.left_behind(survey, ticks).count(is_left => is_left),
  }
}

// Gives as much detail as leaves room for a worker's row.
fn Comparison.fitted(self, limit: Limit, room: Room) -> Changes {
  width = room.panel_width()
  for detail in [Detail.sentences, :one_line] {
    changes = @in_words(limit, detail)
    rows = changes.entries.sum(((_, text)) => fit.rows_for(text, width - label_width))
    if room.holds_beside_table(rows + fit.rows_for(outlook.caveat, width)) { return changes }
  }

  @in_words(limit, :wait_only)
}

fn Comparison.in_words(self, limit: Limit, detail: Detail) -> Changes {
  Changes {
    // Only the sentences name the limit themselves.
    title: if detail is :sentences {
      changes_title
    } else {
      "{changes_title} (limit {limit.in_words()})"
    },
    entries: [
      ("Now", describe(@now, limit, detail)),
      ("Unticked only", describe_unticked(@unticked, limit, detail)),
      ("Left behind", words.branches(@left_behind)),
    ],
  }
}

fn describe(forecast: Forecast, limit: Limit, detail: Detail) -> Text {
  span = words.span(forecast.wait_for(0.5))
  (sentence, phrase) = if forecast.is_measured() {
    ("Even odds of a new branch within {span}.", "Even odds within {span}")
  } else {
    ("At a guess, the next new branch takes {span} or more.", "At a guess, {span} or more")
  }

  match detail {
    :sentences => "{sentence}\n{outlook.verdict_on(forecast, limit, is_live: true)}"
    :one_line =>
      "{phrase}, {if Verdict.of(forecast, limit) is :past { "past" } else { "within" }} limit."
    :wait_only => "{phrase}."
  }
}

// These get no guess, since it could make stopping the best worker look like a gain.
fn describe_unticked(unticked: Forecast?, limit: Limit, detail: Detail) -> Text {
  forecast = unticked else return "No worker would be left."
  if forecast.is_measured() { return describe(forecast, limit, detail) }
  if detail is not :sentences { return "Too small a chance to measure, not zero." }
  "None of them has a branch that was seen once, so their chance is too small to measure. That doesn't make it zero."
}

fn entry(name: Str, text: Str) {
  ui.row(() => {
    ui.label(name, style: Style { bold: true }, width: :fixed(label_width))
    ui.text(text, width: :fill)
  })
}
