// The page for trying out what it would cost to stop some workers.
import extra/term_ui as ui
import extra/tui { Style }
import ./forecast { Forecast, Record }
import ./limit { Limit }
import ./names
import ./outlook
import ./ranking { Ranking }
import ./stopping { Ticks }
import ./survey { Survey }
import ./verdict { Verdict }
import ./words
import ./workers

table Column | title: Str        | width: ui.Length | align: ui.Align {
  tick       | ""                | :fixed(3)        | :left
  worker     | "Worker"          | :fill            | :left
  advice     | "Advice"          | :fixed(15)       | :left
  wait       | "Even odds alone" | :fixed(15)       | :right
}

// Returns the row that's selected now. The list comes first, so that its rows stay where they are
// when the text below changes its height.
pub fn show(survey: Survey?, ticks: Ticks, limit: Limit, selected: Size) -> Size {
  claim ui.text(
    content: "These are estimates. However long it stays quiet, more may remain."
  ) called

  var row = selected
  ui.panel("What if I stop these?", height: :fill, padding: (1, 0), () => {
    if survey is some(shown) and shown.is_live {
      row = list(shown, ticks, selected)
    } else {
      ui.text("No worker is running.")
    }
  })

  ui.panel("What it would change", height: :fit, padding: (1, 0), () => {
    if survey is some(shown) and shown.is_live {
      entry("Now", "{wait_now(shown)}\n{outlook.verdict_on(shown, limit)}")
      entry("Unticked only", prospects(stopping.unticked(shown, ticks), limit))
      entry(
        "Left behind",
        words.branches(stopping.left_behind(shown, ticks).count(is_left => is_left)),
      )
    } else {
      ui.text("Your limit is {limit.in_words()}.")
    }

    ui.text(outlook.caveat, style: Style { dim: true })
  })

  row
}

fn list(survey: Survey, ticks: Ticks, selected: Size) -> Size {
  running = stopping.candidates(survey)
  headings = Column.all.map(column => ui.TableColumn {
    title: column.title,
    width: column.width,
    align: column.align,
  })

  ui.table_list(
    "candidates",
    headings,
    running.size,
    selected,
    (index, at) => cell(survey, ticks, running[index], Column.all[at]),
  )
}

fn cell(survey: Survey, ticks: Ticks, worker: Ranking, column: Column) {
  name = worker.standing.name
  match column {
    :tick => ui.label(if ticks.has(name) { "[x]" } else { "[ ]" })
    :worker => names.show(name)
    :advice => {
      (advice, color) = workers.badge(worker.advice)
      ui.label(advice, style: Style { color })
    }
    :wait => ui.label(stopping.own_wait(survey, name).map(words.span) else "-", align: :right)
  }
}

fn wait_now(survey: Survey) -> Text {
  forecast = survey.forecast else panic("a running worker has tried inputs")
  if forecast.is_measured() { return even_odds(forecast) }
  "At a guess, the next new branch takes {words.span(forecast.wait_for(0.5))} or more."
}

// These get no guess, since it could make stopping the best worker look like a gain.
fn prospects(unticked: [Record], limit: Limit) -> Text {
  forecast = Forecast.of(unticked) else return "No worker would be left."
  if not forecast.is_measured() {
    return "None of them has a branch that was seen once, so their chance is too small to measure. That doesn't make it zero."
  }

  verdict = Verdict.of(unticked, limit) else panic("there's a forecast")
  "{even_odds(forecast)}\n{verdict.in_words(limit)}."
}

fn even_odds(forecast: Forecast) -> Text {
  "Even odds of a new branch within {words.span(forecast.wait_for(0.5))}."
}

fn entry(name: Str, text: Str) {
  ui.row(() => {
    ui.label(name, style: Style { bold: true }, width: :fixed(15))
    ui.text(text, width: :fill)
  })
}
