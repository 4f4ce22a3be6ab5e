// The page for trying out what it would cost to stop some workers.
import extra/term_ui as ui
import extra/tui { Style }
import ./limit { Limit }
import ./names
import ./outlook
import ./ranking { Ranking }
import ./stopping
import ./survey { Survey }
import ./words
import ./workers

table Column | title: Str        | width: ui.Length | align: ui.Align {
  worker     | "Worker"          | :fill            | :left
  advice     | "Advice"          | :fixed(15)       | :left
  wait       | "Even odds alone" | :fixed(15)       | :right
}

// Returns the row that's selected now. The list comes first, so that its rows stay where they are
// when the text below changes its height.
pub fn show(survey: Survey?, limit: Limit, selected: Size) -> Size {
  claim ui.text(
    content: "These are estimates. However long it stays quiet, more may remain."
  ) called

  var row = selected
  ui.panel("What if I stop these?", height: :fill, padding: (1, 0), () => {
    if survey is some(shown) and shown.is_live {
      row = list(shown, selected)
    } else {
      ui.text("No worker is running.")
    }
  })

  ui.panel("What it would change", height: :fit, padding: (1, 0), () => {
    if survey is some(shown) and shown.is_live {
      entry("Now", "{wait_now(shown)}\n{outlook.verdict_on(shown, limit)}")
    } else {
      ui.text("Your limit is {limit.in_words()}.")
    }

    ui.text(outlook.caveat, style: Style { dim: true })
  })

  row
}

fn list(survey: Survey, selected: Size) -> Size {
  running = stopping.candidates(survey)
  headings = Column.all.map(column => ui.TableColumn {
    title: column.title,
    width: column.width,
    align: column.align,
  })

  ui.table_list(
    "candidates",
    headings,
    running.size,
    selected,
    (index, at) => cell(survey, running[index], Column.all[at]),
  )
}

fn cell(survey: Survey, worker: Ranking, column: Column) {
  name = worker.standing.name
  match column {
    :worker => names.show(name)
    :advice => {
      (advice, color) = workers.badge(worker.advice)
      ui.label(advice, style: Style { color })
    }
    :wait => ui.label(stopping.own_wait(survey, name).map(words.span) else "-", align: :right)
  }
}

fn wait_now(survey: Survey) -> Text {
  forecast = survey.forecast else panic("a running worker has tried inputs")
  wait = words.span(forecast.wait_for(0.5))
  if forecast.is_measured() {
    "Even odds of a new branch within {wait}."
  } else {
    "At a guess, the next new branch takes {wait} or more."
  }
}

fn entry(name: Str, text: Str) {
  ui.row(() => {
    ui.label(name, style: Style { bold: true }, width: :fixed(15))
    ui.text(text, width: :fill)
  })
}
