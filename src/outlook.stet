// The panel that says how likely a new branch is, and what that's based on.
import extra/term_ui as ui
import extra/tui { Style }
import ./fit { Room }
import ./forecast { Forecast }
import ./limit { Limit }
import ./survey { Survey }
import ./verdict { Verdict }
import ./words

pub const caveat = "These are estimates. However long it stays quiet, more may remain."
const horizons: [(Str, Duration)] = [("Next hour", 1h), ("Next day", 24h), ("Next week", 168h)]
const muted = Style { dim: true }

// The chances and the counts take this many rows, and the counts fit in this many columns.
const figure_rows = 5
const evidence_width = 31

// It leaves room for a worker's row, by leaving out the figures and then by shortening a guess.
pub fn show(survey: Survey, limit: Limit, now: Moment, room: Room) {
  claim ui.text(
    content: "These are estimates. However long it stays quiet, more may remain."
  ) called
  claim before figures(shown, its_forecast, _, _) {
    identical(shown, survey) and identical(its_forecast, survey.forecast())
  }

  width = room.panel_width()
  forecast = survey.forecast()

  // A wait that's in inputs can't be compared with the limit.
  verdict = if survey.pace > 0.0 and forecast is some(timed) {
    verdict_on(timed, limit, survey.is_live)
  } else {
    "Your limit is {limit.in_words()}."
  }

  full = headline(survey, forecast, is_brief: false)
  rows = fit.rows_for(full, width) + fit.rows_for(verdict, width) + fit.rows_for(caveat, width)
  opening = if room.holds_beside_table(rows) {
    full
  } else {
    headline(survey, forecast, is_brief: true)
  }

  ui.panel("Is testing still finding anything?", height: :fit, padding: (1, 0), () => {
    ui.text(opening, style: Style { bold: true })
    ui.text(verdict)
    if room.holds_beside_table(rows + figure_rows) { figures(survey, forecast, now, width) }
    ui.text(caveat, style: muted)
  })
}

fn figures(survey: Survey, forecast: Forecast?, now: Moment, width: Size) {
  // Each count stands beside its own name.
  claim fact("Branches reached", survey.discoveries.size.with_commas()) called
  claim fact("Seen twice", survey.twice.with_commas()) called
  claim any fact(name, value) returned _ {
    name == "Seen once"
      and (value == survey.once.with_commas()
        or value.starts_with("{survey.once.with_commas()} in "))
  }

  (gap, right) = gap_and_evidence_width(width)
  ui.row(gap: gap, () => {
    ui.column(width: :fill, () => if forecast is some(known) {
      chances(survey, known, width - gap - right)
    })

    ui.column(width: :fixed(right), () => evidence(survey, now, right))
  })
}

// The counts get three sevenths of what a wide gap leaves. If that's too little, the gap and the
// bars give way, until the counts have five ninths of the panel. That's just enough for them on a
// screen of 60 columns, the narrowest that has to show everything. On a narrower one, both shrink.
fn gap_and_evidence_width(panel_width: Size) -> (Size, Size) {
  (wide_gap, narrow_gap) = (4, 2)
  usual_share = ((panel_width - wide_gap) * 3).ceil_div(7)
  if usual_share >= evidence_width { return (wide_gap, usual_share) }

  largest_share = panel_width * 5 / 9
  (narrow_gap, min(evidence_width, largest_share))
}

expect [80, 60, 40].map(columns => gap_and_evidence_width(Room { columns, rows: 24 }.panel_width()))
  == [(4, 31), (2, 31), (2, 20)]

fn headline(survey: Survey, if_any: Forecast?, is_brief: Bool) -> Text {
  forecast = if_any else return "No inputs have been tried yet."
  (even, likely) = (wait(survey, forecast, 0.5), wait(survey, forecast, 0.9))
  if not forecast.is_measured() {
    if is_brief {
      return "The chance is too small to measure, but isn't zero. At a guess, a new branch takes {even} or more."
    }

    return "{why_a_guess(survey)}, so the chance is too small to measure. That doesn't make it zero. At a guess, the next one takes {even} or more."
  }

  opening = if survey.is_live { "Even" } else { "If testing resumes: even" }
  "{opening} odds of a new branch within {even}, and 9 in 10 within {likely}."
}

pub fn verdict_on(forecast: Forecast, limit: Limit, is_live: Bool) -> Text {
  condition = if is_live { "" } else { ", if testing resumes" }
  doubt = if forecast.is_measured() { "" } else { " (a guess)" }
  "{Verdict.of(forecast, limit).in_words(limit)}{condition}{doubt}."
}

fn why_a_guess(survey: Survey) -> Str {
  if survey.once == 0 {
    "No branch has been seen just once"
  } else if survey.is_live {
    "No running worker has a branch that was seen once"
  } else {
    "No worker that ran to the end has a branch that was seen once"
  }
}

fn wait(survey: Survey, forecast: Forecast, chance: F64) -> Text {
  if survey.pace > 0.0 {
    words.span(forecast.wait_for(chance))
  } else {
    "{words.amount(forecast.in_inputs().wait_for(chance).ceil())} inputs"
  }
}

fn chances(survey: Survey, forecast: Forecast, width: Int) {
  title = if forecast.is_measured() {
    "Chance of a new branch"
  } else {
    fit.first_within(width, ["Chance of a new branch (a guess)", "Chance (a guess)"])
  }

  ui.label(title, style: muted)
  odds = 1.0 / forecast.in_inputs().chance_within(1.0)
  wordings = ["1 in {words.amount(odds)}", "1 in 10^{odds.log10().to_fixed(0)}"]
  fact("Next input", fit.first_within(width - "Next input ".size, wordings))
  if survey.pace == 0.0 { return }

  for (name, length) in horizons {
    chance = forecast.chance_within(length.float_seconds())
    ui.row(() => {
      ui.label(name, width: :fixed(11))
      ui.progress_bar((chance * 1000.0).to_int_clamped(0, 1000), 1000, style: Style {
        color: :cyan,
      })

      ui.label(words.percent(chance), align: :right, width: :fixed(5))
    })
  }
}

fn evidence(survey: Survey, now: Moment, width: Int) {
  fact("Inputs tried", words.amount(F64(survey.inputs)))
  fact("Branches reached", survey.discoveries.size.with_commas())
  fact("Seen once", seen_once(survey, width - "Seen once ".size))
  fact("Seen twice", survey.twice.with_commas())
  fact(
    "Last new one",
    if survey.discoveries.first()?.at is some(at) { words.age(at, now) } else { "none yet" },
  )
}

fn seen_once(survey: Survey, width: Int) -> Text {
  once = survey.once.with_commas()
  if survey.finds >= survey.once { return once }
  rounded = words.amount(F64(survey.finds))
  fit.first_within(width, [
    "{once} in ~{survey.finds.with_noun("input", "inputs")}",
    "{once} in ~{rounded} inputs",
    "{once} in ~{rounded} tries",
    once,
  ])
}

fn fact(name: Str, value: Str) {
  claim ui.label(content: name) called and ui.label(content: value) called

  ui.row(gap: 1, () => {
    ui.label(name)
    ui.label(value, align: :right, width: :fill)
  })
}
