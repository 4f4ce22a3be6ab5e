// The panel that says how likely a new branch is, and what that's based on.
import extra/term_ui as ui
import extra/tui { Style }
import ./forecast { Forecast }
import ./limit { Limit }
import ./survey { Survey }
import ./verdict { Verdict }
import ./words

pub const caveat = "These are estimates. However long it stays quiet, more may remain."
const horizons: [(Str, Duration)] = [("Next hour", 1h), ("Next day", 24h), ("Next week", 168h)]
const muted = Style { dim: true }

pub fn show(survey: Survey, limit: Limit, now: Moment) {
  claim ui.text(
    content: "These are estimates. However long it stays quiet, more may remain."
  ) called

  // Each count stands beside its own name.
  claim fact("Branches reached", survey.discoveries.size.with_commas()) called
  claim fact("Seen twice", survey.twice.with_commas()) called
  claim any fact(name, value) returned _ {
    name == "Seen once"
      and (value == survey.once.with_commas()
        or value.starts_with("{survey.once.with_commas()} in "))
  }

  ui.panel("Is testing still finding anything?", height: :fit, padding: (1, 0), () => {
    ui.text(headline(survey), style: Style { bold: true })
    ui.text(verdict_on(survey, limit))
    ui.row(gap: 4, () => {
      ui.column(width: :weighted(4), () => chances(survey))
      ui.column(width: :weighted(3), () => evidence(survey, now))
    })

    ui.text(caveat, style: muted)
  })
}

fn headline(survey: Survey) -> Text {
  forecast = survey.forecast else return "No inputs have been tried yet."
  (even, likely) = (wait(survey, forecast, 0.5), wait(survey, forecast, 0.9))
  if not forecast.is_measured() {
    return "{why_a_guess(survey)}, so the chance is too small to measure. That doesn't make it zero. At a guess, the next one takes {even} or more."
  }

  opening = if survey.is_live { "Even" } else { "If testing resumes: even" }
  "{opening} odds of a new branch within {even}, and 9 in 10 within {likely}."
}

// A wait that's in inputs can't be compared with the limit.
pub fn verdict_on(survey: Survey, limit: Limit) -> Text {
  if survey.pace > 0.0 and Verdict.of(survey.records, limit) is some(verdict) {
    condition = if survey.is_live { "" } else { ", if testing resumes" }
    doubt = if survey.forecast?.is_measured() == true { "" } else { " (a guess)" }
    return "{verdict.in_words(limit)}{condition}{doubt}."
  }

  "Your limit is {limit.in_words()}."
}

fn why_a_guess(survey: Survey) -> Str {
  if survey.once == 0 {
    "No branch has been seen just once"
  } else if survey.is_live {
    "No running worker has a branch that was seen once"
  } else {
    "No worker that ran to the end has a branch that was seen once"
  }
}

fn wait(survey: Survey, forecast: Forecast, chance: F64) -> Text {
  if survey.pace > 0.0 {
    words.span(forecast.wait_for(chance))
  } else {
    "{words.amount(forecast.in_inputs().wait_for(chance).ceil())} inputs"
  }
}

fn chances(survey: Survey) {
  forecast = survey.forecast else return
  title = if forecast.is_measured() {
    "Chance of a new branch"
  } else {
    "Chance of a new branch (a guess)"
  }

  ui.label(title, style: muted)
  fact("Next input", "1 in {words.amount(1.0 / forecast.in_inputs().chance_within(1.0))}")
  if survey.pace == 0.0 { return }

  for (name, length) in horizons {
    chance = forecast.chance_within(length.float_seconds())
    ui.row(() => {
      ui.label(name, width: :fixed(11))
      ui.progress_bar((chance * 1000.0).to_int_clamped(0, 1000), 1000, style: Style {
        color: :cyan,
      })

      ui.label(words.percent(chance), align: :right, width: :fixed(5))
    })
  }
}

fn evidence(survey: Survey, now: Moment) {
  fact("Inputs tried", words.amount(F64(survey.inputs)))
  fact("Branches reached", survey.discoveries.size.with_commas())
  source = if survey.finds < survey.once {
    " in ~{survey.finds.with_noun("input", "inputs")}"
  } else {
    ""
  }

  fact("Seen once", "{survey.once.with_commas()}{source}")
  fact("Seen twice", survey.twice.with_commas())
  fact(
    "Last new one",
    if survey.discoveries.first()?.at is some(at) { words.age(at, now) } else { "none yet" },
  )
}

fn fact(name: Str, value: Str) {
  claim ui.label(content: name) called and ui.label(content: value) called

  ui.row(gap: 1, () => {
    ui.label(name)
    ui.label(value, align: :right, width: :fill)
  })
}
