// Checks the what-if page on drawn runs, against the overview and against the reports themselves.
import ./report { Report }
import ./samples { Effort, Few, Stints, WorkerName, batch, minute, reached_in, reports_of }
import ./screens { app_with, between, down, limit_of, screen_of }

type LimitMinutes = Int where 1 <= it <= 200

fn survey_of(reports: [Report]) -> Survey {
  app_with(reports, minute(60)).survey else panic("there's a report")
}

fn names_of(workers: [WorkerName]) -> Ticks { Set.of(workers.map(worker => "{worker.name}")) }

fn silenced(reports: [Report], ticks: Ticks) -> List<Report> {
  reports.map(each => Report {
    ..each,
    ended: each.ended - if ticks.has(each.worker) { 24h } else { 0s },
  })
}

// Returns the screen after these keys, once the running workers among `ticks` have been ticked.
fn page(reports: [Report], ticks: Ticks, limit: LimitMinutes, keys: Str) -> Text {
  var app = app_with(reports, minute(60))
  app.set_limit(limit_of("{limit}m"))
  ticking = app.candidates()
    .map(worker => if ticks.has(worker.standing.name) { " {down}" } else { "{down}" })
  screen_of(app, minute(60), "w{ticking.join("")}w{keys}")
}

test "the unticked workers are told what the overview would say if the ticked ones were silent" (
  stints: Stints,
  chosen: List<WorkerName>,
  limit: LimitMinutes,
) {
  (reports, ticks) = (reports_of(stints), names_of(chosen.first_items(2)))
  text = page(reports, ticks, limit, "w")
  expect text.contains("more may remain")
  expect not ["NaN", "inf", "Inf", "…"].any(word => text.contains(word))
  if not survey_of(reports).is_live {
    expect text.contains("No worker is running.")
    return
  }

  told = between(text, "Unticked only", "Left behind")
  overview = page(silenced(reports, ticks), Set(), limit, "")
  if overview.contains("No worker is running") {
    expect told == "No worker would be left."
  } else if overview.contains("(a guess)") {
    expect told.ends_with("too small to measure. That doesn't make it zero.")
    expect not told.bytes.any(byte => byte.is_digit())
  } else {
    wait = between(overview, "Even odds", ", and 9 in 10")
    (_, some(verdict)) =
      between(overview, "9 in 10", "Chance of").cut_text(". ") else panic("it has two sentences")
    expect told == "Even odds {wait}. {verdict}"
  }
}

test "a worker's own wait is the one that the overview would give if it ran alone" (
  stints: Stints,
) {
  reports = reports_of(stints)
  survey = survey_of(reports)
  for worker in candidates(survey) {
    name = worker.standing.name
    others = names_of(WorkerName.all).filter(other => other != name)
    alone = survey_of(silenced(reports, others)).forecast() else panic("it's running")
    expect own_wait(survey, name)
      == if worker.standing.once > 0 { alone.wait_for(0.5) } else { none }
  }
}

// A wait that isn't given is as good as endless.
fn wait_without(survey: Survey, ticks: Ticks) -> F64 {
  forecast = Forecast.of(unticked(survey, ticks)) else return F64.infinity()
  if forecast.is_measured() { forecast.wait_for(0.5) } else { F64.infinity() }
}

fn names_left_behind(survey: Survey, ticks: Ticks) -> Set<Text> {
  var names = Set<Text>()
  for at, is_left in left_behind(survey, ticks) {
    if is_left { names.add(survey.discoveries[at].branch) }
  }

  names
}

test "ticking another never shortens the wait, or saves a branch" (
  stints: Stints,
  order: List<WorkerName>,
) {
  survey = survey_of(reports_of(stints))
  for count in 0..order.size {
    (fewer, more) = (names_of(order[..count]), names_of(order[..count + 1]))
    expect wait_without(survey, more) >= wait_without(survey, fewer)
    expect names_left_behind(survey, more).has_all(names_left_behind(survey, fewer))
  }
}

test "the branches left behind are those in the reports of ticked workers and of no other that runs" (
  stints: Stints,
  chosen: List<WorkerName>,
) {
  (reports, ticks) = (reports_of(stints), names_of(chosen.first_items(3)))
  running = reports.filter(each => {
    last = reports.filter(other => other.worker == each.worker).max_by(other => other.ended)
    last is some(latest) and latest.inputs > 0 and latest.ended >= minute(29)
  })

  expect names_left_behind(survey_of(reports), ticks)
    == reached_in(running.filter(each => ticks.has(each.worker)))
      .difference(reached_in(running.filter(each => not ticks.has(each.worker))))
}

test "neither ticks nor the limit change a count, a chance or the advice on the other pages" (
  stints: Stints,
  chosen: List<WorkerName>,
  limit: LimitMinutes,
) {
  (reports, ticks) = (reports_of(stints), names_of(chosen))
  for keys in ["", "b", "\r", "p"] {
    expect page(reports, ticks, limit, keys) == page(reports, Set(), limit, keys)
  }

  for keys in ["b", "\r", "p"] {
    expect page(reports, ticks, limit, keys) == page(reports, ticks, 1, keys)
  }

  // The verdict comes before the counts, and may take a row from the table's empty end.
  (one, other) = (page(reports, ticks, limit, ""), page(reports, ticks, 1, ""))
  expect between(one, "Inputs tried", "q quit") == between(other, "Inputs tried", "q quit")
}

test "no worker that only repeats changes a wait, a verdict or a time left on the page" (
  stints: Stints,
  chosen: List<WorkerName>,
  repeats: List<(Few, Effort)>,
  limit: LimitMinutes,
) {
  eve = Report { ..batch("eve", 60, [("main", 3), ("x", 1), ("y", 2)]), took: 90m }
  others = reports_of(stints) + [eve]
  zed = repeats.map(((number, effort)) => Report {
    ..batch("zed", 20 * number, [("main", effort.inputs)]),
    inputs: effort.inputs,
    took: if number == 0 { 100h } else { 1m },
  })

  var ticks = names_of(chosen.first_items(2))
  if each(false, true) { ticks.add("zed") }
  expect between(page(zed + others, ticks, limit, "w"), "Now", "Left behind")
    == between(page(others, ticks, limit, "w"), "Now", "Left behind")
}
