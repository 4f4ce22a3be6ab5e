// Checks what a report with a wrong date does to the screen.
import json
import time
import ./follow
import ./report { Report }
import ./samples { Sketch, batch, minute }
import ./screens { app_with, screen, screen_of }

fn now() -> Moment { minute(100) }

fn at(text: Str) -> Moment { time.parse(text) else panic("it's a valid time") }

fn usual(worker: Str, number: Int) -> Report {
  var report = Report {
    ..batch(worker, number, [("common", 60_000)]),
    build: "new",
    inputs: 60_000,
  }

  if worker == "ann" and number % 10 == 0 { report.hits["rare {number}"] = 1 }
  report
}

// Last week's build has one report. In the new one, Ann finds something now and then, and Bob
// doesn't.
fn busy_run() -> List<Report> {
  [Report { ..usual("ann", 1), build: "old", ended: now() - 168h }]
    + List.filled_by(100, index => usual("ann", index + 1))
    + List.filled_by(100, index => usual("bob", index + 1))
}

// Returns the overview, the page of branches and the what-if page.
fn figures(reports: [Report]) -> List<Text> {
  ["", "b", "w "].map(keys => screen(reports, now(), keys))
}

fn expect_only_listed(reports: [Report], wrong: Report, reason: Str) {
  expect figures(reports + [wrong]).map(page => page.replace(" 1 problem", "")) == figures(reports)
  problems = screen(reports + [wrong], now(), "p")
  expect problems.contains("1 problem") and problems.contains("log:{reports.size + 1}: ")
  expect ["too old", "too far ahead"].filter(words => problems.contains(words)) == [reason]
}

test "the busy run has a measured wait, advice for both workers and no problem" {
  text = screen(busy_run(), now())
  for part in [
    "Build 2 of 2: new",
    "Even odds of a new branch within 7 min",
    "Inputs tried 12M",
    "Branches reached 11",
    "ann 1.7 h 1k 11 10 10 More time bob 1.7 h 1k 1 0 0 Stop: repeats",
  ] {
    expect text.contains(part)
  }

  expect not text.contains("problem ")
}

test "a report that's dated next year is only listed, and its batch can be sent again" {
  var next = usual("ann", 101)
  next.hits["x"] = 1
  wrong = Report { ..next, ended: now() + 24h * 365 }
  expect_only_listed(busy_run(), wrong, "too far ahead")

  var app = app_with(busy_run() + [wrong], now())
  app.receive("log:203", json.encode(Report { ..next, ended: now() }), now())
  app.finish_poll(follow.Status {}, now())
  expect screen_of(app, now()).contains("Branches reached 12")
  expect app.problem_count() == 1 and app.problem(0).contains("too far ahead")
}

test "a batch that began in 1970 is only listed" {
  wrong = each(
    Report { ..usual("bob", 101), ended: at("1970-01-01T00:01:30Z") },
    Report { ..usual("bob", 101), ended: now(), took: Duration.from_seconds(1_800_000_000) },
  )
  expect_only_listed(busy_run(), wrong, "too old")
}

test "a batch may begin as 2000 does, and end 24 hours from now" {
  ended = each(at("2000-01-01T00:01:00Z"), now() + 23h, now() + 24h)
  text = screen([Report { ..usual("ann", 1), ended }], now())
  expect text.contains("Inputs tried 60k") and not text.contains("problem ")
}

test "a first report that's just outside those bounds makes no build" {
  (ended, reason) = each(
    (at("2000-01-01T00:00:59Z"), "too old"),
    (at("2000-01-01T01:00:59+01:00"), "too old"),
    (now() + 25h, "too far ahead"),
    (now() + 24h + 1ms, "too far ahead"),
  )
  wrong = Report { ..usual("ann", 1), ended }
  text = screen([wrong], now())
  expect text.contains("1 problem") and text.contains("Waiting for the first report.")
  expect screen([wrong], now(), "p").contains(reason)
}

test "a refused line that's read again is still one problem, and is judged by the clock then" {
  early = Report { ..usual("ann", 1), ended: now() + 25h }
  var app = app_with([early], now())
  app.receive("log:1", json.encode(early), now() + 59m)
  expect app.problem_count() == 1 and app.campaign.builds.is_empty()
  app.receive("log:1", json.encode(early), now() + 1h)
  expect app.problem_count() == 1 and app.campaign.builds.has("new")
}

test "once the clock is put back by days, a repeat still changes nothing" {
  var app = app_with([usual("ann", 100)], now())
  app.receive("log:2", json.encode(usual("ann", 100)), now() - 48h)
  expect app.problem_count() == 0
  app.receive("log:3", json.encode(Report { ..usual("ann", 100), took: 2m }), now() - 48h)
  expect app.problem_count() == 1 and app.problem(0).starts_with("log:3: too far ahead")
}

// Dates are drawn around these, by anything from milliseconds to centuries.
type Landmark = start_of_2000 | present | this_time_tomorrow

table Unit    | length: Duration {
  millisecond | 1ms
  minute      | 1m
  day         | 24h
  year        | 8766h
}

type Steps = Int where -999 <= it <= 999
type Sketches = List<Sketch> where it.size <= 6

test "a report of any date is counted if it can be true, and otherwise is only listed" (
  earlier: Sketches,
  sketch: Sketch,
  landmark: Landmark,
  offset: (Steps, Unit),
  length: (u8, Unit),
) {
  took = length.1.length * (1 + Int(length.0))
  ended = offset.1.length * offset.0 + match landmark {
    :start_of_2000 => at("2000-01-01T00:00:00Z") + took
    :present => now()
    :this_time_tomorrow => now() + 24h
  }

  // It may be for a build, a worker or a batch that's already known, or for a new one.
  (reports, next) = (earlier.map(each => each.report()), Report { ..sketch.report(), ended, took })
  (before, after) = (app_with(reports, now()), app_with(reports + [next], now()))
  (is_old, is_ahead) = (time.date(ended - took).year < 2000, ended - now() > 24h)
  if not is_old and not is_ahead {
    expect after.campaign.builds.get(next.build)?.has_counted(next) == true
    expect after.problem_count() == 0 or not after.problem(0).starts_with("log:")
    return
  }

  expect after.problem_count() == before.problem_count() + 1
  expect after.problem(0).starts_with("log:{reports.size + 1}: ")
  expect after.problem(0).contains(if is_old { "too old" } else { "too far ahead" })
  expect after.builds == before.builds and after.survey == before.survey

  // Nor does it get in the way of the right report for its batch.
  right = [sketch.report()]
  (plain, mended) = (app_with(reports + right, now()), app_with(reports + [next] + right, now()))
  expect mended.survey == plain.survey and mended.problem_count() == plain.problem_count() + 1
}
