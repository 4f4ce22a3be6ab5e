import json
import ./follow
import ./report { Report }
import ./samples { Sketch, batch, minute }
import ./screens { app_with, caveat, down, escape, render, screen }

// An hour's testing, in which `a` was seen once and `b` twice.
fn an_hour() -> List<Report> {
  [Report { ..batch("ann", 60, [("a", 1), ("b", 2), ("c", 9)]), took: 1h, inputs: 360_000 }]
}

expect screen([], minute(0)).contains("Waiting for the first report.")

test "the overview gives the wait, the chances and the counts behind them" {
  text = screen(an_hour(), minute(65))
  expect text.contains("Build b1 100 inputs/s")
  expect text.contains("Even odds of a new branch within 60 min, and 9 in 10 within 9 h.")
  expect text.contains("Next input 1 in 360k Branches reached 3")
  expect text.contains("50% Seen once 1") and text.contains("96% Seen twice 1")
  expect text.contains("Last new one 5 min ago")
}

test "a run that has stopped says so" {
  text = screen(an_hour(), minute(6000))
  expect text.contains("No worker is running") and text.contains("If testing resumes: even odds")
}

test "years of quiet aren't called the end" {
  quiet = Report { ..batch("ann", 5_000_000, [("a", 99)]), inputs: 1 << 50, took: 1m * 4_999_999 }
  text = screen([batch("ann", 1, [("a", 99)]), quiet], minute(5_000_000))
  expect text.contains(
    "That doesn't make it zero. At a guess, the next one takes 9.5 years or more."
  )
  expect text.contains(caveat)
  expect text.contains("<1%") and not text.contains(" 0%")
}

test "[ and ] move between builds, which keep their own counts" {
  reports = an_hour() + [Report { ..batch("ann", 61, [("a", 1)]), build: "b2" }]
  newer = screen(reports, minute(61), each("", "[]", "]"))
  expect newer.contains("Build 2 of 2: b2") and newer.contains("Branches reached 1")
  older = screen(reports, minute(61), each("[", "[["))
  expect older.contains("Build 1 of 2: b1") and older.contains("Branches reached 3")
}

fn two_workers() -> List<Report> {
  an_hour() + [Report { ..batch("bob", 60, [("c", 9)]), took: 1h, inputs: 7200 }]
}

test "each worker has its advice, and the selected one has the reason" {
  text = screen(two_workers(), minute(60))
  expect text.contains("2 workers: 1 to give more time, 1 to stop")
  expect text.contains("ann 60 min 100 3 2 1 More time bob 60 min 2 1 0 0 Stop: repeats")
  expect text.contains("ann has 2 branches that no other worker has reached.")
  expect screen(two_workers(), minute(60), down)
    .contains("bob has only repeated workers that carry on")
}

test "every kind of advice has its own badge and reason, and only one of them says to stop" {
  reports = two_workers() + [
    Report { ..batch("cy", 60, [("d", 9)]), took: 1h },
    Report { ..batch("di", 60, [("e", 9)]), took: 1h },
    batch("ed", 1, [("e", 9)]),
    batch("flo", 60, []),
  ]
  (row, badge, reason) = each(
    (0, "3 2 1 More time cy", "ann has 2 branches that no other worker has reached. For the time"),
    (1, "1 1 0 Keep bob", "cy has 1 branch that no other worker has reached, but"),
    (2, "1 0 0 Stop: repeats di", "bob has only repeated"),
    (3, "1 0 0 Keep: needed ed", "di has nothing of its own"),
    (4, "1 0 0 Check: silent flo", "ed shows no sign of work. Its last report is dated 59 min ago"),
    (5, "0 0 0 More time: new", "flo hasn't run long enough"),
  )
  text = screen(reports, minute(60), down.repeat(row))
  expect text.contains("6 workers: 2 to give more time, 1 to stop, 1 to check")
  expect text.contains(badge) and text.contains(reason)
}

test "the selection stays on its worker when the ranking changes" {
  var app = app_with(two_workers(), minute(60)), session = ui.Session.new((80, 24))
  session.send_keys(down)
  _ = render(edit session, edit app, minute(60))
  app.receive("log", json.encode(batch("bob", 61, [("x", 1), ("y", 1), ("z", 1)])), minute(61))
  app.finish_poll(follow.Status {}, minute(61))
  frame = render(edit session, edit app, minute(61))
  expect app.worker_row() == 0 and ui.highlighted_text(frame).contains("bob")
}

test "a problem is flagged on the overview, and p lists it" {
  reports = an_hour() + [batch("ann", 60, [])]
  expect screen(reports, minute(60)).contains("Build b1 1 problem")
  expect screen(reports, minute(60), "p").contains("ann sent different reports for batch 60 of b1")
  expect screen(an_hour(), minute(60), "p").contains("There are no problems.")
}

test "p lists every problem" {
  var app = app_with(an_hour() + [batch("ann", 60, [])], minute(60))
  var session = ui.Session.new((80, 24))
  for place in ["log:7", "log:8"] { app.receive(place, "oops", minute(60)) }
  app.finish_poll(follow.Status { troubles: ["one: denied", "two: denied"] }, minute(60))
  session.send_keys("p")
  text = render(edit session, edit app, minute(60)).text()
  for part in ["5 problems", "one: denied", "two: denied", "log:7: ", "log:8: ", "ann sent"] {
    expect text.contains(part)
  }
}

test "? opens the help, and either it or Esc closes it" {
  expect screen(an_hour(), minute(60), "?").contains("never proof that nothing remains")
  expect screen(an_hour(), minute(60), each("??", "?{escape}")) == screen(an_hour(), minute(60))
}

test "scrolling the help reaches retiring, the limit and the what-if page, and nothing is cut" {
  pages = [0, 10, 20, 40].map(rows => screen(an_hour(), minute(60), "?{down.repeat(rows)}"))
  for part in [
    "--limit 8h",
    "Verdict",
    "It's rough.",
    "Space ticks",
    "stops nobody",
    "Esc returns.",
    "r marks the selected worker",
    "Stop or Retired",
  ] {
    expect pages.any(page => page.contains(part))
  }

  expect not pages.any(page => page.contains("…"))
}

test "repeated reports change nothing on any page" {
  keys = each("", "b", "p", "w", "w \r")
  expect screen(two_workers() + two_workers(), minute(60), keys)
    == screen(two_workers(), minute(60), keys)
}

test "b lists every branch, and Enter just the selected worker's own" {
  all = screen(two_workers(), minute(62), "b")
  expect all.contains("3 branches, newest first") and all.contains("c 2 min ago 18 2 workers")
  own = screen(two_workers(), minute(62), "\r")
  expect own.contains("2 branches that only ann has reached") and own.contains("a 2 min ago 1 ann")
  expect not own.contains("2 workers")
  expect screen(two_workers(), minute(62), "{down}\r")
    .contains("0 branches that only bob has reached")
}

type Step = arrive(Sketch) | press(u8)

test "any reports and keys can be drawn at any size" (steps: List<Step>, columns: u8, rows: u8) {
  var app = App.new(), session = ui.Session.new((Int(columns), Int(rows / 4)))
  _ = render(edit session, edit app, minute(45))
  for step in steps.first_items(40) {
    match step {
      :arrive(sketch) => {
        app.receive("log", json.encode(sketch.report()), minute(45))
        app.finish_poll(follow.Status {}, minute(45))
      }
      :press(choice) => {
        events = session.active_events()
        session.send_event(events[choice % events.size])
      }
    }

    _ = render(edit session, edit app, minute(45))
  }
}

test "the most extreme report can be drawn" {
  most = each(1, Int.max_value())
  (earliest, latest) = (Moment.from_seconds(946_684_800), minute(24 * 60))
  (ended, took) = each(
    (earliest + 1ms, 1us),
    (minute(0), 1us),
    (minute(0), minute(0) - earliest),
    (latest, 1us),
    (latest, latest - earliest),
  )
  extreme = Report { ..batch("ann", 1, [("a", 1), ("\x1b[2J", most)]), inputs: most, ended, took }
  text = screen([extreme], minute(0), each("", "b", "w", "w \r"))
  expect text.contains("Build b1") and not text.contains("problem ")
  expect not ["NaN", "inf", "Inf", "\x1b"].any(word => text.contains(word))
}

test "a report with the most extreme dates is listed" {
  ended = Moment.from_seconds(each(-62_000_000_000, 1_800_000_000, 253_000_000_000))
  took = each(1us, Duration.from_seconds(1 << 50))
  text = screen([Report { ..batch("ann", 1, []), ended, took }], minute(0), "p")
  expect text.contains("log:1: too ") == (ended != minute(0) or took != 1us)
}

test "branches that one input most likely reached together count as one find" {
  burst = batch("ann", 10, [("a", 1), ("b", 1), ("c", 1)])
  text = screen(List.filled_by(9, number => batch("ann", number + 1, [])) + [burst], minute(10))
  expect text.contains("Seen once 3 in ~1 input") and text.contains("Next input 1 in 60k")
}

test "a narrow screen still names each worker beside its advice" {
  expect screen(two_workers(), minute(60), columns: 50).contains("bob 1 0 Stop: repeats")
}

test "a slow worker isn't shown as trying nothing" {
  text = screen([Report { ..batch("ann", 1, []), inputs: 2 }], minute(1))
  expect text.contains("Build b1 <0.1 inputs/s") and text.contains("ann 60 s <0.1 0 0 0")
}

test "+ and - move the limit for every build, and only on a page that shows it" {
  reports = an_hour() + [Report { ..batch("ann", 61, [("a", 1)]), build: "b2" }]
  (keys, limit) = each(("+", "7 days"), ("-[", "8 hours"), ("+-", "1 day"), ("b+bp-p?-?", "1 day"))
  expect screen(reports, minute(61), keys).contains("your limit of {limit}")
}
