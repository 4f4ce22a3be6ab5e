import ./app { App }
import ./report { Report }
import ./samples { ann, bob, cy, deep_run, evening, finding_two, long_run, moved_back, trio, work }
import ./screens { app_with, deliver_on_time, limit_of, screen, screen_of, screen_with_limit }

// Returns the overview without its verdict.
fn figures(text: Str) -> Text {
  (before, some(rest)) = text.cut_text("your limit of") else panic("there's a verdict")
  (_, some(after)) = rest.cut_text("Chance of") else panic("the chances follow it")
  "{before.trim_suffix("Within ").trim_suffix("Past ")}{after}"
}

test "each - shortens the limit, which changes the verdict and nothing else" {
  (keys, verdict) = each(
    ("", "Within your limit of 1 day, for more than 30 h. Chance"),
    ("-", "Within your limit of 8 hours, for about 21 h. Chance"),
    ("--", "Past your limit of 1 hour. Chance"),
    ("----", "Past your limit of 10 minutes. Chance"),
  )
  text = screen(trio(), evening(), keys)
  expect text.contains(verdict) and text.contains("more may remain")
  expect text.contains("Even odds of a new branch within 2.6 h")
  expect figures(text) == figures(screen(trio(), evening()))
}

test "the verdict goes by the wait before it's rounded" {
  (limit, keys, verdict) = each(
    ("155m", "", "Past your limit of 155 minutes. Chance"),
    ("160m", "", "Within your limit of 160 minutes, for about 16 min."),
    (each("155m", "160m"), "+", "Within your limit of 8 hours"),
    (each("155m", "160m"), "-", "Past your limit of 1 hour"),
    ("365d", "+", "Within your limit of 365 days"),
  )
  expect screen_with_limit(trio(), limit, keys).contains(verdict)
}

test "a verdict from a guess is called a guess, and one for a run that has ended says so" {
  (ago, condition) = each((0s, ""), (24h, ", if testing resumes"))
  (limit, verdict) =
    each(("1d", "Within your limit of 1 day, for about 14 h"), ("8h", "Past your limit of 8 hours"))
  expect screen_with_limit(moved_back(bob(), ago), limit)
    .contains("{verdict}{condition} (a guess).")
}

test "a measured verdict for a run that has ended isn't called a guess" {
  expect screen_with_limit(moved_back(trio(), 24h), "1h")
    .contains("Past your limit of 1 hour, if testing resumes. Chance")
}

test "with no forecast, or a wait in inputs, there's no verdict" {
  empty = Report { ..long_run("bob", 1)[0], batch: 601, inputs: 0, hits: Map() }
  text = screen_with_limit(each(List<Report>(), moved_back(bob(), 1m)) + [empty], "8h")
  expect text.contains("Your limit is 8 hours.") and not text.contains("your limit")
}

fn verdict_for(running: [Record], limit: Limit) -> Verdict? {
  Verdict.of(try Forecast.of(running), limit)
}

test "a wait that's exactly the limit is within it, at any pace" {
  for inputs in 1..=2000 {
    steady = [Record { worker: "bob", inputs: inputs * 1440, pace: F64(inputs) / 60.0 }]
    expect verdict_for(steady, limit_of("1d")) is some(:within(_))
    expect verdict_for(steady, limit_of("1439m")) == :past
  }
}

test "a silent worker has no part in the time left" {
  expect screen_with_limit(ann() + bob() + moved_back(cy(), 1h), "8h")
    .contains("Within your limit of 8 hours, for about 9.3 h.")
}

test "an endless time left is more than three times the longest Time of those that are added up" {
  others = each(List<Report>(), long_run("old", 6000), moved_back(long_run("old", 6000), 1h))
  text = screen_with_limit(deep_run("ann", [("a1", 100), ("a2", 200)]) + others, "8h")
  expect text.contains("Even odds of a new branch within 3.5 h")
  expect text.contains("Within your limit of 8 hours, for more than 30 h.")
}

test "a guess looks ahead by the longest Time of all the running workers" {
  expect screen_with_limit(bob() + long_run("di", 1200), "30d")
    .contains("for more than 2.5 days (a")
}

test "a time left that's exactly as far as it looks isn't called more" {
  for inputs in 1..=2000 {
    steady = [
      Record { worker: "bob", inputs: inputs * 360, pace: F64(inputs) / 60.0, time_spent: 6h },
    ]
    expect verdict_for(steady, limit_of("1d")) is some(:within(:about(left)))
      and left.is_near(64_800.0, 0.001)
    expect verdict_for(steady, limit_of("1441m")) == :within(:more_than(64_800.0))
  }
}

test "one slow batch turns the verdict, and the next usual one turns it back" {
  var app = app_with(moved_back(finding_two("ann"), 1m), evening())
  expect_outlook(app, evening(), "1k", "3.5 h", "Within")
  slow = Report { ..work("ann", 601, 0s), inputs: 3000, hits: Map.of_pairs([("common", 3000)]) }
  deliver_on_time(edit app, slow)
  expect_outlook(app, evening(), "50", "2.9 days", "Past")
  deliver_on_time(edit app, work("ann", 602, 1m))
  expect_outlook(app, evening() + 1m, "1k", "3.5 h", "Within")
}

fn expect_outlook(app: App, now: Moment, pace: Str, wait: Str, verdict: Str) {
  text = screen_of(app, now)
  expect text.contains("Build b1 {pace} inputs/s")
  expect text.contains("Even odds of a new branch within {wait},")
  expect text.contains("{verdict} your limit of 1 day")
}
