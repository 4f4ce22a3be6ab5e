import ./report { Report }
import ./samples { bob, evening, long_run, moved_back, trio }
import ./screens { limit_of, screen, screen_with_limit }

// Returns the overview without its verdict.
fn figures(text: Str) -> Text {
  (before, some(rest)) = text.cut_text("your limit of") else panic("there's a verdict")
  (_, some(after)) = rest.cut_text("Chance of") else panic("the chances follow it")
  "{before.trim_suffix("Within ").trim_suffix("Past ")}{after}"
}

test "each - shortens the limit, which changes the verdict and nothing else" {
  (keys, verdict) = each(
    ("", "Within your limit of 1 day."),
    ("-", "Within your limit of 8 hours."),
    ("--", "Past your limit of 1 hour. Chance"),
    ("----", "Past your limit of 10 minutes. Chance"),
  )
  text = screen(trio(), evening(), keys)
  expect text.contains(verdict) and text.contains("more may remain")
  expect text.contains("Even odds of a new branch within 2.6 h")
  expect figures(text) == figures(screen(trio(), evening()))
}

test "the verdict goes by the wait before it's rounded" {
  (limit, keys, verdict) = each(
    ("155m", "", "Past your limit of 155 minutes. Chance"),
    ("160m", "", "Within your limit of 160 minutes."),
    (each("155m", "160m"), "+", "Within your limit of 8 hours"),
    (each("155m", "160m"), "-", "Past your limit of 1 hour"),
    ("365d", "+", "Within your limit of 365 days"),
  )
  expect screen_with_limit(trio(), limit, keys).contains(verdict)
}

test "a verdict from a guess is called a guess, and one for a run that has ended says so" {
  (ago, condition) = each((0s, ""), (24h, ", if testing resumes"))
  (limit, verdict) =
    each(("1d", "Within your limit of 1 day"), ("8h", "Past your limit of 8 hours"))
  expect screen_with_limit(moved_back(bob(), ago), limit)
    .contains("{verdict}{condition} (a guess).")
}

test "a measured verdict for a run that has ended isn't called a guess" {
  expect screen_with_limit(moved_back(trio(), 24h), "1h")
    .contains("Past your limit of 1 hour, if testing resumes. Chance")
}

test "with no forecast, or a wait in inputs, there's no verdict" {
  empty = Report { ..long_run("bob", 1)[0], batch: 601, inputs: 0, hits: Map() }
  text = screen_with_limit(each(List<Report>(), moved_back(bob(), 1m)) + [empty], "8h")
  expect text.contains("Your limit is 8 hours.") and not text.contains("your limit")
}

test "a wait that's exactly the limit is within it, at any pace" {
  for inputs in 1..=2000 {
    steady = [Record { worker: "bob", inputs: inputs * 1440, pace: F64(inputs) / 60.0 }]
    expect Verdict.of(steady, limit_of("1d")) == :within
    expect Verdict.of(steady, limit_of("1439m")) == :past
  }
}
