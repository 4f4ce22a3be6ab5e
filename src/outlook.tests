import ./report { Count, Report }
import ./samples { Effort, Few, Stints, batch, evening, minute, reports_of }
import ./screens { screen }

// Batches of ten minutes, back to back, of which the last ended this long before evening. Every
// input reaches `main`.
fn repeater(worker: Str, batches: Int, inputs: Count, ago: Duration) -> List<Report> {
  List.filled_by(batches, index => Report {
    ..batch(worker, index + 1, [("main", inputs)]),
    ended: evening() - ago - 10m * (batches - 1 - index),
    took: 10m,
    inputs,
  })
}

// In its 100 batches, it reaches ten branches of its own once, and five twice.
fn finder(worker: Str, inputs: Count, ago: Duration) -> List<Report> {
  var reports = repeater(worker, 100, inputs, ago)
  for edit each in reports {
    if each.batch % 10 == 0 { each.hits["{worker} {each.batch}"] = 1 }
    if each.batch % 20 == 5 { each.hits["{worker} {each.batch}"] = 2 }
  }

  reports
}

fn grammar(ago: Duration = 0s) -> List<Report> { finder("grammar", 60_000, ago) }

fn mutate(ago: Duration = 0s) -> List<Report> { finder("mutate", 6_000_000, ago) }

fn bytes(ago: Duration = 0s, batches: Int = 100) -> List<Report> {
  repeater("bytes", batches, 6_000_000, ago)
}

// Returns the screen's text in the evening, without the bars.
fn shown(reports: [Report]) -> Text {
  screen(reports, evening()).words().filter(word => word.is_ascii()).join(" ")
}

const grammars_odds = "Even odds of a new branch within 72 min, and 9 in 10 within 4.3 h."

test "a worker that only repeats makes just the next input less likely to find something" {
  (others, odds) = each((List<Report>(), "600k"), (bytes(), "61M"), (bytes(batches: 6), "61M"))
  text = shown(grammar() + others)
  expect text.contains(grammars_odds) and text.contains("Next hour 44%")
  expect text.contains("Next input 1 in {odds}")
}

test "stopping a worker that only repeats leaves the wait as it was" {
  text = shown(grammar() + bytes(ago: 1h))
  expect text.contains(grammars_odds) and text.contains("Next hour 44%")
  expect text.contains("Next input 1 in 600k") and text.contains("Inputs tried 606M")
}

test "once the only worker that finds anything is silent, the wait is a guess" {
  text = shown(grammar(ago: 1h) + bytes())
  expect text.contains("That doesn't make it zero. At a guess, the next one takes 17 h or more.")
  expect text.contains("Chance of a new branch (a guess)") and text.contains("Seen once 10")
  expect not text.contains("No branch has been seen just once")
  expect text.contains("No running worker has a branch that was seen once")
}

test "a run that went on without the only worker that finds anything ends with a guess" {
  text = shown(grammar(ago: 25h) + bytes(ago: 24h))
  expect text.contains("No worker that ran to the end has a branch that was seen once")
  expect text.contains("At a guess, the next one takes 17 h or more.")
}

test "two workers' finds add up" {
  text = shown(grammar() + mutate())
  expect text.contains("Even odds of a new branch within 35 min, and 9 in 10 within 2 h.")
  expect text.contains("Next hour 69%")
}

test "a silent worker's finds stay in the counts, and leave the forecast" {
  text = shown(grammar() + mutate(ago: 1h))
  expect text.contains(grammars_odds) and text.contains("Next hour 44% Seen once 20")
}

test "a run that has ended is forecast from the workers that ran to the end" {
  expect shown(grammar(ago: 24h) + bytes(ago: 25h)).contains(
    "If testing resumes: even odds of a new branch within 72 min, and 9 in 10 within 4.3 h."
  )
}

test "branches that one input reached together are one find, for the worker that reached them" {
  var burst = bytes()
  for name in ["x", "y", "z"] { burst[50].hits[name] = 1 }
  expect shown(grammar(ago: 1h) + burst).contains("Next input 1 in 600M")
}

// Returns the chance that stands beside each of the three labels.
fn labeled_chances(reports: [Report]) -> List<Text> {
  text = shown(reports)
  ["Next hour ", "Next day ", "Next week "].map(label => {
    (_, some(rest)) = text.cut_text(label) else panic("each label is on the screen")
    copy rest.cut(' ').0
  })
}

test "after four quiet days, the guess is 1% for an hour, 20% for a day and 64% for a week" {
  reports = List.filled_by(96, index => Report {
    ..batch("ann", index + 1, [("common", 1000)]),
    ended: evening() - 1h * (95 - index),
    took: 1h,
    inputs: 1000,
  })

  expect labeled_chances(reports) == ["1%", "20%", "64%"]
}

// The guess is that a find is as likely to come at any time, of that spent and that to come.
test "each chance is for the time that its label names, however long the run has been" {
  for minutes in 7..20_000 by 53 {
    quiet = Report { ..batch("ann", 1, [("common", 6000)]), ended: evening(), took: 1m * minutes }
    expect labeled_chances([quiet])
      == [60, 24 * 60, 7 * 24 * 60].map(more => words.percent(F64(more) / F64(minutes + more)))
  }
}

// Adds a batch that tried no inputs.
fn signing_off(reports: List<Report>) -> List<Report> {
  last = reports[reports.size - 1]
  reports
    + [Report { ..last, batch: last.batch + 1, ended: last.ended + 10m, inputs: 0, hits: Map() }]
}

test "if every worker ends with an empty batch, the wait is in inputs of those that worked last" {
  (others, inputs) = each(
    (List<Report>(), "431k"),
    (signing_off(bytes(ago: 25h)), "431k"),
    (signing_off(bytes(ago: 24h)), "43M"),
  )
  text = shown(signing_off(grammar(ago: 24h)) + others)
  expect text.contains("If testing resumes: even odds of a new branch within {inputs} inputs")
  expect not text.contains("Next hour")
}

test "a worker that died days ago doesn't take the place of one that signed off at the end" {
  reports = signing_off(grammar(ago: 1h)) + bytes(ago: 72h)
  text = shown(reports)
  expect text.contains("If testing resumes: even odds of a new branch within 431k inputs")
  expect text.contains("2 to check")

  // The chart of discoveries goes on to the end of the run.
  expect screen(reports, evening(), "b").contains("3.7 days ago 60 min ago")
}

// Returns the headline, the verdict with its time left, and the chances for the next hour, day and
// week.
fn waits_and_chances(reports: [Report]) -> List<Text> {
  text = screen(reports, minute(60))
  (top, _) = text.cut_text("These are estimates")
  (before, _) = top.cut_text("Chance of a new branch")
  (_, some(headline)) = before.cut('?') else panic("the panel's title is a question")
  [copy headline] + top.words().filter(word => word.ends_with("%")).map(word => copy word)
}

test "while something is being found, no worker that only repeats changes the waits or chances" (
  stints: Stints,
  repeats: List<(Few, Effort)>,
) {
  // By herself, Eve has even odds in exactly 90 minutes, where any rounding would change the words.
  eve = Report { ..batch("eve", 60, [("main", 3), ("x", 1), ("y", 2)]), took: 90m }
  others = reports_of(stints) + [eve]
  zed = repeats.map(((number, effort)) => Report {
    ..batch("zed", 20 * number, [("main", effort.inputs)]),
    inputs: effort.inputs,
  })

  without = waits_and_chances(others)
  expect without[0].contains("Within your limit of 1 day, for ")
  expect without.size == 4 and waits_and_chances(zed + others) == without
}

test "however the workers come and go, the chance is never zero" (stints: Stints) {
  (reports, now) = (reports_of(stints), minute(each(0, 60, 200)))
  text = screen(reports, now)
  expect text.contains("more may remain")
  expect not [" 0%", "NaN", "inf", "Inf"].any(word => text.contains(word))
  expect text.contains("Next input 1 in ") == reports.any(each => each.inputs > 0)
  if text.contains("No branch has been seen just once") { expect text.contains("Seen once 0") }
}
