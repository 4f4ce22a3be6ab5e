import json
import ./app { App }
import ./follow
import ./report { Report }
import ./samples { ann, bob, cy, evening, long_run, moved_back, trio }
import ./screens {
  app_with, between, deliver, down, escape, press, screen, screen_of, screen_with_limit, up,
}

test "w lists the running workers in the overview's order, each with its advice and its own wait" {
  text = screen_with_limit(trio(), "8h", "w")
  expect text.contains("[ ] ann More time 4.1 h [ ] cy More time 10 h [ ] bob Stop: repeats - ")
  expect text.contains(
    "Now Even odds of a new branch within 2.6 h. Within your limit of 8 hours, for about 21 h."
  )
  expect text.contains("more may remain")
}

test "either w or Esc closes the page, and the overview is as it was" {
  keys = "w{down}{each("w", escape)}"
  expect screen(trio(), evening(), keys) == screen(trio(), evening())
}

test "+ and - move the limit here too" {
  expect screen(trio(), evening(), "w--").contains("Past your limit of 1 hour.")
  expect screen(trio(), evening(), "w+w").contains("Within your limit of 7 days")
}

test "a silent worker isn't listed" {
  text = screen(ann() + bob() + moved_back(cy(), 1h), evening(), "w")
  expect text.contains("ann More time 4.1 h [ ] bob Stop: repeats - ") and not text.contains("cy")
}

test "the wait as it is now may be a guess, but a worker's own never is" {
  text = screen(bob(), evening(), "w")
  expect text.contains("bob Keep - ")
  expect text.contains("Now At a guess, the next new branch takes 10 h or more.")
  expect text.contains("Within your limit of 1 day, for about 14 h (a guess).")
}

test "once the run has ended, the page says that no worker is running" {
  text = screen(moved_back(each(bob(), trio()), 24h), evening(), "w")
  expect text.contains("No worker is running.") and text.contains("more may remain")
  expect not text.contains("bob")
}

expect screen([], evening(), "w").contains("No worker is running.")

test "the selection stays on its worker when a report changes the order" {
  var app = app_with(trio(), evening()), session = ui.Session.new((80, 24))
  (keys, selected) = each(("w", "ann"), ("w{down}", "cy"))
  _ = press(edit session, edit app, keys)
  var lucky = long_run("di", 1)
  for branch in ["d1", "d2", "d3", "d4"] { lucky[0].hits[branch] = 1 }
  deliver(edit app, lucky, evening())
  frame = press(edit session, edit app, "")
  expect frame.text().lines()[3].contains("di") and ui.highlighted_text(frame).contains(selected)
}

// Returns the names that are ticked, in the list's order.
fn ticked(text: Str) -> List<Text> {
  text.split_text("[x] ").list()[1..].map(rest => copy rest.cut(' ').0)
}

fn for_the_unticked(text: Str) -> Text { between(text, "Unticked only", "Left behind") }

const too_small = "None of them has a branch that was seen once, so their chance is too small to measure. That doesn't make it zero."

test "each set of ticks has its own wait, verdict and time left, beside those of now" {
  odds = "Even odds of a new branch within"
  (keys, names, prospects) = each(
    ("", "", "{odds} 2.6 h. Within your limit of 8 hours, for about 21 h."),
    ("s", "bob", "{odds} 2.6 h. Within your limit of 8 hours, for about 21 h."),
    ("s{down} ", "cy bob", "{odds} 4.1 h. Within your limit of 8 hours, for about 9.3 h."),
    (" ", "ann", "{odds} 10 h. Past your limit of 8 hours."),
    (" {down} ", "ann cy", "{too_small}"),
    (" {down} {down} ", "ann cy bob", "No worker would be left."),
  )
  text = screen_with_limit(trio(), "8h", "w{keys}")
  expect ticked(text).join(" ") == names and for_the_unticked(text) == prospects
  expect text.contains("Now {odds} 2.6 h. Within your limit of 8 hours, for about 21 h.")
  expect text.contains("more may remain")
}

test "Space also takes a tick off, and s takes off all but those of the workers to stop" {
  expect ticked(screen(trio(), evening(), "w {down} {up} ")) == ["cy"]
  expect ticked(screen(trio(), evening(), "w {down} {each("s", "ss")}")) == ["bob"]
}

test "Space and s tick nobody from another page, and ticks outlast closing this one" {
  expect ticked(screen(trio(), evening(), " sb sw")).is_empty()
  expect ticked(screen(trio(), evening(), "w ww")) == ["ann"]
}

test "the unticked workers get no guess, even if nobody is ticked" {
  expect for_the_unticked(screen(bob(), evening(), "w")) == too_small
}

fn di() -> List<Report> {
  [Report { ..long_run("di", 1)[0], hits: Map.of_pairs([("common", 9), ("c2", 9)]) }]
}

test "a tick stays with its worker and its build, and a new worker comes unticked" {
  older = moved_back(trio(), 2m).map(each => Report { ..each, build: "b0" })
  var app = app_with(older + trio(), evening()), session = ui.Session.new((80, 24))
  _ = press(edit session, edit app, "-w{down} ")
  deliver(edit app, di(), evening())
  text = screen_of(app, evening())
  expect text.contains("[ ] di More time: new - ") and ticked(text) == ["cy"]
  expect for_the_unticked(text).contains("within 4.1 h")

  there = screen_of(app, evening(), "[")
  expect there.contains("Build 1 of 2: b0")
    and there.contains("[ ] cy")
    and ticked(there).is_empty()
  expect ticked(screen_of(app, evening(), each("[]", "[s]"))) == ["cy"]
}

test "a tick counts for nothing while its worker is silent, and is there when it comes back" {
  var app = app_with(ann() + bob() + moved_back(cy(), 3m), evening())
  var session = ui.Session.new((80, 24))
  _ = press(edit session, edit app, "w{down} ")
  later = evening() + 2m
  deliver(edit app, [], later)
  silent = screen_of(app, later)
  expect silent == screen(ann() + bob() + moved_back(cy(), 3m), later, "w")
  expect not silent.contains("cy")

  deliver(edit app, [Report { ..long_run("cy", 1)[0], batch: 601, ended: later }], later)
  expect ticked(screen_of(app, later)) == ["cy"]
  expect ticked(screen_of(app, later, "s")) == ["bob"]
}

test "while no worker is running, Space and s change no tick" {
  var app = app_with(trio(), evening()), session = ui.Session.new((80, 24))
  _ = press(edit session, edit app, "w ")
  deliver(edit app, [], evening() + 1h)
  _ = press(edit session, edit app, each(" ", "s"))
  expect app.ticks().keys() == ["ann"]
}

test "ticks change nothing on the other pages" {
  page = each("", "b", "\r", "p")
  expect screen(trio(), evening(), "ws{down} w{page}") == screen(trio(), evening(), page)
}

// Returns the branches that Enter lists, by name, after checking that the page counts as many.
fn left_behind(app: App, keys: Str) -> Text {
  count = between(screen_of(app, evening(), keys), "Left behind", "These are")
  list = screen_of(app, evening(), "{keys}\r")
  expect list.contains(" {count} that would be left behind, newest first")
  branches =
    ["a1", "a2", "a3", "c1", "c2", "common", "deep"].filter(name => list.contains(" {name} "))
  expect count == words.branches(branches.size)
  branches.join(" ")
}

test "a branch is left behind if only ticked workers have reached it" {
  (keys, branches) = each(
    ("", ""),
    ("s", ""),
    ("s{down} ", "c1 c2"),
    (" ", "a1 a2 a3"),
    (" {down} ", "a1 a2 a3 c1 c2 deep"),
    (" {down} {down} ", "a1 a2 a3 c1 c2 common deep"),
  )
  expect left_behind(app_with(trio(), evening()), "w{keys}") == branches
}

test "a new worker saves a branch from being left behind, and a silent one doesn't" {
  var app = app_with(trio(), evening()), session = ui.Session.new((80, 24))
  _ = press(edit session, edit app, "w{down} ")
  deliver(edit app, di(), evening())
  expect left_behind(app, "") == "c1"
  expect left_behind(app_with(ann() + bob() + moved_back(cy(), 1h), evening()), "w ")
    == "a1 a2 a3 deep"
}

test "an unticked worker saves a branch even if it's marked Stop" {
  expect screen(trio(), evening(), "w {down} ").contains("[ ] bob Stop: repeats")
  expect not left_behind(app_with(trio(), evening()), "w {down} ").contains("common")
}

test "Enter lists them like the page of branches, and Esc returns to the same row" {
  text = screen(trio(), evening(), "ws{down} \r")
  expect text.contains("New branches over time")
    and text.contains("c2 5 h ago 2 cy c1 8.3 h ago 1 cy")

  var app = app_with(trio(), evening()), session = ui.Session.new((80, 24))
  before = press(edit session, edit app, "ws{down} ")
  after = press(edit session, edit app, "\r{down}{escape}")
  expect after.text() == before.text() and ui.highlighted_text(after).contains("cy")
}

test "while a backlog is read, a tick is judged by the figures that are shown" {
  var app = app_with(trio(), evening())
  app.receive("log", json.encode(di()[0]), evening())
  app.finish_poll(follow.Status { is_caught_up: false }, evening())
  expect left_behind(app, "w{down} ") == "c1 c2"
}
