import json
import ./app { App }
import ./follow
import ./report { Report }
import ./samples { ann, bob, cy, evening, long_run, moved_back, trio }
import ./screens { app_with, render, screen, screen_with_limit }

const down = "\x1b[B"
const escape = "\x1b"

test "w lists the running workers in the overview's order, each with its advice and its own wait" {
  text = screen_with_limit(trio(), "8h", "w")
  expect text.contains("ann More time 4.1 h cy More time 10 h bob Stop: repeats - ")
  expect text.contains(
    "Now Even odds of a new branch within 2.6 h. Within your limit of 8 hours, for about 21 h."
  )
  expect text.contains("more may remain")
}

test "either w or Esc closes the page, and the overview is as it was" {
  keys = "w{down}{each("w", escape)}"
  expect screen(trio(), evening(), keys) == screen(trio(), evening())
}

test "+ and - move the limit here too" {
  expect screen(trio(), evening(), "w--").contains("Past your limit of 1 hour.")
  expect screen(trio(), evening(), "w+w").contains("Within your limit of 7 days")
}

test "a silent worker isn't listed" {
  text = screen(ann() + bob() + moved_back(cy(), 1h), evening(), "w")
  expect text.contains("ann More time 4.1 h bob Stop: repeats - ") and not text.contains("cy")
}

test "the wait as it is now may be a guess, but a worker's own never is" {
  text = screen(bob(), evening(), "w")
  expect text.contains("bob Keep - ")
  expect text.contains("Now At a guess, the next new branch takes 10 h or more.")
  expect text.contains("Within your limit of 1 day, for about 14 h (a guess).")
}

test "once the run has ended, the page says that no worker is running" {
  text = screen(moved_back(each(bob(), trio()), 24h), evening(), "w")
  expect text.contains("No worker is running.") and text.contains("more may remain")
  expect not text.contains("bob")
}

expect screen([], evening(), "w").contains("No worker is running.")

fn press(edit session: ui.Session, edit app: App, keys: Str) -> tui.Frame {
  session.send_keys(keys)
  render(edit session, edit app, evening())
}

fn deliver(edit app: App, reports: [Report], now: Moment) {
  for each in reports { app.receive("log", json.encode(each), now) }
  app.finish_poll(follow.Status {}, now)
}

test "the selection stays on its worker when a report changes the order" {
  var app = app_with(trio(), evening()), session = ui.Session.new((80, 24))
  (keys, selected) = each(("w", "ann"), ("w{down}", "cy"))
  _ = press(edit session, edit app, keys)
  var lucky = long_run("di", 1)
  for branch in ["d1", "d2", "d3", "d4"] { lucky[0].hits[branch] = 1 }
  deliver(edit app, lucky, evening())
  frame = press(edit session, edit app, "")
  expect frame.text().lines()[3].contains("di") and ui.highlighted_text(frame).contains(selected)
}
