// Checks that what matters is on the screen, and is whole, from 60 by 16 up.
import extra/term_ui as ui
import ./app { App }
import ./report { Report }
import ./samples { evening, long_run }
import ./screens { app_with, press }

const down = "\x1b[B"
const caveat = "These are estimates. However long it stays quiet, more may remain."

fn words_in(text: Str) -> Text { text.replace("│", " ").words().list().join(" ") }

// Returns the words on the screen after these keys, and those in the selected row.
fn drawn(take app: App, size: (Int, Int), keys: Str) -> (Text, Text) {
  var session = ui.Session.new(size)
  frame = press(edit session, edit app, keys)
  (words_in(frame.text()), words_in(ui.highlighted_text(frame)))
}

fn ann_and_bob() -> List<Report> {
  var ann = long_run("ann")
  ann[99].hits["a1"] = 1
  ann[199].hits["a2"] = 1
  ann + long_run("bob")
}

test "a small screen shows the selected worker's advice, the wait, and that more may remain" {
  app = app_with(ann_and_bob(), evening())
  (size, page) = (each((80, 18), (80, 16), (60, 16)), each("", "w"))
  for (keys, name, advice) in [("", "ann", "More time"), (down, "bob", "Stop: repeats")] {
    (text, selected) = drawn(app, size, "{page}{keys}")
    expect selected.contains(name) and selected.contains(advice)
    expect text.contains(caveat) and text.contains("Even odds of a new branch within 3.5 h")
    expect not text.contains("…")
  }
}

test "a long count beside Seen once isn't cut, and nor is a time in the future" {
  var report = Report { ..long_run("ann", 1)[0], ended: evening() + 1h }
  for number in 0..123_456 { report.hits["x{number}"] = 1 }
  app = app_with([report], evening())
  (overview, _) = drawn(app, (80, 24), "")
  expect overview.contains("Seen once 123,456 ") and not overview.contains("…")
  expect drawn(app, (80, 24), "b").1 == "common 60 min ahead 60k ann"
}
