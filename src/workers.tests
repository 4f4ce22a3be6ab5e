import ./samples { minute }
import ./standings { Standing }

// Returns the words in a worker's row.
fn row_of(standing: Standing, columns: Int = 80, pace: F64 = 100.0) -> List<Text> {
  worker = Ranking { standing, advice: :distinct, pace, last_report: minute(0) }
  var session = ui.Session.new((columns, 24))
  frame = session.render((edit provider) => with ui.View = edit provider {
    _ = show([worker], 0, minute(0))
  })

  frame.text().lines()[2].replace("│", " ").words().map(word => copy word)
}

fn ann(reached: Size, alone: Size, once: Size) -> Standing {
  Standing {
    name: "ann",
    is_running: true,
    may_be_stopped: false,
    started: minute(0),
    time_spent: 1h,
    reached,
    alone,
    once,
  }
}

test "a count that doesn't fit is rounded" {
  expect row_of(ann(1_234_567, 1_234_567, 123_456)).join(" ")
    == "ann 60 min 100 1.2M 1.2M 123k Keep"
  expect row_of(ann(1_000_000, 999_999, 100_000)).join(" ") == "ann 60 min 100 1M 999,999 100k Keep"
}

test "the largest counts that fit are exact" {
  expect row_of(ann(999_999, 999_999, 99_999)).join(" ")
    == "ann 60 min 100 999,999 999,999 99,999 Keep"
}
