import ./samples { minute }
import ./screens { words_in }
import ./standings { Standing }

// Returns the words in a worker's row.
fn row_of(standing: Standing, columns: Int = 80) -> List<Text> {
  worker = Ranking { standing, advice: :distinct }
  var session = ui.Session.new((columns, 24))
  frame = session.render((edit provider) => with ui.View = edit provider {
    _ = show([worker], 0, minute(0), Room { columns, rows: 24 })
  })

  words_in(frame.text().lines()[2]).words().map(word => copy word)
}

fn ann(reached: Size, alone: Size, once: Size) -> Standing {
  Standing {
    name: "ann",
    is_running: true,
    may_be_stopped: false,
    started: minute(0),
    time_spent: 1h,
    pace: 100.0,
    last_report: minute(0),
    reached,
    alone,
    once,
  }
}

test "a count that doesn't fit is rounded" {
  expect row_of(ann(1_234_567, 1_234_567, 123_456)).join(" ")
    == "ann 60 min 100 1.2M 1.2M 123k Keep"
  expect row_of(ann(1_000_000, 999_999, 100_000)).join(" ") == "ann 60 min 100 1M 999,999 100k Keep"
}

test "the largest counts that fit are exact" {
  expect row_of(ann(999_999, 999_999, 99_999)).join(" ")
    == "ann 60 min 100 999,999 999,999 99,999 Keep"
}

// A worker can get here by giving its seconds in the wrong unit.
test "thousands of years aren't cut either" {
  standing = Standing { ..ann(0, 0, 0), time_spent: 8766h * 1200 }
  expect row_of(standing).join(" ") == "ann 1.2k yrs 100 0 0 0 Keep"
}

// A number of any length is as likely as one of any other.
data Magnitude { digits: Digits, power: Power }
type Digits = Int where 0 <= it <= 99_999
type Power = Int where 0 <= it <= 11
type Columns = Int where 80 <= it <= 200

fn Magnitude.value(self) -> Size { @digits * Int(10).pow(@power) }

// Reads a count such as 1.2M.
fn rounded_value(text: Str) -> F64 {
  thousands = "kMGTP".find(text[text.size - 1]) else panic("a rounded count has a suffix")
  digits = text[..text.size - 1].to_float() else panic("it begins with a number")
  digits * F64(1000).powi(thousands + 1)
}

test "from 80 columns up nothing in a row is cut, and each count is exact or is near enough" (
  counts: [Magnitude; 3],
  seconds: Magnitude,
  pace: Magnitude,
  columns: Columns,
) {
  (reached, alone, once) = (counts[0].value(), counts[1].value(), counts[2].value())
  time_spent = Duration.from_seconds(seconds.value())
  standing = Standing { ..ann(reached, alone, once), time_spent, pace: F64(pace.value()) }
  row = row_of(standing, columns)
  expect row.size == 8 and not row.any(word => word.contains("…"))
  for (text, count, largest_exact) in [
    (row[4], reached, 999_999),
    (row[5], alone, 999_999),
    (row[6], once, 99_999),
  ] {
    if count <= largest_exact {
      expect text == count.with_commas()
    } else {
      expect (rounded_value(text) / F64(count)).is_near(1.0, 0.05)
    }
  }
}
