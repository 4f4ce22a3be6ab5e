// Checks what the tables do with what doesn't fit in their cells.
import extra/term_ui as ui
import extra/tui
import ./report { Report }
import ./samples { batch, evening, minute }
import ./screens { app_with, down, end_key, render, screen, screen_with_limit }

const source_file = "third_party/libjson/src/parser/expression.c"

fn three_alike() -> List<Report> {
  [
    batch("fuzz-parser-grammar-01", 10, [("main", 9)]),
    batch("fuzz-parser-grammar-02", 10, [
      ("main", 9),
      ("{source_file}:118", 9),
      ("{source_file}:1237", 9),
    ]),
    batch("fuzz-parser-grammar-03", 10, [("main", 9)]),
  ].map(each => Report { ..each, took: 10m })
}

test "workers whose long names differ at the end can be told apart" {
  text = screen(three_alike(), minute(10))
  expect text.contains("fuzz-par…ammar-02 10 min 10 3 2 0 Keep")
  expect text.contains("fuzz-par…ammar-01 10 min 10 1 0 0 Stop: repeats")
  expect text.contains("fuzz-par…ammar-03 10 min 10 1 0 0 Stop: repeats")
}

test "the reason names the selected worker in full" {
  (row, number) = each((0, "02"), (1, "01"), (2, "03"))
  expect screen(three_alike(), minute(10), down.repeat(row))
    .contains("fuzz-parser-grammar-{number} has")
}

test "the branches of one source file keep their line numbers, and who reached them" {
  words = screen(three_alike(), minute(10), each("b", "\r")).words().list()
  branches = words.filter(word => word.starts_with("third_party/"))
  expect branches.size == 2 and branches[0].ends_with(".c:118") and branches[1].ends_with(".c:1237")
  expect words.count(
    word => word.starts_with("fuzz-") and word.contains("…") and word.ends_with("-02")
  ) == 2
}

// Each of these is one character to a reader.
table Glyph | text: Str {
  letter    | "x"
  digit     | "7"
  accented  | "e\u{301}"
  wide      | "語"
  flag      | "🇳🇴"
  family    | "👩\u{200d}👧"
}

type Place = worker | branch | reached_by | candidate | left_behind
type Columns = Int where 60 <= it <= 160
type Run = Int where 1 <= it <= 30

// Returns what a table shows of a name that begins with @.
fn shown_as(name: Str, place: Place, columns: Columns) -> Text {
  report = if place is :branch | :left_behind {
    batch("ann", 1, [(name, 1)])
  } else {
    batch(name, 1, [("a", 1)])
  }

  keys = match place {
    :worker => ""
    :branch | :reached_by => "b"
    :candidate => "w"
    :left_behind => "w \r"
  }

  text = screen([report], minute(1), keys, columns)
  text.words().first_where(word => word.starts_with("@")) else panic("its start is on the screen")
}

test "in any table, a name is whole if it fits, and else has about as much of its end as its start" (
  runs: List<(Glyph, Run)>,
  place: Place,
  columns: Columns,
) {
  glyphs = ["@"] + runs.first_items(6).flat_map(((glyph, run)) => List.filled(run, glyph.text))
  name = glyphs.join("")
  room = tui.display_width(shown_as("@".repeat(200), place, columns))
  shown = shown_as(name, place, columns)
  if tui.display_width(name) <= room {
    expect shown == name
    return
  }

  (start, some(end)) = shown.cut_text("…") else panic("what's missing is marked")
  expect (any kept in 1..glyphs.size { start == glyphs.first_items(kept).join("") })
  expect (any kept in 1..glyphs.size { end == glyphs.last_items(kept).join("") })

  // A wide character can't be split, so a column may be left over.
  expect room - 1 <= tui.display_width(shown) <= room
  expect (tui.display_width(start) - tui.display_width(end)).abs() <= 3
}

test "rows that scroll into sight are shortened too, and so are all when the screen is resized" {
  hits = List.filled_by(100, line => "{source_file}:{100 + line}")
  var app = app_with([batch("ann", 1, hits.map(name => (name[..], 1)))], minute(1))
  var session = ui.Session.new((120, 24))
  session.send_keys("b")
  expect render(edit session, edit app, minute(1)).text().contains("{source_file}:100")
  session.resize((80, 24))
  expect render(edit session, edit app, minute(1)).text().contains("…/expression.c:100")
  session.send_keys(end_key)
  frame = render(edit session, edit app, minute(1))
  expect frame.text().contains("…/expression.c:190")
  expect ui.highlighted_text(frame).contains("…/expression.c:199")
}

test "at 80 by 24, nothing about the limit or on the what-if pages is cut, with the longest words" {
  // It's dated in the future, and has slowed down so much that its waits are thousands of years.
  slow = Report {
    ..batch("ann", 2, [("a", each(1, 9))]),
    inputs: each(9, 1 << 50),
    took: 8766h * 9,
  }

  reports = [
    Report { ..slow, ended: evening() - 1h },
    Report { ..batch("ann", 3, [("b", 3)]), ended: evening() + 1h, took: 1h },
    Report { ..batch("ann", 1, []), build: "old", ended: evening() - 8766h * 20 },
  ] + List.filled_by(30, number => Report { ..batch("w{number}", 1, []), ended: evening() })
  text = screen_with_limit(reports, "525599m", each("", "[", "w", "w ", "w \r", "[w"))
  expect not text.contains("…") and text.ends_with("q quit")
}
