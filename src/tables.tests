// Checks what the two tables do with what doesn't fit in their cells.
import ./report { Report }
import ./samples { batch, minute }
import ./screens { screen }

const down = "\x1b[B"

const source_file = "third_party/libjson/src/parser/expression.c"

fn three_alike() -> List<Report> {
  [
    batch("fuzz-parser-grammar-01", 10, [("main", 9)]),
    batch("fuzz-parser-grammar-02", 10, [
      ("main", 9),
      ("{source_file}:118", 9),
      ("{source_file}:1237", 9),
    ]),
    batch("fuzz-parser-grammar-03", 10, [("main", 9)]),
  ].map(each => Report { ..each, took: 10m })
}

test "workers whose long names differ at the end can be told apart" {
  text = screen(three_alike(), minute(10))
  expect text.contains("fuzz-par…ammar-02 10 min 10 3 2 0 Keep")
  expect text.contains("fuzz-par…ammar-01 10 min 10 1 0 0 Stop: repeats")
  expect text.contains("fuzz-par…ammar-03 10 min 10 1 0 0 Stop: repeats")
}

test "the reason names the selected worker in full" {
  (row, number) = each((0, "02"), (1, "01"), (2, "03"))
  expect screen(three_alike(), minute(10), down.repeat(row))
    .contains("fuzz-parser-grammar-{number} has")
}

test "the branches of one source file keep their line numbers, and who reached them" {
  words = screen(three_alike(), minute(10), each("b", "\r")).words().list()
  branches = words.filter(word => word.starts_with("third_party/"))
  expect branches.size == 2 and branches[0].ends_with(".c:118") and branches[1].ends_with(".c:1237")
  expect words.count(
    word => word.starts_with("fuzz-") and word.contains("…") and word.ends_with("-02")
  ) == 2
}
