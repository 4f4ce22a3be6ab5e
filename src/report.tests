const line = `{"build":"b1","worker":"ann","batch":7,"ended":"2027-01-08T12:00:00Z",`
  + `"seconds":1.5,"inputs":500,"hits":{"lex:1":500,"lex:9":0}}`

// Returns why the line is refused once `from` has been replaced by `to`.
fn refusal(from: Str, to: Str) -> Text {
  _ = parse(line.replace(from, to)) catch e { return "{e}" }
  "accepted"
}

test "a report is read from a line" {
  expect parse(line) == Report {
    build: "b1",
    worker: "ann",
    batch: 7,
    ended: time.parse("2027-01-08T12:00:00Z") else panic("it's a valid time"),
    took: 1.5s,
    inputs: 500,
    hits: Map.of_pairs([("lex:1", 500), ("lex:9", 0)]),
  }
}

test "a field that only the worker knows is skipped" {
  expect parse(line.replace(`"batch"`, `"seed":42,"batch"`)) == parse(line)
}

test "a report that can't be true is refused, with the reason" {
  expect refusal(`"inputs":500`, `"inputs":-1`).contains("can't be negative")
  expect refusal(`"lex:9":0`, `"lex:9":-1`).contains("can't be negative")
  expect refusal(`"inputs":500`, `"inputs":0`).contains("no inputs can't reach a branch")
  expect refusal("1.5", "0").contains("seconds has to be above 0")
  expect refusal(`"b1"`, `""`).contains("can't be empty")
  expect refusal(`"build"`, `"built"`).contains("build")
  expect refusal("lex:9", "lex:1").contains("twice")
  expect refusal("500,", "99999999999999999999,").contains("inputs")
}
