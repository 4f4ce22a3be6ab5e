import json
import ./samples { batch, minute }

test "a bad line and a conflict are each listed once, and a repeat isn't" {
  var app = App.new()
  for _ in 0..2 {
    app.receive("log:1", "oops", minute(1))
    app.receive("log:2", json.encode(batch("ann", 1, [("a", 1)])), minute(1))
    app.receive("log:3", json.encode(batch("ann", 1, [("b", 1)])), minute(1))
  }

  app.finish_poll(follow.Status { troubles: ["gone: no such file or folder"] }, minute(1))
  expect app.problem_count() == 3
  expect app.problem(0) == "gone: no such file or folder"
  expect app.problem(1)
    == "ann sent different reports for batch 1 of b1. Only the first is counted."
  expect app.problem(2).starts_with("log:1: ")
  expect app.campaign.builds["b1"].branches.keys() == ["a"]
}

fn App.report_on(edit self, build: Str, number: Int) {
  @receive("log", json.encode(report.Report { ..batch("ann", number, []), build }), minute(number))
  @finish_poll(follow.Status {}, minute(number))
}

test "the newest build is shown, unless the user has gone back to another" {
  var app = App.new()
  app.report_on("red", 1)
  app.report_on("green", 2)
  app.report_on("red", 3)
  expect app.survey?.build == "green"

  app.change_build(-1, minute(3))
  app.change_build(-1, minute(3))
  app.report_on("blue", 4)
  expect app.survey?.build == "red" and app.builds == ["red", "green", "blue"]

  for _ in 0..3 { app.change_build(1, minute(4)) }
  app.report_on("pink", 5)
  expect app.survey?.build == "pink"
}

test "nothing is concluded from half of a backlog" {
  var app = App.new()
  app.receive("log:1", json.encode(batch("ann", 1, [])), minute(1))
  app.finish_poll(follow.Status { is_caught_up: false }, minute(1))
  expect app.survey is none
  app.finish_poll(follow.Status {}, minute(1))
  expect app.survey?.inputs == 6000
}

test "it notices when the reports stop" {
  var app = App.new()
  app.report_on("b1", 1)
  expect app.survey?.is_live == true
  app.finish_poll(follow.Status {}, minute(10))
  expect app.survey?.is_live == false
}

test "while a backlog is read, the figures and the build stay as they were" {
  var app = App.new()
  app.report_on("red", 1)
  app.report_on("green", 2)
  before = copy app.survey
  build = each("red", "green", "blue")
  app.receive("log", json.encode(report.Report { ..batch("bob", 3, [("a", 1)]), build }), minute(9))
  app.finish_poll(follow.Status { is_caught_up: false }, minute(9))
  app.change_build(-1, minute(9))
  expect app.survey == before and app.builds == ["red", "green"]

  app.finish_poll(follow.Status {}, minute(9))
  expect app.survey?.build == if build == "blue" { "blue" } else { "green" }
  expect app.survey?.once == Int(build != "red")
}
