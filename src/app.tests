import json
import ./samples { batch }

test "a bad line and a conflict are each listed once, and a repeat isn't" {
  var app = App.new()
  for _ in 0..2 {
    app.receive("log:1", "oops")
    app.receive("log:2", json.encode(batch("ann", 1, [("a", 1)])))
    app.receive("log:3", json.encode(batch("ann", 1, [("b", 1)])))
  }

  app.finish_poll(follow.Status { troubles: ["gone: no such file or folder"] })
  expect app.problem_count() == 3
  expect app.problem(0) == "gone: no such file or folder"
  expect app.problem(1)
    == "ann sent different reports for batch 1 of b1. Only the first is counted."
  expect app.problem(2).starts_with("log:1: ")
  expect app.campaign.builds["b1"].branches.keys() == ["a"]
}
