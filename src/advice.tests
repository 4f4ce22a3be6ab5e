// Follows the advice as a run goes on. A worker that has just been stopped still looks as if it's
// running, until its next reports are overdue.
import json
import ./app { App }
import ./follow
import ./report { Report }
import ./samples { batch, minute }
import ./screens { app_with }

// Ten minutes' work that reaches each of these branches often.
fn work(worker: Str, ended: Int, branches: [Str]) -> Report {
  Report { ..batch(worker, ended, branches.map(branch => (branch, 9))), took: 10m }
}

fn told_to_stop(app: App) -> List<Text> {
  shown = app.survey else return []
  shown.workers.filter(worker => worker.advice is :repeating).map(worker => worker.standing.name)
}

fn deliver(edit app: App, report: Report) {
  app.receive("log", json.encode(report))
  app.finish_poll(follow.Status {}, report.ended)
}

test "once one of two twins is stopped, the other isn't told to stop, even by a new monitor" {
  reports = [work("ann", 10, ["a"]), work("bob", 10, ["a"])]
  expect told_to_stop(app_with(reports, minute(10))) == ["bob"]
  expect told_to_stop(app_with(reports + [work("ann", 20, ["a"])], minute(20))) == ["bob"]
}

test "a worker that was told to stop doesn't stand in for one that loses its only own branch" {
  var app = app_with(
    [
      work("ann", 10, ["a", "b"]),
      work("bob", 10, ["b", "c", "d"]),
      work("cy", 10, ["c", "d", "e"]),
    ],
    minute(10),
  )
  expect told_to_stop(app) == ["bob"]

  // With Bob stopped, only Ann can reach b.
  deliver(edit app, work("cy", 20, ["a"]))
  expect told_to_stop(app) == ["bob"]
}
