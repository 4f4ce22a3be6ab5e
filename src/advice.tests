// Follows the advice as a run goes on. A worker that has just been stopped still looks as if it's
// running, until its next reports are overdue.
import ./report { Report }
import ./samples { BranchName, WorkerName, batch, minute, reached_by }
import ./screens { app_with, deliver_on_time, told_to_stop }

// Ten minutes' work that reaches each of these branches often.
fn work(worker: Str, ended: Int, branches: [Str]) -> Report {
  Report { ..batch(worker, ended, branches.map(branch => (branch, 9))), took: 10m }
}

test "once one of two twins is stopped, the other isn't told to stop, even by a new monitor" {
  reports = [work("ann", 10, ["a"]), work("bob", 10, ["a"])]
  expect told_to_stop(app_with(reports, minute(10))) == ["bob"]
  expect told_to_stop(app_with(reports + [work("ann", 20, ["a"])], minute(20))) == ["bob"]
}

test "a worker that was told to stop doesn't stand in for one that loses its only own branch" {
  var app = app_with(
    [
      work("ann", 10, ["a", "b"]),
      work("bob", 10, ["b", "c", "d"]),
      work("cy", 10, ["c", "d", "e"]),
    ],
    minute(10),
  )
  expect told_to_stop(app) == ["bob"]

  // With Bob stopped, only Ann can reach b.
  deliver_on_time(edit app, work("cy", 20, ["a"]))
  expect told_to_stop(app) == ["bob"]
}

test "a worker that was told to stop stands in again once it has shown that it carries on" {
  var app = app_with([work("ann", 10, ["a"]), work("bob", 10, ["a"])], minute(10))

  // This may be the batch that Bob was stopped in.
  deliver_on_time(edit app, work("bob", 20, ["b"]))
  expect told_to_stop(app).is_empty()
  deliver_on_time(edit app, work("bob", 31, []))
  expect told_to_stop(app).is_empty()
  deliver_on_time(edit app, work("bob", 32, []))
  expect told_to_stop(app) == ["ann"]
}

test "a batch that began while its worker was still marked Stop doesn't show that it carries on" {
  var app = app_with([work("ann", 10, ["a"]), work("bob", 10, ["a"])], minute(10))
  expect told_to_stop(app) == ["bob"]

  // It began after the mark was made, but Bob may have been stopped at any time until it arrived.
  deliver_on_time(edit app, Report { ..work("bob", 11, ["b"]), ended: minute(10) + 5s, took: 2s })
  expect app.survey?.workers.map(worker => (worker.standing.name, worker.advice))
    == [("bob", :distinct), ("ann", :needed)]
}

test "a Stop is remembered while another build is shown, and holds in that one too" {
  var app = app_with([work("ann", 10, ["a"]), work("bob", 10, ["a"])], minute(10))
  deliver_on_time(edit app, Report { ..work("ann", 11, ["a"]), build: "b2" })
  deliver_on_time(edit app, Report { ..work("bob", 11, ["a", "b"]), build: "b2" })
  expect told_to_stop(app).is_empty()

  deliver_on_time(edit app, work("bob", 12, ["b"]))
  app.change_build(-1, minute(12))
  expect app.survey?.build == "b1" and told_to_stop(app).is_empty()
}

// One worker ends a batch, which may have begun late, after a pause. Then, a second before the next
// turn, I may stop all those that I'm told to.
data Turn { worker: WorkerName, reaches: BranchName?, begins_late: Bool, is_obeyed: Bool }

// A turn takes a minute, so none of these workers has the time to fall silent.
type Turns = List<Turn> where it.size <= 25

test "whenever I stop those that I'm told to, workers that I haven't stopped have their branches" (
  at_first: List<(WorkerName, BranchName)>,
  turns: Turns,
) {
  var reports = WorkerName.all.map(worker => {
    own = at_first.first_items(10).filter(((by, _)) => by == worker)
    work(worker.name, 10, own.map(((_, branch)) => branch.name))
  })

  var app = app_with(reports, minute(10)), left = reports.map(each => each.worker)
  var gone = Set<Text>(), stopped_at = Map<Text, Moment>()
  for at, turn in turns {
    // A worker that has been stopped may still report the batch that it was in.
    name = turn.worker.name
    if left.has(name) or gone.add(name) {
      last = reports.last_where(each => each.worker == name) else panic("each began with a batch")
      next = work(name, 11 + at, if turn.reaches is some(branch) { [branch.name] } else { [] })
      began = if turn.begins_late {
        (stopped_at.get(name) else next.ended) - 1s
      } else {
        last.ended
      }

      reports.push(Report { ..next, took: next.ended - began })
      deliver_on_time(edit app, reports[reports.size - 1])
    }

    if not turn.is_obeyed { continue }
    stopping = told_to_stop(app).filter(worker => left.has(worker))
    for worker in stopping { stopped_at[worker] = minute(12 + at) - 1s }
    left.retain(worker => not stopping.has(worker))
    expect left.size > 0 and reached_by(reports, left).has_all(reached_by(reports, stopping))
  }
}

// Each of these workers has reached every branch, and the first ones started first.
fn crowd(workers: Size, branches: Size) -> (List<Standing>, Reached) {
  standings = List.filled_by(workers, id => Standing {
    name: "{id}",
    is_running: true,
    may_be_stopped: false,
    started: minute(id),
    time_spent: 1h,
    pace: 1.0,
    last_report: minute(id),
    reached: branches,
  })

  rows = List.filled_by(branches, row => Size(row))
  (standings, Map.of(standings, standing => (standing.name, rows)))
}

// This takes minutes if the work grows with the square of the number of workers.
test "thousands of workers that repeat each other are advised in good time" {
  (standings, reached) = crowd(20_000, 100)
  expect advise(standings, reached, 100).count(each => each is :repeating) == 19_999
}

type Difference = silent | untried | promising | may_be_stopped | started_later

test "they're advised in good time whichever half of them is different, and however" {
  var (standings, reached) = crowd(20_000, 100)
  (difference, from) = (each(Difference.all), each(0, 10_000))
  for edit standing in standings[from..from + 10_000] {
    match difference {
      :silent => standing.is_running = false
      :untried => standing.time_spent = 1m
      :promising => standing.once = 1
      :may_be_stopped => standing.may_be_stopped = true
      :started_later => standing.started += 1000h
    }
  }

  expected = match difference {
    :silent => 9999
    :untried | :promising => 10_000
    :may_be_stopped | :started_later => 19_999
  }

  expect advise(standings, reached, 100).count(each => each is :repeating) == expected
}
