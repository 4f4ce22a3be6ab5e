// Times the advice for a crowd of workers. What's advised is tested in survey.tests, and that it's
// safe to follow in stand_ins.tests and stand_ins_drawn.tests.
import ./samples { minute }

// Each of these workers has reached every branch, and the first ones started first.
fn crowd(workers: Size, branches: Size) -> (List<Standing>, Reached) {
  standings = List.filled_by(workers, id => Standing {
    name: "{id}",
    is_running: true,
    may_be_stopped: false,
    started: minute(id),
    time_spent: 1h,
    pace: 1.0,
    last_report: minute(id),
    reached: branches,
  })

  rows = List.filled_by(branches, row => Size(row))
  (standings, Map.of(standings, standing => (standing.name, rows)))
}

// This takes minutes if the work grows with the square of the number of workers.
test "thousands of workers that repeat each other are advised in good time" {
  (standings, reached) = crowd(20_000, 100)
  expect advise(standings, reached, 100).count(each => each is :repeating) == 19_999
}

type Difference = silent | untried | promising | may_be_stopped | started_later

test "they're advised in good time whichever half of them is different, and however" {
  var (standings, reached) = crowd(20_000, 100)
  (difference, from) = (each(Difference.all), each(0, 10_000))
  for edit standing in standings[from..from + 10_000] {
    match difference {
      :silent => standing.is_running = false
      :untried => standing.time_spent = 1m
      :promising => standing.once = 1
      :may_be_stopped => standing.may_be_stopped = true
      :started_later => standing.started += 1000h
    }
  }

  expected = match difference {
    :silent => 9999
    :untried | :promising => 10_000
    :may_be_stopped | :started_later => 19_999
  }

  expect advise(standings, reached, 100).count(each => each is :repeating) == expected
}
