import random

fn forecast(running: [Record]) -> Forecast {
  Forecast.of(running) else panic("a worker is running")
}

expect Forecast.of([]) is none

// From one input in the longest batch that a report can give, to the most inputs in the shortest.
table Pace | inputs_a_second: F64 {
  slowest  | 1e-13
  usual    | 100.0
  fastest  | 1e25
}

data Drawn { inputs: u64, pace: Pace, once: u32, twice: u32 }

type Team = List<Drawn> where it.size > 0

test "however unlike the workers are, the chance is never zero and the wait is never endless" (
  team: Team,
) {
  scale = each(1, 1 << 50)
  outlook = forecast(team.map(worker => Record {
    worker: "drawn",
    inputs: i128(worker.inputs) * scale + 1,
    pace: worker.pace.inputs_a_second,
    finds: worker.once,
    once: worker.once,
    twice: F64(worker.twice) / 2.0,
  }))

  for unit in [outlook.in_inputs(), outlook] {
    expect 0.0 < unit.chance_within(1.0) <= 1.0
    for chance in [0.5, 0.9] {
      wait = unit.wait_for(chance)
      expect wait.is_finite() and unit.chance_within(wait).is_near(chance, 1e-9)
    }
  }
}

// Each made-up worker has tried this many inputs, at this pace. One of them reaches the nth branch
// with a chance of n ^ -steepness.
table Tester | inputs: Int | pace: F64 | steepness: F64 {
  deep       | 2000        | 1.0       | 1.5
  quick      | 1_000_000   | 5000.0    | 2.2
  shallow    | 50_000_000  | 90_000.0  | 6.0
}

// Returns the true chance of a new branch within the wait that's forecast to give `chance`.
fn true_chance(edit rng: random.Rng, running: [Tester], chance: F64) -> F64 {
  var records = Tester.all.map(tester => Record {
    worker: tester.name,
    inputs: tester.inputs,
    pace: tester.pace,
  })

  var missed = List<F64>()  // How often each branch that wasn't reached is due, in hits a second.
  for number in 1..=5000 {
    rates = Tester.all.map(tester => F64(number).pow(-tester.steepness))
    means = Tester.all.map(tester => rates[Int(tester)] * F64(tester.inputs))
    mean = means.sum()

    // The hits are a Poisson count, and each falls to a worker in proportion to its mean.
    draw = rng.float() / (-mean).exp()
    if draw < 1.0 {
      missed.push(running.sum(tester => rates[Int(tester)] * tester.pace))
    } else if draw < 1.0 + mean {
      edit record = records[choose(edit rng, means)]
      record.once += 1
      record.finds += 1
    } else if draw < 1.0 + mean + mean * mean / 2.0 {
      for _ in 0..2 { records[choose(edit rng, means)].twice += 0.5 }
    }
  }

  wait = forecast(running.map(tester => records[Int(tester)])).wait_for(chance)
  1.0 - (-missed.sum() * wait).exp()
}

fn choose(edit rng: random.Rng, weights: [F64]) -> Size {
  var left = rng.float() * weights.sum()
  for index, weight in weights {
    left -= weight
    if left < 0.0 { return index }
  }

  weights.size - 1
}

test "its odds come true for unlike workers on one program, whichever of them are still running" {
  var rng = random.new(1)
  running: List<Tester> = each([:deep, :quick, :shallow], [:deep, :shallow], [:quick])
  chance = each(0.5, 0.9)
  total = List.filled_by(40, _ => true_chance(edit rng, running, chance)).sum()
  expect (total / 40.0).is_near(chance, 0.04)
}
