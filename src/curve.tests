import random

// Here no input has reached more than one of the branches that were seen once.
fn curve(inputs: i128, once: Size, twice: Size) -> Curve {
  Curve.of(inputs, once, once, F64(twice)) else panic("some inputs were tried")
}

fn Curve.chance_within(self, more_inputs: F64) -> F64 { -(-@finds_within(more_inputs)).expm1() }

expect Curve.of(0, 0, 0, 0.0) is none

test "the next input's chance is the share of inputs that found something unique" {
  expect curve(1_000_000, 50, each(0, 10, 500)).chance_within(1.0).is_near(50e-6, 1e-8)
}

test "more branches seen twice mean a longer wait" {
  expect curve(1000, 10, 4).inputs_for(0.9) > curve(1000, 10, 1).inputs_for(0.9)
}

test "with nothing to measure, it's even odds to find something by doubling the run" {
  quiet = curve(1_000_000, 0, each(0, 7))
  expect not quiet.is_measured and quiet.inputs_for(0.5).is_near(1e6, 1e-3)
}

test "the chance is never zero, and the wait is never endless" (
  inputs: u64,
  once: Size,
  twice: Size,
) {
  outlook = curve(i128(inputs) * each(1, 1 << 50) + 1, once, twice)
  expect 0.0 < outlook.chance_within(1.0) <= 1.0
  for chance in [0.5, 0.9] {
    wait = outlook.inputs_for(chance)
    expect wait.is_finite() and outlook.chance_within(wait).is_near(chance, 1e-9)
  }
}

// Tests a made-up program, where one input reaches its nth branch with a chance of n ^ -steepness.
// Returns the true chance of a new branch within the wait that's forecast to give `chance`.
fn true_chance(edit rng: random.Rng, inputs: Int, steepness: F64, chance: F64) -> F64 {
  var once = 0, twice = 0, missed = 0.0
  for number in 1..=5000 {
    rate = F64(number).pow(-steepness)
    mean = rate * F64(inputs)

    // So many inputs give a branch a Poisson count of hits.
    draw = rng.float() / (-mean).exp()
    if draw < 1.0 {
      missed += rate
    } else if draw < 1.0 + mean {
      once += 1
    } else if draw < 1.0 + mean + mean * mean / 2.0 {
      twice += 1
    }
  }

  1.0 - (-missed * curve(inputs, once, twice).inputs_for(chance)).exp()
}

test "its odds come true on programs whose branches have known chances" {
  var rng = random.new(1)
  (inputs, steepness) = each((1000, 1.5), (100_000, 2.0), (10_000_000, 3.0))
  chance = each(0.5, 0.9)
  total = List.filled_by(40, _ => true_chance(edit rng, inputs, steepness, chance)).sum()
  expect (total / 40.0).is_near(chance, 0.04)
}
