// Estimates when testing will next reach a new branch, from the branches that it has barely
// reached.
//
// If `once` branches were each reached once in n inputs, the next input reaches about once / n new
// ones (the Good-Turing estimate). That rate falls as testing goes on, and the branches that were
// reached twice say how fast. The curve used here is a power law that matches both:
//
//     new branches in m more inputs = once * ((1 + m / n) ^ growth - 1) / growth
//     growth = 1 - 2 * twice / once
//
// With a growth below 0, the curve would level off, and say that only so many branches remain. No
// count can show that, so growth stops at 0, where the curve is once * ln(1 + m / n).

pub type Forecast {
  // False if no branch was reached just once. The rate is then too low to measure, which doesn't
  // make it zero, so the forecast is made as if one had been.
  pub readonly is_measured: Bool,
  inputs: F64,
  once: F64,
  growth: F64,
}

// There's no forecast until an input has been tried.
pub fn Forecast.of(inputs: i128, once: Size, twice: Size) -> Forecast? {
  if inputs <= 0 { return none }
  growth = if 2 * twice >= once { 0.0 } else { 1.0 - 2.0 * F64(twice) / F64(once) }
  Forecast { is_measured: once > 0, inputs: F64(inputs), once: F64(max(once, 1)), growth }
}

// The chance that at least one new branch is reached in this many more inputs.
pub fn Forecast.chance_within(self, more_inputs: F64) -> F64 {
  stretch = (more_inputs / @inputs).log1p()
  finds = @once * if @growth == 0.0 { stretch } else { (@growth * stretch).expm1() / @growth }
  -(-finds).expm1()
}

// How many more inputs it takes to have this chance of a new branch. This undoes `chance_within`.
pub fn Forecast.inputs_for(self, chance: F64) -> F64 {
  require 0.0 < chance < 1.0

  share = -(-chance).log1p() / @once
  stretch = if @growth == 0.0 { share } else { (@growth * share).log1p() / @growth }
  @inputs * stretch.expm1()
}
