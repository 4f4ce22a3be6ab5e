// Estimates when one stream of inputs will next reach a new branch, from the branches that it has
// barely reached.
//
// If `finds` of the n inputs so far each reached a branch that no other input has, the next one has
// a chance of about finds / n to do the same (the Good-Turing estimate). That rate falls as testing
// goes on, and the numbers of branches that were seen once and twice say how fast. The curve used
// here is a power law that matches both:
//
//     finds in m more inputs = finds * ((1 + m / n) ^ growth - 1) / growth
//     growth = 1 - 2 * twice / once
//
// With a growth below 0, the curve would level off, and say that only so many branches remain. No
// count can show that, so growth stops at 0, where the curve is finds * ln(1 + m / n).

// A number of branches that were seen twice. One that two workers each reached once is a half for
// each.
pub type Twice = F64 where it >= 0.0

pub type Curve {
  // False if no branch was reached just once. The rate is then too low to measure, which doesn't
  // make it zero, so the forecast is made as if one had been.
  pub readonly is_measured: Bool,
  inputs: F64,
  finds: F64,
  growth: F64,
}
  // It starts from at least one find, and never levels off.
  claim @finds >= 1.0 and @growth >= 0.0

// There's no curve until an input has been tried.
pub fn Curve.of(inputs: i128, finds: Size, once: Size, twice: Twice) -> Curve? {
  claim (result is none) == (inputs <= 0)
  claim if result is some(curve) { curve.is_measured == (once > 0) }

  if inputs <= 0 { return none }
  growth = if 2.0 * twice >= F64(once) { 0.0 } else { 1.0 - 2.0 * twice / F64(once) }
  Curve { is_measured: once > 0, inputs: F64(inputs), finds: F64(max(finds, 1)), growth }
}

// How many finds to expect in this many more inputs.
pub fn Curve.finds_within(self, more_inputs: F64) -> F64 {
  stretch = (more_inputs / @inputs).log1p()
  @finds * if @growth == 0.0 { stretch } else { (@growth * stretch).expm1() / @growth }
}

// The same, for inputs that only start once `skipped` others have been tried. By then the curve has
// the same shape, from more inputs and more finds.
pub fn Curve.finds_after(self, skipped: F64, more_inputs: F64) -> F64 {
  later = Curve { ..self, inputs: @inputs + skipped }
  (later.inputs / @inputs).pow(@growth) * later.finds_within(more_inputs)
}

// How many more inputs it takes to have this chance of a new branch.
pub fn Curve.inputs_for(self, chance: F64) -> F64 {
  require 0.0 < chance < 1.0

  share = -(-chance).log1p() / @finds
  stretch = if @growth == 0.0 { share } else { (@growth * share).log1p() / @growth }
  @inputs * stretch.expm1()
}
