// Numbers and times, as the screen shows them. Estimates are rough, so they get few digits.

// Writes <0.1, 950, 12k or 3.4M.
pub fn amount(value: F64) -> Text {
  if 0.0 < value < 0.1 { return "<0.1" }
  var scaled = value
  for suffix in ["", "k", "M", "G", "T", "P", "E"] {
    if scaled < 999.5 { return "{few_digits(scaled)}{suffix}" }
    scaled /= 1000.0
  }

  "{few_digits(scaled)}Z"
}

expect [0.0, 7.0, 950.0, 999.7, 12_345.0, 3.44e6].map(amount)
  == ["0", "7", "950", "1k", "12k", "3.4M"]

test "only nothing is written as 0" (count: u32, divisor: u32) {
  expect (amount(F64(count) / (F64(divisor) + 1.0)) == "0") == (count == 0)
}

// The words in a time that can be shortened. fit.stet chooses among these.
pub table Wording | days: Str | years: Str | future: Str {
  full            | "days"    | "years"    | "from now"
  short_years     | "days"    | "yrs"      | "from now"
  short_future    | "days"    | "years"    | "ahead"
  shortest        | "d"       | "y"        | "ahead"
}

// This takes seconds, since a wait can be longer than any Duration.
pub fn span(seconds: F64, wording: Wording = :full) -> Text {
  days = seconds / 86_400.0
  if seconds < 1.0 { return "1 s" }
  if seconds < 90.0 { return "{seconds.to_fixed(0)} s" }
  if seconds < 5400.0 { return "{(seconds / 60.0).to_fixed(0)} min" }
  if days < 2.0 { return "{few_digits(seconds / 3600.0)} h" }
  if days < 730.0 { return "{few_digits(days)} {wording.days}" }
  "{amount(days / 365.25)} {wording.years}"
}

expect [0.2, 45.0, 600.0, 9000.0, 3e5, 1e12].map(span)
  == ["1 s", "45 s", "10 min", "2.5 h", "3.5 days", "32k years"]

// A worker's clock may be ahead of this one. A few seconds of that aren't worth mentioning.
pub fn age(moment: Moment, now: Moment, wording: Wording = :full) -> Text {
  length = span((now - moment).abs().float_seconds(), wording)
  if moment > now + 10s {
    "{length} {wording.future}"
  } else if moment > now {
    "1 s ago"
  } else {
    "{length} ago"
  }
}

expect [-2m, 5s, 1h].map(offset => age(Moment.epoch() + offset, Moment.epoch()))
  == ["2 min ago", "1 s ago", "60 min from now"]

pub fn branches(count: Size) -> Text {
  "{count.with_commas()} {if count == 1 { "branch" } else { "branches" }}"
}

expect [1, 1200].map(count => branches(count)) == ["1 branch", "1,200 branches"]

// A chance is never rounded to a certainty.
pub fn percent(chance: F64) -> Text {
  claim result == "<1%" or result == ">99%" or any whole in 1..=99 { result == "{whole}%" }

  if chance < 0.01 {
    "<1%"
  } else if chance > 0.99 {
    ">99%"
  } else {
    whole = (chance * 100.0).round().to_int(1, 99) else panic("a chance is a number")
    "{whole}%"
  }
}

expect [0.0, 0.004, 0.5, 0.996, 1.0].map(percent) == ["<1%", "<1%", "50%", ">99%", ">99%"]
expect [0.01, 0.125, 0.99].map(percent) == ["1%", "13%", "99%"]

fn few_digits(value: F64) -> Text {
  value.to_fixed(if value < 9.95 { 1 } else { 0 }).trim_suffix(".0")
}
