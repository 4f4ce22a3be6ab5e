// Judges a forecast by the user's limit: is a new branch likely enough to be worth waiting for?
import ./forecast { Forecast, Record }
import ./limit { Limit }
import ./words

pub type Verdict = past | within(TimeLeft)

// The seconds until the chance of a new branch in one limit's time has fallen to a half.
pub type TimeLeft = about(F64) | more_than(F64)

// A guess can equal the limit exactly, as it does after a day of steady testing with a limit of a
// day. This margin keeps the last bits of the arithmetic from deciding that.
const margin = 1.0 + 1e-12

pub fn Verdict.of(forecast: Forecast, limit: Limit) -> Verdict {
  if forecast.wait_for(0.5) <= limit.seconds() * margin {
    // Distant forecasts are poor, so it only looks so far ahead.
    :within(time_left(forecast, limit, furthest: 3 * forecast.longest_time))
  } else {
    :past
  }
}

fn time_left(forecast: Forecast, limit: Limit, furthest: Duration) -> TimeLeft {
  var low = 0.0, high = furthest.float_seconds()
  if forecast.chance_after(high, limit.seconds()) > 0.5 * margin { return :more_than(high) }

  // No curve gets steeper, so the chance only falls.
  for _ in 0..48 {
    middle = (low + high) / 2.0
    if forecast.chance_after(middle, limit.seconds()) > 0.5 { low = middle } else { high = middle }
  }

  :about(high)
}

pub fn Verdict.in_words(self, limit: Limit) -> Text {
  match self {
    :past => "Past your limit of {limit.in_words()}"
    :within(:about(seconds)) =>
      "Within your limit of {limit.in_words()}, for about {words.span(seconds)}"
    :within(:more_than(seconds)) =>
      "Within your limit of {limit.in_words()}, for more than {words.span(seconds)}"
  }
}

// While a worker has a branch that was seen once, those that have none may start, stop or change
// pace, and neither the verdict nor the time left moves by so much as a rounding.
pub proof fn only_finders_matter(one: [Record], other: [Record], limit: Limit) {
  require one.any(record => record.once > 0)
  require identical(one.filter(record => record.once > 0), other.filter(record => record.once > 0))

  claim if Forecast.of(one) returns first and Forecast.of(other) returns second {
    first is some(by_one)
      and second is some(by_other)
      and identical(Verdict.of(by_one, limit), Verdict.of(by_other, limit))
  }
}
