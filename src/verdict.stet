// Judges a forecast by the user's limit: is a new branch likely enough to be worth waiting for?
import ./forecast { Forecast, Record }
import ./limit { Limit }

pub type Verdict = past | within

// A guess can equal the limit exactly, as it does after a day of steady testing with a limit of a
// day. This margin keeps the last bits of the arithmetic from deciding that.
const margin = 1.0 + 1e-12

// `running` has the record of each worker that the forecast is for, and there's none without one.
pub fn Verdict.of(running: [Record], limit: Limit) -> Verdict? {
  forecast = try Forecast.of(running)
  if forecast.wait_for(0.5) <= limit.seconds() * margin { :within } else { :past }
}

pub fn Verdict.in_words(self, limit: Limit) -> Text {
  match self {
    :past => "Past your limit of {limit.in_words()}"
    :within => "Within your limit of {limit.in_words()}"
  }
}
