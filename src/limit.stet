// The longest that the user would wait for a new branch.

type Minutes = Int where 1 <= it <= 365 * 24 * 60

pub type Limit { minutes: Minutes }

pub const usual_limit = Limit { minutes: 24 * 60 }

// Longest first.
table Unit | suffix: Str | minutes: Int {
  day      | "d"         | 24 * 60
  hour     | "h"         | 60
  minute   | "m"         | 1
}

// Where + and - stop, in minutes.
const stops: [Minutes] = [10, 60, 8 * 60, 24 * 60, 7 * 24 * 60, 30 * 24 * 60]

pub Limit is Shown {
  fn text(self) -> Text {
    (count, unit) = @in_whole_units()
    "{count}{unit.suffix}"
  }
}

pub Limit is FromText {
  misfit = "must be a whole number and m, h or d, from 1m to 365d"

  fn read(text: Str) -> Limit? {
    unit = try Unit.all.first_where(each => text.ends_with(each.suffix))
    count = try text.trim_suffix(unit.suffix).parse_digits(10)
    Limit { minutes: try Minutes.of(try count.checked_mul(unit.minutes)) }
  }
}

pub fn Limit.seconds(self) -> F64 { F64(@minutes * 60) }

// Writes 1 day, 36 hours or 155 minutes. Unlike an estimate, it's never rounded.
pub fn Limit.in_words(self) -> Text {
  (count, unit) = @in_whole_units()
  count.with_noun(unit.name)
}

fn Limit.in_whole_units(self) -> (Int, Unit) {
  claim result.0 * result.1.minutes == @minutes

  unit = Unit.all.first_where(each => @minutes % each.minutes == 0) else Unit.minute
  (@minutes / unit.minutes, unit)
}

// These two leave the limit as it is if there's no stop beyond it.
pub fn Limit.longer(self) -> Limit {
  Limit { minutes: stops.first_where(stop => stop > @minutes) else @minutes }
}

pub fn Limit.shorter(self) -> Limit {
  Limit { minutes: stops.last_where(stop => stop < @minutes) else @minutes }
}
