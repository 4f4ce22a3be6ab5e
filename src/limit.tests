import ./screens { limit_of }

test "a limit is shown exactly, in the largest unit that can" {
  (text, shown) = each(
    ("1m", "1 minute"),
    ("155m", "155 minutes"),
    ("60m", "1 hour"),
    ("08h", "8 hours"),
    ("36h", "36 hours"),
    ("24h", "1 day"),
    ("525599m", "525,599 minutes"),
    ("525600m", "365 days"),
    ("365d", "365 days"),
  )
  expect limit_of(text).in_words() == shown
}

test "anything but a whole number and m, h or d, from 1m to 365d, is refused" {
  for text in ["0m", "0d", "366d", "8761h", "525601m", "9223372036854775807d", "1.5h", "-1h"] {
    expect Limit.read(text) is none
  }

  for text in ["", "8", "h", "8s", "8H", "+8h", " 8h", "8 h", "8hh", "1h30m", "1_0m", "٨h"] {
    expect Limit.read(text) is none
  }
}

test "every limit can be read back" (minutes: Minutes) {
  limit = Limit { minutes }
  expect limit_of("{limit}") == limit and limit_of("{minutes}m") == limit
}

test "a limit moves to the next stop, if there is one" {
  (from, shorter, longer) = each(
    ("1m", "1m", "10m"),
    ("10m", "10m", "1h"),
    ("1h", "10m", "8h"),
    ("155m", "1h", "8h"),
    ("8h", "1h", "1d"),
    ("1d", "8h", "7d"),
    ("7d", "1d", "30d"),
    ("30d", "7d", "30d"),
    ("365d", "30d", "365d"),
  )
  expect limit_of(from).shorter() == limit_of(shorter)
  expect limit_of(from).longer() == limit_of(longer)
}
