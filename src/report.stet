// A batch report, which a worker writes as one line of JSON.
import json { Json }
import time
import xxh

pub type Name = Text where not it.is_empty(), "can't be empty"
pub type Count = Int where it >= 0, "can't be negative"

// The counts are for this batch alone, and aren't running totals.
pub data Report {
  build: Name,
  worker: Name,
  batch: Int,
  ended: Moment,
  took: time.Seconds,
  inputs: Count,
  // How often each branch was reached. Coverage tools also list branches with a count of 0.
  hits: Map<Text, Count>,
}
  where took > 0s, "seconds has to be above 0",
    inputs > 0 or hits.all((_, count) => count == 0), "no inputs can't reach a branch"

pub Report is Json { took as "seconds" }

pub fn parse(line: [u8]) -> Report { json.decode<Report>(line) }

const start_of_2000 = Moment.from_seconds(946_684_800)

// Says why this report's dates can't be true, if they can't. The reason leaves out `now`, so that a
// line that's read again is still one problem.
pub fn Report.date_problem(self, now: Moment) -> Text? {
  if @ended - @took < start_of_2000 {
    "too old: a batch of {@took} that ended at {@ended} began before the year 2000"
  } else if @ended - now > 24h {
    "too far ahead: the batch ends at {@ended}, more than 24 hours after it was read"
  } else {
    none
  }
}

// Tells a repeat from a different report for the same batch. The order of the branches doesn't
// matter, and nor do those that weren't reached.
pub fn Report.fingerprint(self) -> u64 {
  var sum = xxh.xxh64("{@ended} {@took.micros()} {@inputs}")
  for name, count in @hits {
    if count > 0 { sum = sum +% xxh.xxh64(name, seed: u64(count)) }
  }

  sum
}
