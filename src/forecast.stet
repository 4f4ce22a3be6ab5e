// Forecasts the next new branch from the workers that are running.
//
// Each worker that has a branch which was seen once follows its own curve at its own pace, and the
// finds that are expected of them add up. The others have no part in that. It's all worked out in
// seconds and not in inputs, so that their pace can't even change how a figure is rounded.
import ./curve { Curve, Twice }
import ./tally { Total }

// What one worker has done. Its branches count as seen once or twice by the whole build's hits.
pub data Record {
  worker: Text,
  inputs: Total,
  // Inputs a second.
  pace: F64,
  time_spent: Duration = 0s,
  finds: Size = 0,
  once: Size = 0,
  twice: Twice = 0.0,
}

type Source { curve: Curve, pace: F64 }

pub type Forecast {
  // That of all the running workers, whether they find anything or not.
  pace: F64,
  sources: List<Source>,
  // The longest that any worker has run, of those that have a part in it.
  pub readonly longest_time: Duration,
}
  claim @sources.size > 0

// There's no forecast without a worker.
pub fn Forecast.of(running: [Record]) -> Forecast? {
  claim (result is none) == running.is_empty()
  claim if result is some(forecast) { forecast.is_made_from(running) }

  if running.is_empty() { return none }
  pace = running.sum(record => record.pace)
  finders = running.filter(record => record.once > 0)
  if finders.size > 0 {
    return Forecast {
      pace,
      sources: finders.map(source_of),
      longest_time: longest_time_of(finders),
    }
  }

  // With nothing to measure, one guess covers them all.
  team = Record {
    worker: "the running workers",
    inputs: running.sum(record => record.inputs),
    pace,
  }

  Forecast { pace, sources: [source_of(team)], longest_time: longest_time_of(running) }
}

fn longest_time_of(records: [Record]) -> Duration {
  records.map(record => record.time_spent).max() else panic("a forecast has a worker")
}

// If any has a branch that was seen once, it adds up just those. Otherwise it's a guess, from the
// inputs and the pace of them all.
pub spec fn Forecast.is_made_from(self, running: [Record]) -> Bool {
  finders = running.filter(record => record.once > 0)
  @is_measured() == (finders.size > 0)
    and if finders.size > 0 {
      @adds_up(finders)
    } else {
      any team: Record {
        team.inputs == running.sum(record => record.inputs)
          and identical(team.pace, running.sum(record => record.pace))
          and team.finds == 0
          and @adds_up([team])
      }
    }
}

// Each of these workers follows its own curve at its own pace, and nobody else has a part.
pub spec fn Forecast.adds_up(self, records: [Record]) -> Bool {
  @sources.size == records.size and every at, record in records {
    identical(@sources[at].pace, record.pace)
      and Curve.of(record.inputs, record.finds, record.once, record.twice) is some(curve)
      and identical(@sources[at].curve, curve)
  }
}

// While a worker has a branch that was seen once, those that have none may start, stop or change
// pace, and no wait or chance moves by so much as a rounding.
pub proof fn only_finders_matter(one: [Record], other: [Record], seconds: F64, chance: F64) {
  require one.any(record => record.once > 0), 0.0 < chance < 1.0
  require identical(one.filter(record => record.once > 0), other.filter(record => record.once > 0))

  claim if Forecast.of(one) returns some(first) and Forecast.of(other) returns some(second) {
    identical(first.chance_within(seconds), second.chance_within(seconds))
      and identical(first.wait_for(chance), second.wait_for(chance))
  }
}

fn source_of(record: Record) -> Source {
  Record { inputs, pace, finds, once, twice, .. } = record
  Source {
    curve: Curve.of(inputs, finds, once, twice) else panic("a running worker has tried inputs"),
    pace,
  }
}

// False if it's a guess.
pub fn Forecast.is_measured(self) -> Bool { @sources.all(source => source.curve.is_measured) }

// Slows the workers to one input a second between them, so that each second stands for an input.
pub fn Forecast.in_inputs(self) -> Forecast {
  Forecast {
    ..self,
    pace: 1.0,
    sources: @sources.map(source => Source { ..source, pace: source.pace / @pace }),
  }
}

// The chance that at least one new branch is reached in this many more seconds.
pub fn Forecast.chance_within(self, seconds: F64) -> F64 {
  expected = @sources.sum(source => source.curve.finds_within(source.pace * seconds))
  -(-expected).expm1()
}

// The same, for a stretch of time that only starts after `delay` more seconds.
pub fn Forecast.chance_after(self, delay: F64, seconds: F64) -> F64 {
  expected =
    @sources.sum(source => source.curve.finds_after(source.pace * delay, source.pace * seconds))
  -(-expected).expm1()
}

// How many more seconds it takes to have this chance of a new branch. This undoes `chance_within`.
pub fn Forecast.wait_for(self, chance: F64) -> F64 {
  require 0.0 < chance < 1.0

  waits = @sources.map(source => source.curve.inputs_for(chance) / source.pace)
  if waits is [only] { return only }

  // A sum of curves has no formula to undo it, but they take no longer than the quickest would
  // alone.
  var low = 0.0, high = waits.min() else panic("a forecast has a source")
  for _ in 0..64 {
    middle = (low + high) / 2.0
    if @chance_within(middle) < chance { low = middle } else { high = middle }
  }

  high
}
