// Reports for the other tests to use.
import ./report { Count, Report }

pub fn minute(number: Int) -> Moment { Moment.from_seconds(1_800_000_000) + 1m * number }

// Batch n of the build b1 tries 6,000 inputs in the minute that ends at `minute(n)`.
pub fn batch(worker: Str, number: Int, hits: [(Str, Count)]) -> Report {
  Report {
    build: "b1",
    worker,
    batch: number,
    ended: minute(number),
    took: 1m,
    inputs: 6000,
    hits: Map.of(hits, ((name, count)) => ("{name}", count)),
  }
}

// These have few values, so that generated reports often overlap.
pub type BuildName = b1 | b2
pub type WorkerName = ann | bob | cy | di
pub type BranchName = a | b | c | d | e
pub type Few = Int where 0 <= it <= 3

pub data Sketch { build: BuildName, worker: WorkerName, number: Few, hits: List<(BranchName, Few)> }

// Its batches take ten minutes each.
pub fn Sketch.report(self) -> Report {
  Report {
    ..batch(@worker.name, 10 * @number, []),
    build: @build.name,
    took: 10m,
    hits: Map.of(@hits, ((branch, count)) => ("{branch.name}", Count(count))),
  }
}
