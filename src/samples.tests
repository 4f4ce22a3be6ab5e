// Reports for the other tests to use.
import ./report { Count, Report }

pub fn minute(number: Int) -> Moment { Moment.from_seconds(1_800_000_000) + 1m * number }

// Batch n of the build b1 tries 6,000 inputs in the minute that ends at `minute(n)`.
pub fn batch(worker: Str, number: Int, hits: [(Str, Count)]) -> Report {
  Report {
    build: "b1",
    worker,
    batch: number,
    ended: minute(number),
    took: 1m,
    inputs: 6000,
    hits: Map.of(hits, ((name, count)) => ("{name}", count)),
  }
}

// The same, but it takes ten minutes, and reaches each of these branches often.
pub fn long_batch(worker: Str, number: Int, branches: [Str]) -> Report {
  Report { ..batch(worker, number, branches.map(branch => (branch, 9))), took: 10m }
}

// These have few values, so that generated reports often overlap.
pub type BuildName = b1 | b2
pub type WorkerName = ann | bob | cy | di
pub type BranchName = a | b | c | d | e
pub type Few = Int where 0 <= it <= 3

pub data Sketch { build: BuildName, worker: WorkerName, number: Few, hits: List<(BranchName, Few)> }

// Its batches take ten minutes each.
pub fn Sketch.report(self) -> Report {
  Report {
    ..batch(@worker.name, 10 * @number, []),
    build: @build.name,
    took: 10m,
    hits: Map.of(@hits, ((branch, count)) => ("{branch.name}", Count(count))),
  }
}

pub table Effort | inputs: Count {
  idle           | 0
  slow           | 7
  usual          | 6000
  fast           | 6_000_000
}

pub type RareBranch = Int where 0 <= it <= 5
pub type RareHits = Int where 1 <= it <= 2

// A batch at any pace. It reaches at most one rare branch, so each that's seen once is one find.
pub data Stint { worker: WorkerName, number: Few, effort: Effort, rare: (RareBranch, RareHits)? }

pub type Stints = List<Stint> where 1 <= it.size <= 12

// Each batch takes ten minutes, and they end 20 minutes apart. So at minute 60, a worker is silent
// unless it has sent batch 2 or 3. Only the first stint with each worker and number is kept.
pub fn reports_of(stints: [Stint]) -> List<Report> {
  var seen = Set<(WorkerName, Few)>()
  stints.filter(stint => seen.add((stint.worker, stint.number))).map(stint => {
    inputs = stint.effort.inputs
    var report = Report { ..batch(stint.worker.name, 20 * stint.number, []), took: 10m, inputs }
    if inputs > 0 {
      report.hits["main"] = inputs
      if stint.rare is some((branch, count)) { report.hits["rare {branch}"] = count }
    }

    report
  })
}

// When the long runs below end, unless they're moved.
pub fn evening() -> Moment { minute(10_000) }

// Batches of a minute and 60,000 inputs, back to back until evening. Every input reaches `common`.
pub fn long_run(worker: Str, batches: Int = 600) -> List<Report> {
  List.filled_by(batches, index => Report {
    ..batch(worker, index + 1, [("common", 60_000)]),
    ended: evening() - 1m * (batches - 1 - index),
    inputs: 60_000,
  })
}

// A batch at that pace, which ends so long after the evening by its worker's clock.
pub fn work(worker: Str, number: Int, ends: Duration, took: Duration = 1m) -> Report {
  Report {
    ..batch(worker, number, [("common", took.ms())]),
    ended: evening() + ends,
    took,
    inputs: took.ms(),
  }
}

// It also reaches each of these branches 9 times in every batch.
pub fn steady_run(worker: Str, branches: [Str]) -> List<Report> {
  var reports = long_run(worker)
  for edit each in reports {
    for branch in branches { each.hits[branch] = 9 }
  }

  reports
}

// It also reaches a1 once in batch 100, and a2 once in batch 200.
pub fn finding_two(worker: Str) -> List<Report> {
  var reports = long_run(worker)
  reports[99].hits["a1"] = 1
  reports[199].hits["a2"] = 1
  reports
}

// It also reaches `deep` all the time, and each rare branch once in the batch with that number.
pub fn deep_run(worker: Str, rare: [(Str, Int)]) -> List<Report> {
  var reports = steady_run(worker, ["deep"])
  for (branch, number) in rare { reports[number - 1].hits[branch] = 1 }
  reports
}

pub fn ann() -> List<Report> {
  deep_run("ann", [("a1", 100), ("a2", 200), ("a3", 300), ("a3", 400)])
}

pub fn bob() -> List<Report> { long_run("bob") }

pub fn cy() -> List<Report> { deep_run("cy", [("c1", 100), ("c2", 300), ("c2", 400)]) }

pub fn trio() -> List<Report> { ann() + bob() + cy() }

// Ann finds two, Bob only repeats, Cy has fallen silent, and Di has a branch of her own.
pub fn four_workers(cy_ended: Duration = 1h) -> List<Report> {
  cy = moved_back(steady_run("cy", ["c1", "c2", "c3"]), cy_ended)
  finding_two("ann") + long_run("bob") + cy + steady_run("di", ["d1"])
}

pub fn moved_back(reports: [Report], by: Duration) -> List<Report> {
  reports.map(each => Report { ..each, ended: each.ended - by })
}

// The branches that these reports have hits on.
pub fn reached_in(reports: [Report]) -> Set<Text> {
  Set.of(reports.flat_map(each => each.hits.filter((_, count) => count > 0).keys()))
}

pub fn reached_by(reports: [Report], workers: [Text]) -> Set<Text> {
  reached_in(reports.filter(each => workers.has(each.worker)))
}
