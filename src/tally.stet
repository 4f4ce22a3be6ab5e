// What the workers have reached in one build.
import ./history { has_reached, hits_in, inputs_by, times_seen }
import ./report { Count, Report }

// A report's counts are Ints, so more reports than memory can hold would still add up in an i128.
pub type Total = i128 where it >= 0

// A worker's position in its Tally's `workers`.
pub type WorkerId = Size

pub data Branch { hits: Total = 0, first_batch: Batch, reached_by: List<WorkerId> = [] }

pub data Worker {
  inputs: Total = 0,
  time_spent: Duration = 0s,
  longest_batch: Duration = 0s,
  started: Moment,
  latest: Batch,
  // The latest batch that tried some inputs, if any did.
  latest_work: Batch,
}

pub data Batch { ended: Moment, number: Int, inputs: Count, took: Duration }

fn Batch.of(report: Report) -> Batch {
  Batch { ended: report.ended, number: report.batch, inputs: report.inputs, took: report.took }
}

// Inputs a second.
pub fn Batch.pace(self) -> F64 { F64(@inputs) / @took.float_seconds() }

// A report conflicts if its batch has already been counted, and it says something else about it.
pub type Receipt = counted | repeated | conflicting

pub type Tally {
  pub readonly branches: Map<Text, Branch> = Map(),
  pub readonly workers: Map<Text, Worker> = Map(),
  // The fingerprint of each report that was counted, by its worker and batch.
  pub readonly batches: Map<(Text, Int), u64> = Map(),
  // The reports that were counted. Only claims read them, so they take no memory.
  pub readonly reports: ProofOnly<List<Report>> = proof_only([]),
}
  // There's one entry for each branch that was reached, with the hits of all the reports.
  claim every name: Text { @branches.has(name) == (times_seen(@reports, name) > 0) }
  claim every name, branch in @branches { branch.hits == times_seen(@reports, name) }
  // It lists the workers that reached it, once each, and no others.
  claim every report in @reports { @workers.has(report.worker) }
  claim every name, branch in @branches {
    every id, worker in @workers.keys() {
      branch.reached_by.has(id) == has_reached(@reports, worker, name)
    }
  }
  claim every _, branch in @branches { are_distinct_ids(branch.reached_by, @workers.size) }
  // No batch is counted twice, and each worker's record comes from its own reports.
  claim every report in @reports {
    report.fingerprint() returns _
      and @batches.get((report.worker, report.batch)) == report.fingerprint()
  }
  claim every batch, _ in @batches {
    any report in @reports { (report.worker, report.batch) == batch }
  }
  claim every at, report in @reports {
    every earlier in @reports[..at] {
      earlier.worker != report.worker or earlier.batch != report.batch
    }
  }
  claim every name, worker in @workers { worker.sums_up(@reports, name) }
  claim @workers.values().sum(worker => worker.inputs) == @reports.sum(report => report.inputs)

pub spec fn Worker.sums_up(self, reports: [Report], name: Text) -> Bool {
  @inputs == inputs_by(reports, name)
    and @latest.inputs <= @inputs
    and (@latest_work.inputs > 0) == (@inputs > 0)
    and (any report in reports { report.worker == name and @latest.is_from(report) })
    and (any report in reports { report.worker == name and report.took == @longest_batch })
    and every report in reports {
      if report.worker == name {
        (report.ended, report.batch) <= (@latest.ended, @latest.number)
          and report.took <= @longest_batch
      }
    }
}

pub spec fn Batch.is_from(self, report: Report) -> Bool {
  @ended == report.ended
    and @number == report.batch
    and @inputs == report.inputs
    and @took == report.took
}

pub spec fn are_distinct_ids(ids: [WorkerId], workers: Int) -> Bool {
  every at, id in ids { id < workers and not ids[..at].has(id) }
}

pub fn Tally.new() -> Tally { Tally {} }

pub fn Tally.started(self) -> Moment {
  @workers.map((_, worker) => worker.started).min() else panic("a build begins with a report")
}

pub fn Worker.is_running(self, at: Moment) -> Bool { @is_running_by(@latest, at) }

// Whether this batch of its own shows that it's at work. One that's dated far ahead is no better a
// sign of life than one from long ago.
pub fn Worker.is_running_by(self, batch: Batch, at: Moment) -> Bool {
  batch.inputs > 0 and (at - batch.ended).abs() <= @longest_batch * 3 + 1m
}

// Workers slow down as their inputs grow, so this goes by the latest batch.
pub fn Worker.pace(self) -> F64 { @latest.pace() }

// Going by a worker's record is the same as going through its reports.
pub proof fn running_is_as_reported(tally: Tally, at: Moment) {
  claim every name, worker in tally.workers {
    worker.is_running(at) == history.is_running(tally.reports, name, at)
  }
}

pub fn Tally.has_counted(self, report: Report) -> Bool {
  @batches.has((report.worker, report.batch))
}

// This report has been counted, or one for the same batch that has the same fingerprint.
pub spec fn Tally.has_report(self, report: Report) -> Bool {
  any counted in @reports {
    (counted.worker, counted.batch) == (report.worker, report.batch)
      and counted.fingerprint() == report.fingerprint()
  }
}

pub fn Tally.add(edit self, report: Report) -> Receipt {
  // A batch is counted the first time that it arrives, and after that it changes nothing.
  claim (result is :counted) == not (old self).has_counted(report)
  claim result is :counted or identical(self, old self)
  claim @has_counted(report)
  claim every batch, _ in old @batches { @batches.has(batch) }
  claim (result is :conflicting) == not @has_report(report)

  // Whoever reports it, a branch has one entry, from its first hit on, and its hits add up there.
  claim if result is :counted { gained(old @branches, @branches, report) }
  claim identical(@reports, if result is :counted { old @reports + [report] } else { old @reports })

  batch = (report.worker, report.batch)
  fingerprint = report.fingerprint()
  if @batches.get(batch) is some(counted) {
    return if counted == fingerprint { :repeated } else { :conflicting }
  }

  @batches[batch] = fingerprint
  worker = add_work(edit @workers, report)
  add_branches(edit @branches, report, worker)
  @reports = proof_only(@reports + [report])
  prove every name, branch in @branches {
    every id, each in @workers.keys() {
      branch.reached_by.has(id) == has_reached(@reports, each, name)
    }
  } by {
    prove reached_by(old @branches, name).has(id) == has_reached(old @reports, each, name)
    prove (id == worker) == (each == report.worker)
    prove has_reached(@reports, each, name)
      == (has_reached(old @reports, each, name) or (id == worker and hits_in(report, name) > 0))
  }

  :counted
}

pub spec fn gained(before: Map<Text, Branch>, after: Map<Text, Branch>, report: Report) -> Bool {
  every name: Text { gained_on(before, after, name, report.hits.get(name) else 0) }
}

pub spec fn gained_on(
  before: Map<Text, Branch>,
  after: Map<Text, Branch>,
  name: Text,
  count: Int,
) -> Bool {
  after.has(name) == (before.has(name) or count > 0)
    and (after.get(name)?.hits else 0) == (before.get(name)?.hits else 0) + count
}

// Reports may arrive in any order, so these two keep the earliest and latest times that they see.
fn add_work(edit workers: Map<Text, Worker>, report: Report) -> WorkerId {
  claim result < workers.size and workers.keys()[result] == report.worker
  claim workers.keys()
    == (old workers).keys() + if (old workers).has(report.worker) { [] } else { [report.worker] }

  started = report.ended - report.took
  batch = Batch.of(report)
  id = workers.position_or_insert(report.worker, Worker {
    started,
    latest: batch,
    latest_work: batch,
  })

  edit worker = workers.value_at(id)
  worker.inputs += report.inputs
  worker.time_spent += report.took
  worker.longest_batch = max(worker.longest_batch, report.took)
  worker.started = min(worker.started, started)
  if (batch.ended, batch.number) > (worker.latest.ended, worker.latest.number) {
    worker.latest = batch
  }

  work = worker.latest_work
  if (batch.inputs > 0, batch.ended, batch.number) > (work.inputs > 0, work.ended, work.number) {
    worker.latest_work = batch
  }

  id
}

fn add_branches(edit branches: Map<Text, Branch>, report: Report, worker: WorkerId) {
  claim gained(old branches, branches, report)
  claim every name: Text {
    joined(old branches, branches, name, worker, hits_in(report, name) > 0)
  }

  batch = Batch.of(report)
  for name, count in report.hits {
    invariant every other: Text {
      gained_on(
        old branches,
        branches,
        other,
        if _rest.has(other) { 0 } else { report.hits.get(other) else 0 },
      )
    }

    invariant every other: Text {
      joined(
        old branches,
        branches,
        other,
        worker,
        not _rest.has(other) and hits_in(report, other) > 0,
      )
    }

    if count == 0 { continue }
    edit branch = branches.get_or_insert(name, Branch { first_batch: batch })
    branch.hits += count
    if batch.ended < branch.first_batch.ended { branch.first_batch = batch }
    branch.reached_by.push_unique(worker)
  }
}

// If the branch was hit, the worker is now among those that reached it. No other comes or goes.
spec fn joined(
  before: Map<Text, Branch>,
  after: Map<Text, Branch>,
  name: Text,
  worker: WorkerId,
  is_hit: Bool,
) -> Bool {
  earlier = reached_by(before, name)
  reached_by(after, name)
    == if is_hit and not earlier.has(worker) { earlier + [worker] } else { earlier }
}

spec fn reached_by(branches: Map<Text, Branch>, name: Text) -> [WorkerId] {
  if branches.get(name) is some(branch) { branch.reached_by } else { [] }
}
