// Finds the workers that the forecast is for, and gathers the record of each.
import ./forecast { Record }
import ./history { inputs_by, is_latest, is_running, seen_once_by }
import ./standings { Standing }
import ./tally { Batch, Tally, Worker, WorkerId, are_distinct_ids, running_is_as_reported }

// `by_id` and `lone_finds` are indexed by WorkerId.
pub fn records(
  tally: Tally,
  by_id: [Standing],
  lone_finds: [Size],
  as_of: Moment,
  is_live: Bool,
) -> List<Record> {
  proved require standings.are_from(by_id, tally, as_of)
  proved require if is_live {
    any _, worker in tally.workers { worker.is_running(as_of) }
  } else {
    is_an_end_of_work(tally.workers.values(), as_of)
  }

  claim result.is_empty() == every _, worker in tally.workers { worker.inputs == 0 }
  claim if is_live { are_of_those_running(result, tally, as_of) }

  workers = tally.workers.values()
  prove workers.any(worker => has_part(worker, as_of, is_live))
    == any _, worker in tally.workers { worker.inputs > 0 }
  ids = ids_with_a_part(workers, by_id, as_of, is_live)
  twice = seen_twice(tally)
  found = ids.map(id => Record {
    worker: by_id[id].name,
    inputs: workers[id].inputs,
    pace: deciding_batch(workers[id], is_live).pace(),
    time_spent: workers[id].time_spent,
    finds: lone_finds[id],
    once: by_id[id].once,
    twice: twice[id],
  })

  prove if is_live { are_of_those_running(found, tally, as_of) } by {
    prove every record in found { is_its_own(record, tally) }
    names_are_of_those_running(tally, as_of, ids, found.map(record => record.worker))
  }

  found
}

// The batch that says whether a worker has a part in the forecast, and at what pace. Once the run
// has ended, one that signed off with an empty batch may still have worked to the end.
fn deciding_batch(worker: Worker, is_live: Bool) -> Batch {
  if is_live { worker.latest } else { worker.latest_work }
}

fn has_part(worker: Worker, at: Moment, is_live: Bool) -> Bool {
  worker.is_running_by(deciding_batch(worker, is_live), at)
}

// They go by name, so that sums over them don't depend on the order that reports arrived in.
fn ids_with_a_part(
  workers: [Worker],
  by_id: [Standing],
  at: Moment,
  is_live: Bool,
) -> List<WorkerId> {
  claim are_distinct_ids(result, workers.size)
  claim every id, worker in workers { result.has(id) == has_part(worker, at, is_live) }

  var ids = List.filled_by(workers.size, id => WorkerId(id))
  ids.retain(id => has_part(workers[id], at, is_live))
  ids.sort_by(id => by_id[id].name[..])
  ids
}

// Each running worker has one record, which is its own, and a silent worker has none.
pub spec fn are_of_those_running(all: [Record], tally: Tally, at: Moment) -> Bool {
  name_those_running(all.map(record => record.worker), tally, at)
    and every record in all { is_its_own(record, tally) }
}

pub spec fn name_those_running(names: [Text], tally: Tally, at: Moment) -> Bool {
  (every name: Text { names.has(name) == is_running(tally.reports, name, at) })
    and every n, name in names { not names[..n].has(name) }
}

pub spec fn is_its_own(record: Record, tally: Tally) -> Bool {
  reports = tally.reports
  record.inputs == inputs_by(reports, record.worker)
    and record.once
      == tally.branches.keys().count(branch => seen_once_by(reports, record.worker, branch))
    and any last in reports {
      last.worker == record.worker
        and is_latest(reports, last)
        and identical(record.pace, F64(last.inputs) / last.took.float_seconds())
    }
}

// The result is indexed by WorkerId.
fn seen_twice(tally: Tally) -> List<F64> {
  var shares = List.filled(tally.workers.size, 0.0)
  for _, branch in tally.branches {
    if branch.hits != 2 { continue }
    for id in branch.reached_by { shares[id] += 1.0 / F64(branch.reached_by.size) }
  }

  shares
}

// Returns when work was last reported. Times in the future only count if there are no others.
pub fn end_of_run(workers: [Worker], now: Moment) -> Moment {
  claim is_an_end_of_work(workers, result)

  ends =
    workers.filter(worker => worker.latest_work.inputs > 0).map(worker => worker.latest_work.ended)
  ends.filter(end => end <= now).max() else ends.max() else now
}

pub spec fn is_an_end_of_work(workers: [Worker], at: Moment) -> Bool {
  if workers.any(worker => worker.latest_work.inputs > 0) {
    workers.any(worker => worker.latest_work.inputs > 0 and worker.latest_work.ended == at)
  }
}

proof fn names_are_of_those_running(tally: Tally, at: Moment, ids: [WorkerId], names: [Text]) {
  require are_distinct_ids(ids, tally.workers.size), names.size == ids.size
  require every id, worker in tally.workers.values() { ids.has(id) == worker.is_running(at) }
  require every n, id in ids { names[n] == tally.workers.keys()[id] }

  claim name_those_running(names, tally, at)

  running_is_as_reported(tally, at)
  prove every name: Text { names.has(name) == is_running(tally.reports, name, at) } by {
    if tally.workers.keys().find(name) is some(id) {
      prove ids.has(id) == is_running(tally.reports, name, at)
    } else {
      prove not tally.workers.has(name) and not names.has(name)
    }
  }
}
