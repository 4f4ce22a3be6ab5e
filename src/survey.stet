// What one build's tally says at one moment. The screen is drawn from this, so that a key doesn't
// have to wait for a pass over every branch.
import ./advice { Reached }
import ./doubts { Doubts }
import ./finds
import ./forecast { Forecast, Record }
import ./history { has_reached, is_running, times_seen }
import ./ranking { Ranking }
import ./running
import ./standings { Standing }
import ./tally { Tally, Total, WorkerId, are_distinct_ids, running_is_as_reported }

pub data Survey {
  build: Text,
  taken: Moment,
  // False if no worker is running. The pace, the forecast and the advice are then as of the end of
  // the run.
  is_live: Bool,
  started: Moment,
  as_of: Moment,
  // Inputs a second, from all the running workers.
  pace: F64,
  inputs: Total,
  once: Size,
  twice: Size,
  // About how many inputs reached the branches that were seen once.
  finds: Size,
  // Every branch that has been reached, newest first.
  discoveries: List<Discovery>,
  // Where each worker's branches are in that list.
  reached: Reached,
  // One for each worker that the forecast is for, while the counts above are the whole build's.
  records: List<Record>,
  // In the overview's order.
  workers: List<Ranking>,
}

pub data Discovery { branch: Text, at: Moment, hits: Total, workers: Size, only_worker: Text? }

pub fn Survey.of(build: Text, tally: Tally, doubts: Doubts, now: Moment) -> Survey {
  claim result.build == build and result.taken == now
  claim result.is_true_to(tally) and result.is_well_advised()
  claim every worker in result.workers {
    (worker.advice is :retired) == doubts.is_retired(build, worker.standing.name)
      and worker.standing.may_be_stopped == doubts.may_be_stopped(build, worker.standing.name)
  }

  proof running_is_as_reported(tally, now)
  workers = tally.workers.values()
  is_live = workers.any(worker => worker.is_running(now))
  as_of = if is_live { now } else { running.end_of_run(workers, now) }

  once = tally.branches.count((_, branch) => branch.hits == 1)
  twice = tally.branches.count((_, branch) => branch.hits == 2)
  lone_finds = finds.estimate(tally)
  by_id = standings.of_each_worker(build, tally, doubts, as_of)
  records = running.records(tally, by_id, lone_finds, as_of, is_live)
  order = newest_first(tally)
  discoveries = list_discoveries(tally, order)
  reached = reached_by_each(tally, by_id, order)
  prove says_who_reached(reached, discoveries, tally)
  ranked = ranking.rank_workers(by_id, reached, discoveries.size)
  proof advice_is_safe(ranked, reached, discoveries, tally, as_of)
  Survey {
    build,
    taken: now,
    is_live,
    started: tally.started(),
    as_of,
    pace: workers.filter(worker => worker.is_running(as_of)).sum(worker => worker.pace()),
    inputs: workers.sum(worker => worker.inputs),
    once,
    twice,
    finds: lone_finds.sum(),
    discoveries,
    reached,
    records,
    workers: ranked,
  }
}

// There's none until an input has been tried.
pub fn Survey.forecast(self) -> Forecast? {
  claim (result is none) == @records.is_empty()
  claim if result is some(forecast) { forecast.is_made_from(@records) }

  Forecast.of(@records)
}

// The others may have been told to stop because this worker stood in for them, so they're all
// advised again. That needs no tally, which may have moved on during a backlog.
//
// So may `doubts`, if the backlog shows that a worker carries on. But the advice goes by the
// figures that are shown, so every doubt and every other mark stays until the next survey. New
// doubts are added, since the advice that's being replaced may have been followed.
pub fn Survey.set_retired(edit self, name: Str, is_retired: Bool, doubts: Doubts) {
  proved require @is_well_advised()
  claim @is_well_advised() and @has_figures_of(old self)
  claim every worker in @workers {
    any before in old @workers {
      worker.standing.name == before.standing.name
        and (worker.advice is :retired)
          == if worker.standing.name == name { is_retired } else { before.advice is :retired }
        and worker.standing.may_be_stopped
          == (before.standing.may_be_stopped or doubts.may_be_stopped(@build, before.standing.name))
    }
  }

  revised = @workers.map(worker => Standing {
    ..worker.standing,
    may_be_stopped: worker.standing.may_be_stopped
      or doubts.may_be_stopped(@build, worker.standing.name),
    is_retired: if worker.standing.name == name { is_retired } else { worker.standing.is_retired },
  })

  @workers = ranking.rank_workers(revised, @reached, @discoveries.size)
}

pub spec fn Survey.is_true_to(self, tally: Tally) -> Bool {
  // The counts are those of the reports.
  @has_totals_of(tally)
    and lists_each_branch(@discoveries, tally)
    and says_who_reached(@reached, @discoveries, tally)
    and ranking.lists_each_worker(@workers, tally, @as_of)
    // While anybody is running, it's all as of the moment that the survey was taken.
    and @is_live == (any name, _ in tally.workers { is_running(tally.reports, name, @taken) })
    and (not @is_live or @as_of == @taken)
    and ranking.is_safe_to_follow(@workers, tally.reports, @as_of)
    // Once an input has been tried there are records to forecast from, and no silent worker has
    // one.
    and @records.is_empty() == (@inputs == 0)
    and (not @is_live or running.are_of_those_running(@records, tally, @as_of))
}

pub spec fn Survey.is_well_advised(self) -> Bool {
  ranking.are_well_advised(@workers, @reached, @discoveries.size)
}

// The advice goes by the lists of who reached each branch, which agree with the reports.
proof fn advice_is_safe(
  workers: [Ranking],
  reached: Reached,
  discoveries: [Discovery],
  tally: Tally,
  at: Moment,
) {
  require ranking.are_well_advised(workers, reached, discoveries.size)
  require ranking.lists_each_worker(workers, tally, at)
  require lists_each_branch(discoveries, tally), says_who_reached(reached, discoveries, tally)

  claim ranking.is_safe_to_follow(workers, tally.reports, at)

  spec reports = tally.reports
  prove every worker in workers { tally.workers.keys().has(worker.standing.name) }

  prove every worker in workers {
    if worker.is_stand_in() { worker.is_running_stand_in(reports, at) }
  }

  prove every worker in workers {
    every branch: Text {
      if worker.advice is :repeating and has_reached(reports, worker.standing.name, branch) {
        any other in workers { other.stands_in_for(reports, at, branch) }
      }
    }
  } by {
    prove tally.branches.has(branch)
    spec names = discoveries.map(discovery => discovery.branch)
    prove names.has(branch)
    if names.find(branch) is some(row) { prove advice.has_row(reached, worker.standing.name, row) }
  }
}

// Whoever is retired, a survey that was true of the reports still is.
pub proof fn stays_true(before: Survey, after: Survey, tally: Tally) {
  require after.has_figures_of(before), after.is_well_advised()

  claim if before.is_true_to(tally) { after.is_true_to(tally) }

  if before.is_true_to(tally) {
    advice_is_safe(after.workers, after.reached, after.discoveries, tally, after.as_of)
  }
}

// It differs only in the advice and its order, and in who's retired or may have been stopped.
pub spec fn Survey.has_figures_of(self, other: Survey) -> Bool {
  identical(self, Survey { ..other, workers: @workers })
    and ranking.have_same_figures(@workers, other.workers)
}

// A Tally claims that its branches are just those that its reports reached.
pub spec fn Survey.has_totals_of(self, tally: Tally) -> Bool {
  branches = tally.branches.keys()
  @inputs == tally.reports.sum(report => report.inputs)
    and @discoveries.size == branches.size
    and @once == branches.count(branch => times_seen(tally.reports, branch) == 1)
    and @twice == branches.count(branch => times_seen(tally.reports, branch) == 2)
}

// Each branch is listed once, with the hits of all the workers.
pub spec fn lists_each_branch(discoveries: [Discovery], tally: Tally) -> Bool {
  is_permutation(discoveries.map(discovery => discovery.branch), tally.branches.keys())
    and every discovery in discoveries {
      discovery.hits == times_seen(tally.reports, discovery.branch)
    }
}

// Each worker has the rows of just those branches that are in its reports.
pub spec fn says_who_reached(reached: Reached, discoveries: [Discovery], tally: Tally) -> Bool {
  every name in tally.workers.keys() {
    reached.get(name) is some(rows) and every row, discovery in discoveries {
      rows.has(row) == has_reached(tally.reports, name, discovery.branch)
    }
  }
}

// Returns the positions of the tally's branches.
fn newest_first(tally: Tally) -> List<Size> {
  claim is_permutation(result, range_list(0, tally.branches.size))

  var order = List.filled_by(tally.branches.size, at => Size(at))
  order.sort_by(
    at => (
      Moment.epoch() - tally.branches.value_at(at).first_batch.ended,
      tally.branches.key_at(at)[..],
    )
  )
  order
}

fn list_discoveries(tally: Tally, order: [Size]) -> List<Discovery> {
  proved require is_permutation(order, range_list(0, tally.branches.size))
  claim lists_each_branch(result, tally)
  claim follows(result, order, tally)

  spec names = tally.branches.keys()
  found = order.map(at => {
    branch = tally.branches.value_at(at)
    Discovery {
      branch: tally.branches.key_at(at),
      at: branch.first_batch.ended,
      hits: branch.hits,
      workers: branch.reached_by.size,
      only_worker: if branch.reached_by is [id] { tally.workers.key_at(id) } else { none },
    }
  })

  proof permutation_map(order, range_list(0, names.size), at => names.get(at) else "")
  prove range_list(0, names.size).map(at => names.get(at) else "") == names
  prove found.map(discovery => discovery.branch) == order.map(at => names.get(at) else "")
  found
}

spec fn follows(discoveries: [Discovery], order: [Size], tally: Tally) -> Bool {
  discoveries.size == order.size and every row, at in order {
    at < tally.branches.size and discoveries[row].branch == tally.branches.keys()[at]
  }
}

// Gives each worker's branches by their rows in `order`.
fn reached_by_each(tally: Tally, by_id: [Standing], order: [Size]) -> Reached {
  proved require every at in order { at < tally.branches.size }
  claim every id, name in tally.workers.keys() {
    result.get(name) is some(rows) and are_rows_of(rows, id, tally, order, order.size)
  }

  var lists = List.filled(tally.workers.size, List<Size>())
  for id, standing in by_id {
    invariant lists.size == tally.workers.size and every rows in lists { rows.is_empty() }

    lists[id].reserve(standing.reached)
  }

  for row, at in order {
    invariant lists.size == tally.workers.size
    invariant every id, rows in lists { are_rows_of(rows, id, tally, order, row) }

    ids = tally.branches.value_at(at).reached_by
    spec before = lists
    for done, id in ids {
      invariant lists.size == before.size
      invariant every other, rows in lists {
        rows == if ids[..done].has(other) { before[other] + [row] } else { before[other] }
      }

      lists[id].push(row)
    }
  }

  spec all = lists
  var by_name = Map<Text, List<Size>>()
  for id, rows in take lists {
    invariant every done, name in tally.workers.keys() {
      done >= id or by_name.get(name) == all[done]
    }

    by_name[tally.workers.key_at(id)] = rows
  }

  by_name
}

// Of the rows before `end`, it has those whose branch this worker has reached.
spec fn are_rows_of(rows: [Size], id: WorkerId, tally: Tally, order: [Size], end: Int) -> Bool {
  are_distinct_ids(rows, end) and every row, at in order {
    at < tally.branches.size
      and rows.has(row) == (row < end and tally.branches.values()[at].reached_by.has(id))
  }
}
