// What one build's tally says at one moment. The screen is drawn from this, so that a key doesn't
// have to wait for a pass over every branch.
import ./doubts { Doubts }
import ./finds
import ./forecast { Forecast, Record }
import ./history { is_running, times_seen }
import ./ranking { Ranking }
import ./reach { Reached, says_who_reached }
import ./running
import ./standings { Standing }
import ./tally { Tally, Total, running_is_as_reported }
import ./timeline { Discovery, lists_each_branch }

pub data Survey {
  build: Text,
  taken: Moment,
  // False if no worker is running. The pace, the forecast and the advice are then as of the end of
  // the run.
  is_live: Bool,
  started: Moment,
  as_of: Moment,
  // Inputs a second, from all the running workers.
  pace: F64,
  inputs: Total,
  once: Size,
  twice: Size,
  // About how many inputs reached the branches that were seen once.
  finds: Size,
  // Every branch that has been reached, newest first.
  discoveries: List<Discovery>,
  // Where each worker's branches are in that list.
  reached: Reached,
  // One for each worker that the forecast is for, while the counts above are the whole build's.
  records: List<Record>,
  // In the overview's order.
  workers: List<Ranking>,
}

pub fn Survey.of(build: Text, tally: Tally, doubts: Doubts, now: Moment) -> Survey {
  claim result.build == build and result.taken == now
  claim result.is_true_to(tally) and result.is_well_advised()
  claim every worker in result.workers {
    (worker.advice is :retired) == doubts.is_retired(build, worker.standing.name)
      and worker.standing.may_be_stopped == doubts.may_be_stopped(build, worker.standing.name)
  }

  proof running_is_as_reported(tally, now)
  workers = tally.workers.values()
  is_live = workers.any(worker => worker.is_running(now))
  as_of = if is_live { now } else { running.end_of_run(workers, now) }

  once = tally.branches.count((_, branch) => branch.hits == 1)
  twice = tally.branches.count((_, branch) => branch.hits == 2)
  lone_finds = finds.estimate(tally)
  by_id = standings.of_each_worker(build, tally, doubts, as_of)
  records = running.records(tally, by_id, lone_finds, as_of, is_live)
  order = timeline.newest_first(tally)
  discoveries = timeline.list_discoveries(tally, order)
  reached = reach.by_each_worker(tally, by_id, order)
  prove says_who_reached(reached, discoveries, tally)
  ranked = ranking.rank_workers(by_id, reached, discoveries.size)
  proof ranking.advice_is_safe(ranked, reached, discoveries, tally, as_of)
  Survey {
    build,
    taken: now,
    is_live,
    started: tally.started(),
    as_of,
    pace: workers.filter(worker => worker.is_running(as_of)).sum(worker => worker.pace()),
    inputs: workers.sum(worker => worker.inputs),
    once,
    twice,
    finds: lone_finds.sum(),
    discoveries,
    reached,
    records,
    workers: ranked,
  }
}

// There's none until an input has been tried.
pub fn Survey.forecast(self) -> Forecast? {
  claim (result is none) == @records.is_empty()
  claim if result is some(forecast) { forecast.is_made_from(@records) }

  Forecast.of(@records)
}

// The others may have been told to stop because this worker stood in for them, so they're all
// advised again, by the figures that are shown.
//
// During a backlog, `doubts` may be ahead of those figures, and have settled a doubt or taken a
// mark off. So the old flags stay until the next survey. New doubts are added to them, since the
// advice that's being replaced may have been followed.
pub fn Survey.set_retired(edit self, name: Str, is_retired: Bool, doubts: Doubts) {
  proved require @is_well_advised()
  claim @is_well_advised() and @has_figures_of(old self)
  claim every worker in @workers {
    any before in old @workers {
      worker.standing.name == before.standing.name
        and (worker.advice is :retired)
          == if worker.standing.name == name { is_retired } else { before.advice is :retired }
        and worker.standing.may_be_stopped
          == (before.standing.may_be_stopped or doubts.may_be_stopped(@build, before.standing.name))
    }
  }

  revised = @workers.map(worker => Standing {
    ..worker.standing,
    may_be_stopped: worker.standing.may_be_stopped
      or doubts.may_be_stopped(@build, worker.standing.name),
    is_retired: if worker.standing.name == name { is_retired } else { worker.standing.is_retired },
  })

  @workers = ranking.rank_workers(revised, @reached, @discoveries.size)
}

pub spec fn Survey.is_true_to(self, tally: Tally) -> Bool {
  // The counts are those of the reports.
  @has_totals_of(tally)
    and lists_each_branch(@discoveries, tally)
    and says_who_reached(@reached, @discoveries, tally)
    and ranking.lists_each_worker(@workers, tally, @as_of)
    // While anybody is running, it's all as of the moment that the survey was taken.
    and @is_live == (any name, _ in tally.workers { is_running(tally.reports, name, @taken) })
    and (not @is_live or @as_of == @taken)
    and ranking.is_safe_to_follow(@workers, tally.reports, @as_of)
    // Once an input has been tried there are records to forecast from, and no silent worker has
    // one.
    and @records.is_empty() == (@inputs == 0)
    and (not @is_live or running.are_of_those_running(@records, tally, @as_of))
}

pub spec fn Survey.is_well_advised(self) -> Bool {
  ranking.are_well_advised(@workers, @reached, @discoveries.size)
}

// Whoever is retired, a survey that was true of the reports still is.
pub proof fn stays_true(before: Survey, after: Survey, tally: Tally) {
  require after.has_figures_of(before), after.is_well_advised()

  claim if before.is_true_to(tally) { after.is_true_to(tally) }

  if before.is_true_to(tally) {
    ranking.advice_is_safe(after.workers, after.reached, after.discoveries, tally, after.as_of)
  }
}

// It differs only in the advice and its order, and in who's retired or may have been stopped.
pub spec fn Survey.has_figures_of(self, other: Survey) -> Bool {
  identical(self, Survey { ..other, workers: @workers })
    and ranking.have_same_figures(@workers, other.workers)
}

// A Tally claims that its branches are just those that its reports reached.
pub spec fn Survey.has_totals_of(self, tally: Tally) -> Bool {
  branches = tally.branches.keys()
  @inputs == tally.reports.sum(report => report.inputs)
    and @discoveries.size == branches.size
    and @once == branches.count(branch => times_seen(tally.reports, branch) == 1)
    and @twice == branches.count(branch => times_seen(tally.reports, branch) == 2)
}
