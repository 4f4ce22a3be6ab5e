// The list of workers, each with its counts and its advice, and the proof that the advice is safe.
import ./advice { Advice }
import ./history { has_reached, is_running }
import ./reach { Reached, has_row, has_rows, says_who_reached }
import ./report { Report }
import ./standings { Standing }
import ./tally { Tally }
import ./timeline { Discovery, lists_each_branch }

pub data Ranking { standing: Standing, advice: Advice }

// Those with the most branches of their own come first, but the retired come after all the rest.
pub fn rank_workers(standings: [Standing], reached: Reached, branches: Size) -> List<Ranking> {
  proved require every standing in standings { has_rows(reached, standing.name, branches) }
  claim is_permutation(
    result.map(worker => worker.standing.name),
    standings.map(standing => standing.name),
  )
  claim every worker in result {
    any standing in standings { identical(worker.standing, standing) }
  }

  claim are_well_advised(result, reached, branches)

  verdicts = advice.advise(standings, reached, branches)
  var rankings =
    List.filled_by(standings.size, id => Ranking { standing: standings[id], advice: verdicts[id] })
  prove are_well_advised(rankings, reached, branches)
  rankings.sort_by(
    ranking => (ranking.standing.is_retired, -ranking.standing.alone, ranking.standing.name[..])
  )
  rankings
}

// The advice is safe to follow, going by these lists of the workers' branches.
pub spec fn are_well_advised(workers: [Ranking], reached: Reached, branches: Int) -> Bool {
  every worker in workers {
    has_rows(reached, worker.standing.name, branches)
      and advice.agrees_with(worker.advice, worker.standing)
      and (worker.advice is not :repeating or can_be_spared(worker, workers, reached))
  }
}

pub spec fn can_be_spared(worker: Ranking, workers: [Ranking], reached: Reached) -> Bool {
  (any other in workers { other.is_stand_in() }) and every row: Size {
    if has_row(reached, worker.standing.name, row) {
      any other in workers {
        other.is_stand_in() and has_row(reached, other.standing.name, row)
      }
    }
  }
}

// This goes by its advice.
pub spec fn Ranking.is_stand_in(self) -> Bool {
  @advice is not :repeating | :silent | :retired and not @standing.may_be_stopped
}

pub spec fn lists_each_worker(workers: [Ranking], tally: Tally, as_of: Moment) -> Bool {
  is_permutation(workers.map(worker => worker.standing.name), tally.workers.keys())
    and every worker in workers { worker.standing.is_from(tally, as_of) }
}

pub spec fn have_same_figures(workers: [Ranking], others: [Ranking]) -> Bool {
  is_permutation(
    workers.map(worker => worker.standing.name),
    others.map(other => other.standing.name),
  )
    and every worker in workers {
      any other in others {
        identical(worker.standing, Standing {
          ..other.standing,
          is_retired: worker.standing.is_retired,
          may_be_stopped: worker.standing.may_be_stopped,
        })
      }
    }
}

// Whatever a worker that's told to stop has reported, so has a running worker that isn't told to,
// and that can't have been stopped on earlier advice or retired.
pub spec fn is_safe_to_follow(workers: [Ranking], reports: [Report], at: Moment) -> Bool {
  every worker in workers {
    if worker.advice is :repeating {
      (any other in workers { other.is_running_stand_in(reports, at) }) and every branch: Text {
        if has_reached(reports, worker.standing.name, branch) {
          any other in workers { other.stands_in_for(reports, at, branch) }
        }
      }
    }
  }
}

// The same as `is_stand_in`, but whether it's running goes by the reports themselves.
pub spec fn Ranking.is_running_stand_in(self, reports: [Report], at: Moment) -> Bool {
  @advice is not :repeating
    and not @standing.may_be_stopped
    and not @standing.is_retired
    and is_running(reports, @standing.name, at)
}

pub spec fn Ranking.stands_in_for(self, reports: [Report], at: Moment, branch: Text) -> Bool {
  @is_running_stand_in(reports, at) and has_reached(reports, @standing.name, branch)
}

// The advice goes by the lists of who reached each branch, which agree with the reports.
pub proof fn advice_is_safe(
  workers: [Ranking],
  reached: Reached,
  discoveries: [Discovery],
  tally: Tally,
  at: Moment,
) {
  require are_well_advised(workers, reached, discoveries.size)
  require lists_each_worker(workers, tally, at)
  require lists_each_branch(discoveries, tally), says_who_reached(reached, discoveries, tally)

  claim is_safe_to_follow(workers, tally.reports, at)

  spec reports = tally.reports
  prove every worker in workers { tally.workers.keys().has(worker.standing.name) }

  prove every worker in workers {
    if worker.is_stand_in() { worker.is_running_stand_in(reports, at) }
  }

  prove every worker in workers {
    every branch: Text {
      if worker.advice is :repeating and has_reached(reports, worker.standing.name, branch) {
        any other in workers { other.stands_in_for(reports, at, branch) }
      }
    }
  } by {
    prove tally.branches.has(branch)
    spec names = discoveries.map(discovery => discovery.branch)
    prove names.has(branch)
    if names.find(branch) is some(row) { prove has_row(reached, worker.standing.name, row) }
  }
}
