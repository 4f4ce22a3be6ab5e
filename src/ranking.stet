// The list of workers, each with its counts and its advice.
import ./advice { Advice }
import ./history { has_reached, is_running }
import ./report { Report }
import ./standings { Standing }
import ./tally { Tally }

pub data Ranking { standing: Standing, advice: Advice, pace: F64, last_report: Moment }

// Those with the most branches of their own come first.
pub fn rank_workers(tally: Tally, by_id: [Standing], as_of: Moment) -> List<Ranking> {
  proved require standings.are_from(by_id, tally, as_of)
  claim lists_each_worker(result, tally, as_of)
  claim is_safe_to_follow(result, tally.reports, as_of)

  verdicts = advice.advise(tally.branches, by_id)
  var rankings = List.filled_by(by_id.size, id => Ranking {
    standing: by_id[id],
    advice: verdicts[id],
    pace: tally.workers.value_at(id).pace(),
    last_report: tally.workers.value_at(id).latest.ended,
  })

  proof advice_is_safe(tally, as_of, by_id, verdicts, rankings)
  rankings.sort_by(ranking => (-ranking.standing.alone, ranking.standing.name[..]))
  rankings
}

pub spec fn lists_each_worker(workers: [Ranking], tally: Tally, as_of: Moment) -> Bool {
  is_permutation(workers.map(worker => worker.standing.name), tally.workers.keys())
    and every worker in workers { worker.standing.is_from(tally, as_of) }
}

// Whatever a worker that's told to stop has reported, so has a running worker that isn't told to,
// and that can't have been stopped on earlier advice.
pub spec fn is_safe_to_follow(workers: [Ranking], reports: [Report], at: Moment) -> Bool {
  every worker in workers {
    if worker.advice is :repeating {
      (any other in workers { other.carries_on(reports, at) }) and every branch: Text {
        if has_reached(reports, worker.standing.name, branch) {
          any other in workers { other.stands_in(reports, at, branch) }
        }
      }
    }
  }
}

pub spec fn Ranking.carries_on(self, reports: [Report], at: Moment) -> Bool {
  @advice is not :repeating
    and not @standing.may_be_stopped
    and is_running(reports, @standing.name, at)
}

pub spec fn Ranking.stands_in(self, reports: [Report], at: Moment, branch: Text) -> Bool {
  @carries_on(reports, at) and has_reached(reports, @standing.name, branch)
}

// The advice goes by the tally's lists of who reached each branch, which agree with the reports.
proof fn advice_is_safe(
  tally: Tally,
  at: Moment,
  by_id: [Standing],
  verdicts: [Advice],
  workers: [Ranking],
) {
  require advice.abandons_nothing(tally.branches, by_id, verdicts)
  require not verdicts.has(:repeating)
    or any id in 0..verdicts.size { advice.carries_on(by_id, verdicts, id) }
  require workers.map(worker => worker.standing) == by_id
  require workers.map(worker => worker.standing.name) == tally.workers.keys()
  require workers.map(worker => worker.advice) == verdicts
  require every worker in workers {
    (worker.advice is not :silent) == is_running(tally.reports, worker.standing.name, at)
  }

  claim is_safe_to_follow(workers, tally.reports, at)

  spec reports = tally.reports

  prove every id, worker in workers {
    every branch: Text {
      if worker.advice is :repeating and has_reached(reports, worker.standing.name, branch) {
        any other in workers { other.stands_in(reports, at, branch) }
      }
    }
  } by {
    prove tally.branches.has(branch)
    spec ids = tally.branches[branch].reached_by
    prove ids.has(id)
    if ids.first_where(other => advice.carries_on(by_id, verdicts, other)) is some(other) {
      prove workers[other].stands_in(reports, at, branch)
    }
  }
}
