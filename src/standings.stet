// Counts what each worker has reached.
import ./doubts { Doubts }
import ./history { alone_has_reached, has_reached, seen_once_by }
import ./report { Report }
import ./tally { Branch, Tally, WorkerId, are_distinct_ids, running_is_as_reported }

pub data Standing {
  name: Text,
  is_running: Bool,
  // A worker that has just been stopped still looks as if it's running. These two are what Doubts
  // said of it, in this build, and either keeps it from standing in for another.
  may_be_stopped: Bool,
  is_retired: Bool = false,
  started: Moment,
  time_spent: Duration,
  pace: F64,
  last_report: Moment,
  // How many branches it has reached, how many of those nobody else has, and how many of those it
  // has only reached once.
  reached: Size = 0,
  alone: Size = 0,
  once: Size = 0,
}

// The result is indexed by WorkerId.
pub fn of_each_worker(build: Text, tally: Tally, doubts: Doubts, as_of: Moment) -> List<Standing> {
  claim are_from(result, tally, as_of)
  claim every standing in result {
    standing.is_retired == doubts.is_retired(build, standing.name)
      and standing.may_be_stopped == doubts.may_be_stopped(build, standing.name)
  }

  var standings = tally.workers.map((name, worker) => Standing {
    name,
    is_running: worker.is_running(as_of),
    may_be_stopped: doubts.may_be_stopped(build, name),
    is_retired: doubts.is_retired(build, name),
    started: worker.started,
    time_spent: worker.time_spent,
    pace: worker.pace(),
    last_report: worker.latest.ended,
  })

  spec names = tally.branches.keys()
  spec workers = tally.workers.keys()
  proof running_is_as_reported(tally, as_of)
  for at in 0..tally.branches.size {
    invariant standings.size == workers.size
    invariant every id, standing in standings {
      standing.name == workers[id]
        and standing.is_retired == doubts.is_retired(build, standing.name)
        and standing.may_be_stopped == doubts.may_be_stopped(build, standing.name)
        and standing.is_running == history.is_running(tally.reports, standing.name, as_of)
    }

    invariant every standing in standings { standing.has_counts_of(tally.reports, names[..at]) }

    branch = tally.branches.value_at(at)
    spec before = standings
    count_branch(edit standings, branch)
    prove every id, standing in standings {
      standing.has_counts_of(tally.reports, names[..at + 1])
    } by {
      prove before[id].has_counts_of(tally.reports, names[..at])
      prove (branch.reached_by.has(id) and branch.reached_by.size == 1)
          == alone_has_reached(tally.reports, standing.name, names[at]) by {
        alone_is_as_reported(tally, names[at], id)
      }
    }
  }

  standings
}

pub spec fn are_from(standings: [Standing], tally: Tally, as_of: Moment) -> Bool {
  standings.map(standing => standing.name) == tally.workers.keys()
    and every standing in standings { standing.is_from(tally, as_of) }
}

pub spec fn Standing.is_from(self, tally: Tally, as_of: Moment) -> Bool {
  @is_running == history.is_running(tally.reports, @name, as_of)
    and @has_counts_of(tally.reports, tally.branches.keys())
}

pub spec fn Standing.has_counts_of(self, reports: [Report], branches: [Text]) -> Bool {
  @reached == branches.count(branch => has_reached(reports, @name, branch))
    and @alone == branches.count(branch => alone_has_reached(reports, @name, branch))
    and @once == branches.count(branch => seen_once_by(reports, @name, branch))
}

fn count_branch(edit standings: List<Standing>, branch: Branch) {
  proved require are_distinct_ids(branch.reached_by, standings.size)
  claim standings.size == old standings.size
  claim every id, standing in standings {
    standing.has_gained((old standings)[id], branch, branch.reached_by.has(id))
  }

  for at, id in branch.reached_by {
    invariant every other, standing in standings {
      standing.has_gained((old standings)[other], branch, branch.reached_by[..at].has(other))
    }

    edit standing = standings[id]
    standing.reached += 1
    if branch.reached_by.size == 1 { standing.alone += 1 }
    if branch.hits == 1 { standing.once += 1 }
  }
}

spec fn Standing.has_gained(self, before: Standing, branch: Branch, is_reached: Bool) -> Bool {
  @name == before.name
    and @is_running == before.is_running
    and @is_retired == before.is_retired
    and @may_be_stopped == before.may_be_stopped
    and @reached == before.reached + Int(is_reached)
    and @alone == before.alone + Int(is_reached and branch.reached_by.size == 1)
    and @once == before.once + Int(is_reached and branch.hits == 1)
}

proof fn alone_is_as_reported(tally: Tally, name: Text, id: WorkerId) {
  require tally.branches.has(name), id < tally.workers.size

  spec ids = tally.branches[name].reached_by
  claim (ids.has(id) and ids.size == 1)
    == alone_has_reached(tally.reports, tally.workers.keys()[id], name)

  if ids.size > 1 {
    other = if ids[0] == id { ids[1] } else { ids[0] }
    prove other != id and ids.has(other)
    prove has_reached(tally.reports, tally.workers.keys()[other], name)
  }
}
