// Works out what it would cost to stop some of the running workers. It stops nobody.
import ./forecast { Forecast, Record }
import ./history { has_reached, is_running }
import ./ranking { Ranking }
import ./running { is_its_own }
import ./survey { Survey }
import ./tally { Tally }

// The names of the workers that the user has ticked in one build. Some may be silent.
pub type Ticks = Set<Text>

// The workers that are running, in the overview's order.
pub fn candidates(survey: Survey) -> List<Ranking> {
  survey.workers.filter(worker => is_candidate(survey, worker))
}

// Once a run has ended, its survey treats those that ran to the end as running, but there's nobody
// left to stop.
fn is_candidate(survey: Survey, worker: Ranking) -> Bool {
  survey.is_live and worker.standing.is_running
}

// The seconds until even odds if this worker ran alone. It's none if that would be a guess.
pub fn own_wait(survey: Survey, worker: Str) -> F64? {
  forecast = try Forecast.of(survey.records.filter(record => record.worker == worker))
  if forecast.is_measured() { forecast.wait_for(0.5) } else { none }
}

// What the forecast would be made from if the ticked workers were silent. A worker's record goes by
// the whole build's hits, so it's the same whoever else is running.
pub fn unticked(survey: Survey, ticks: Ticks) -> List<Record> {
  survey.records.filter(record => not ticks.has(record.worker))
}

// For each of the survey's discoveries, whether a running worker that's ticked has reached it, and
// none that's unticked has.
pub fn left_behind(survey: Survey, ticks: Ticks) -> List<Bool> {
  claim result.size == survey.discoveries.size
  claim every at, is_left in result {
    is_left == (is_reached(survey, ticks, true, at) and not is_reached(survey, ticks, false, at))
  }

  by_ticked = reached_by_those(survey, ticks, are_ticked: true)
  by_unticked = reached_by_those(survey, ticks, are_ticked: false)
  List.filled_by(survey.discoveries.size, at => by_ticked[at] and not by_unticked[at])
}

fn reached_by_those(survey: Survey, ticks: Ticks, are_ticked: Bool) -> List<Bool> {
  claim result.size == survey.discoveries.size
  claim every at, mark in result { mark == is_reached(survey, ticks, are_ticked, at) }

  var marks = List.filled(survey.discoveries.size, false)
  for worker in survey.workers {
    name = worker.standing.name
    if is_candidate(survey, worker) and ticks.has(name) == are_ticked {
      for at in survey.reached[name] { marks[at] = true }
    }
  }

  marks
}

pub spec fn is_reached(survey: Survey, ticks: Ticks, are_ticked: Bool, at: Int) -> Bool {
  survey.is_live and any worker in survey.workers {
    worker.standing.is_running
      and ticks.has(worker.standing.name) == are_ticked
      and survey.reached.get(worker.standing.name) is some(rows)
      and rows.has(at)
  }
}

// The page lists just the workers whose reports say that they're running.
pub proof fn candidates_are_as_reported(survey: Survey, tally: Tally, name: Text) {
  require survey.is_true_to(tally)

  claim candidates(survey).any(worker => worker.standing.name == name)
    == is_running(tally.reports, name, survey.taken)

  every_worker_is_listed(survey, tally, name)
}

proof fn every_worker_is_listed(survey: Survey, tally: Tally, name: Text) {
  require survey.is_true_to(tally)

  claim if is_running(tally.reports, name, survey.taken) {
    survey.is_live and any worker in survey.workers {
      worker.standing.name == name and worker.standing.is_running
    }
  }

  if is_running(tally.reports, name, survey.taken) {
    prove tally.workers.has(name)
    prove survey.workers.map(worker => worker.standing.name).has(name)
  }
}

// Each unticked running worker has one record, which is its own, and no other worker has any.
pub proof fn unticked_are_as_reported(survey: Survey, tally: Tally, ticks: Ticks, name: Text) {
  require survey.is_true_to(tally), survey.is_live

  spec records = unticked(survey, ticks)
  claim records.any(record => record.worker == name)
    == (is_running(tally.reports, name, survey.taken) and not ticks.has(name))
  claim every n, record in records {
    every other in records[..n] { other.worker != record.worker }
  }

  claim every record in records { is_its_own(record, tally) }

  spec names = survey.records.map(record => record.worker)
  prove names.has(name) == is_running(tally.reports, name, survey.taken)
  prove every n, record in survey.records {
    every other in survey.records[..n] { other.worker != record.worker }
  }
}

pub proof fn left_behind_is_as_reported(survey: Survey, tally: Tally, ticks: Ticks, at: Size) {
  require survey.is_true_to(tally), at < survey.discoveries.size

  spec branch = survey.discoveries[at].branch
  spec by_ticked = any name: Text {
    ticks.has(name) and runs_and_reached(tally, name, branch, survey.taken)
  }

  spec by_unticked = any name: Text {
    not ticks.has(name) and runs_and_reached(tally, name, branch, survey.taken)
  }

  claim if left_behind(survey, ticks) returns is_left {
    is_left[at] == (by_ticked and not by_unticked)
  }

  reach_is_as_reported(survey, tally, ticks, true, at)
  reach_is_as_reported(survey, tally, ticks, false, at)
}

proof fn reach_is_as_reported(
  survey: Survey,
  tally: Tally,
  ticks: Ticks,
  are_ticked: Bool,
  at: Size,
) {
  require survey.is_true_to(tally), at < survey.discoveries.size

  spec branch = survey.discoveries[at].branch
  claim is_reached(survey, ticks, are_ticked, at) == any name: Text {
    ticks.has(name) == are_ticked and runs_and_reached(tally, name, branch, survey.taken)
  }

  prove every worker in survey.workers {
    survey.reached.get(worker.standing.name) is some(rows)
      and rows.has(at) == has_reached(tally.reports, worker.standing.name, branch)
  } by {
    prove survey.workers.map(each => each.standing.name).has(worker.standing.name)
    prove tally.workers.keys().has(worker.standing.name)
  }

  prove every name: Text {
    if ticks.has(name) == are_ticked and runs_and_reached(tally, name, branch, survey.taken) {
      is_reached(survey, ticks, are_ticked, at)
    }
  } by {
    every_worker_is_listed(survey, tally, name)
  }
}

pub spec fn runs_and_reached(tally: Tally, name: Text, branch: Text, at: Moment) -> Bool {
  is_running(tally.reports, name, at) and has_reached(tally.reports, name, branch)
}

pub proof fn more_ticks_save_no_branch(survey: Survey, fewer: Ticks, more: Ticks, at: Size) {
  require more.has_all(fewer), at < survey.discoveries.size

  claim if left_behind(survey, fewer) returns before and left_behind(survey, more) returns after {
    after[at] or not before[at]
  }
}
