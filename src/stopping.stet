// Works out what it would cost to stop some of the running workers. It stops nobody.
import ./forecast { Forecast, Record }
import ./ranking { Ranking }
import ./survey { Survey }

// The names of the workers that the user has ticked in one build. Some may be silent.
pub type Ticks = Set<Text>

// The workers that are running, in the overview's order. Once a run has ended, its survey treats
// those that ran to the end as running, but there's nobody left to stop.
pub fn candidates(survey: Survey) -> List<Ranking> {
  survey.workers.filter(worker => survey.is_live and worker.standing.is_running)
}

// The seconds until even odds if this worker ran alone. It's none if that would be a guess.
pub fn own_wait(survey: Survey, worker: Str) -> F64? {
  forecast = try Forecast.of(survey.records.filter(record => record.worker == worker))
  if forecast.is_measured() { forecast.wait_for(0.5) } else { none }
}

// What the forecast would be made from if the ticked workers were silent. A worker's record goes by
// the whole build's hits, so it's the same whoever else is running.
pub fn unticked(survey: Survey, ticks: Ticks) -> List<Record> {
  survey.records.filter(record => not ticks.has(record.worker))
}

// For each of the survey's discoveries, whether a running worker that's ticked has reached it, and
// none that's unticked has.
pub fn left_behind(survey: Survey, ticks: Ticks) -> List<Bool> {
  running = candidates(survey).map(worker => worker.standing.name)
  by_ticked = reached_by_any(survey, running.filter(name => ticks.has(name)))
  by_unticked = reached_by_any(survey, running.filter(name => not ticks.has(name)))
  List.filled_by(survey.discoveries.size, at => by_ticked[at] and not by_unticked[at])
}

fn reached_by_any(survey: Survey, workers: [Text]) -> List<Bool> {
  var is_reached = List.filled(survey.discoveries.size, false)
  for worker in workers {
    for at in survey.reached[worker] { is_reached[at] = true }
  }

  is_reached
}
