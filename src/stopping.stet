// Works out what it would cost to stop some of the running workers. It stops nobody.
import ./forecast { Forecast }
import ./ranking { Ranking }
import ./survey { Survey }

// The workers that are running, in the overview's order. Once a run has ended, its survey treats
// those that ran to the end as running, but there's nobody left to stop.
pub fn candidates(survey: Survey) -> List<Ranking> {
  survey.workers.filter(worker => survey.is_live and worker.standing.is_running)
}

// The seconds until even odds if this worker ran alone. It's none if that would be a guess.
pub fn own_wait(survey: Survey, worker: Str) -> F64? {
  forecast = try Forecast.of(survey.records.filter(record => record.worker == worker))
  if forecast.is_measured() { forecast.wait_for(0.5) } else { none }
}
