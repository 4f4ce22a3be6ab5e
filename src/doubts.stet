// Keeps track of the workers that the user may have stopped, on the monitor's advice or by retiring
// them. Such a worker is in doubt, and stands in for no other, until it's seen to carry on.
//
// A worker that's being stopped may still report the batch that it was in. Its clock may be wrong
// and that batch may be for any build, so no single report can show that it carries on.
import ./ranking { Ranking }
import ./report { Report }

pub type Doubts {
  // The workers that have been marked "Stop" in any build, by name.
  stops: Map<Text, Doubt> = Map(),
  // By the worker's name, and then by the build in which the user retired it.
  retirements: Map<Text, Map<Text, Retirement>> = Map(),
}

pub data Doubt {
  // When its "Stop" was gone, or the user retired it.
  since: Moment,
  // Whether a report with inputs has been counted since then.
  has_reported: Bool = false,
}

// Only reports for the mark's own build take it off, but those for any build settle `elsewhere`.
pub data Retirement { mark: Doubt, elsewhere: Doubt? }

pub fn Retirement.new(now: Moment) -> Retirement {
  Retirement { mark: Doubt { since: now }, elsewhere: Doubt { since: now } }
}

// What's left of the doubt once this report from its worker has been counted. The worker carries on
// if this is at least its second report with inputs, and the batch began after the doubt did.
fn Doubt.after(self, report: Report) -> Doubt? {
  if report.inputs == 0 { return self }
  if @has_reported and report.ended - report.took > @since { return none }
  Doubt { ..self, has_reported: true }
}

fn Retirement.after(self, report: Report, build: Str) -> Retirement? {
  Retirement {
    mark: if report.build == build { try @mark.after(report) } else { @mark },
    elsewhere: if @elsewhere is some(doubt) { doubt.after(report) } else { none },
  }
}

pub fn Doubts.new() -> Doubts { Doubts {} }

pub fn Doubts.is_retired(self, build: Text, worker: Text) -> Bool {
  claim result == (@retired_at(build, worker) is not none)

  @retirements.get(worker) is some(by_build) and by_build.has(build)
}

// A mark in this very build is left out, so that the worker stands in as before if the user takes
// it off.
pub fn Doubts.may_be_stopped(self, build: Text, worker: Text) -> Bool {
  claim result == @is_in_doubt(build, worker)

  if @stops.has(worker) { return true }
  by_build = @retirements.get(worker) else return false
  by_build.any((other, retirement) => other != build and retirement.elsewhere is not none)
}

// Call this whenever advice is replaced, since the user could have followed it until then.
pub fn Doubts.note_stops(edit self, advised: [Ranking], until: Moment) {
  claim @has_noted_stops(advised, until)
  claim identical(@retirements, old @retirements)

  for worker in advised {
    if worker.advice is :repeating { @stops[worker.standing.name] = Doubt { since: until } }
  }
}

pub fn Doubts.retire(edit self, build: Text, worker: Text, now: Moment) {
  @retirements.get_or_insert(worker, Map())[build] = Retirement(now)
}

pub fn Doubts.unretire(edit self, build: Text, worker: Text) {
  if edit @retirements.get(worker) is some(by_build) { _ = by_build.swap_remove(build) }
}

// Call this once for each report that's counted.
pub fn Doubts.note_report(edit self, report: Report) {
  // A report raises no doubt, and the first one after a "Stop" doesn't settle it.
  claim every worker: Text {
    (old self).stop_of(worker) is not none or @stop_of(worker) is none
  }

  claim every worker: Text {
    (old self).stop_of(worker)?.has_reported != false or @stop_of(worker) is not none
  }

  claim every build: Text, worker: Text {
    @retirement_of(build, worker)?.elsewhere is none
      or (old self).retirement_of(build, worker)?.elsewhere is not none
  }

  // It changes only its own worker's retirements, in every build.
  claim every build: Text, worker: Text {
    @retirement_of(build, worker)
      == updated((old self).retirement_of(build, worker), build, worker, report)
  }

  if @stops.get(report.worker) is some(doubt) {
    match doubt.after(report) {
      some(left) => @stops[report.worker] = left
      none => _ = @stops.swap_remove(report.worker)
    }
  }

  if edit @retirements.get(report.worker) is some(by_build) {
    by_build = retirements_after(by_build, report)
  }
}

fn retirements_after(by_build: Map<Text, Retirement>, report: Report) -> Map<Text, Retirement> {
  claim every build: Text {
    result.get(build) == updated(by_build.get(build), build, report.worker, report)
  }

  var kept = Map<Text, Retirement>()
  for build, retirement in by_build {
    if retirement.after(report, build) is some(left) { kept[build] = left }
  }

  kept
}

pub spec fn updated(before: Retirement?, build: Text, worker: Text, report: Report) -> Retirement? {
  if worker == report.worker and before is some(retirement) {
    retirement.after(report, build)
  } else {
    before
  }
}

pub spec fn Doubts.stop_of(self, worker: Text) -> Doubt? { @stops.get(worker) }

pub spec fn Doubts.retirement_of(self, build: Text, worker: Text) -> Retirement? {
  if @retirements.get(worker) is some(by_build) { by_build.get(build) } else { none }
}

pub spec fn Doubts.retired_at(self, build: Text, worker: Text) -> Moment? {
  @retirement_of(build, worker)?.mark.since
}

// It has been marked "Stop", or retired in a build other than this one, and hasn't carried on.
pub spec fn Doubts.is_in_doubt(self, build: Text, worker: Text) -> Bool {
  @stop_of(worker) is not none or any other: Text {
    other != build and @retirement_of(other, worker)?.elsewhere is not none
  }
}

// Each of these workers that's marked "Stop" is in doubt from that moment, with no report yet.
pub spec fn Doubts.has_noted_stops(self, advised: [Ranking], until: Moment) -> Bool {
  every worker in advised {
    if worker.advice is :repeating { @stop_of(worker.standing.name) == Doubt { since: until } }
  }
}
