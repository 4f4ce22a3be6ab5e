// Keeps track of the workers that the user may have stopped, until they're seen to carry on.
//
// A worker that's being stopped may still report the batch that it was in. Its clock may be wrong
// and that batch may be for any build, so no single report can show that it carries on.
import ./report { Report }

pub data Doubt {
  // When its "Stop" was gone, or the user retired it.
  since: Moment,
  // Whether a report with inputs has been counted since then.
  has_reported: Bool = false,
}

// The workers that have been marked "Stop" in any build, by name.
pub type Stops = Map<Text, Doubt>

// Only reports for the mark's own build take it off, but those for any build settle `elsewhere`.
pub data Retirement { mark: Doubt, elsewhere: Doubt? }

// The workers that are retired in one build, by name.
pub type Retirements = Map<Text, Retirement>

pub fn Retirement.new(now: Moment) -> Retirement {
  Retirement { mark: Doubt { since: now }, elsewhere: Doubt { since: now } }
}

// What's left of the doubt once this report from its worker has been counted.
pub fn Doubt.after(self, report: Report) -> Doubt? {
  if report.inputs == 0 { return self }
  if @has_reported and report.ended - report.took > @since { return none }
  Doubt { ..self, has_reported: true }
}

fn Retirement.after(self, report: Report, build: Str) -> Retirement? {
  Retirement {
    mark: if report.build == build { try @mark.after(report) } else { @mark },
    elsewhere: if @elsewhere is some(doubt) { doubt.after(report) } else { none },
  }
}

// Call this once for each report that's counted.
pub fn note_report(edit stops: Stops, edit by_build: Map<Text, Retirements>, report: Report) {
  name = report.worker
  if stops.get(name) is some(doubt) { put_or_remove(edit stops, name, doubt.after(report)) }
  for build, edit retirements in by_build {
    if retirements.get(name) is some(retirement) {
      put_or_remove(edit retirements, name, retirement.after(report, build))
    }
  }
}

fn put_or_remove<T>(edit by_name: Map<Text, T>, name: Str, take value: T?) {
  match take value {
    some(kept) => by_name[name] = kept
    none => _ = by_name.swap_remove(name)
  }
}

// Those that stand in for nobody in this build, apart from any mark that they have there. That's
// left out so that they stand in as before if the user takes it off.
pub fn in_doubt(stops: Stops, by_build: Map<Text, Retirements>, shown: Str) -> Set<Text> {
  var names = Set.of(stops.keys())
  for build, retirements in by_build {
    if build == shown { continue }
    for name, retirement in retirements {
      if retirement.elsewhere is not none { names.add(name) }
    }
  }

  names
}
