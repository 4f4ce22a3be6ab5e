// Keeps track of the workers that the user may have stopped, until they're seen to carry on.
//
// A worker that's being stopped may still report the batch that it was in. Its clock may be wrong
// and that batch may be for any build, so no single report can show that it carries on.
import ./report { Report }

pub data Doubt {
  // When its "Stop" was gone, or the user retired it.
  since: Moment,
  // Whether a report with inputs has been counted since then.
  has_reported: Bool = false,
}

// The workers that have been marked "Stop" in any build, by name.
pub type Stops = Map<Text, Doubt>

// Only reports for the mark's own build take it off, but those for any build settle `elsewhere`.
pub data Retirement { mark: Doubt, elsewhere: Doubt? }

// The workers that are retired in one build, by name.
pub type Retirements = Map<Text, Retirement>

pub fn Retirement.new(now: Moment) -> Retirement {
  Retirement { mark: Doubt { since: now }, elsewhere: Doubt { since: now } }
}

// What's left of the doubt once this report from its worker has been counted.
pub fn Doubt.after(self, report: Report) -> Doubt? {
  if report.inputs == 0 { return self }
  if @has_reported and report.ended - report.took > @since { return none }
  Doubt { ..self, has_reported: true }
}

pub fn Retirement.after(self, report: Report, build: Str) -> Retirement? {
  Retirement {
    mark: if report.build == build { try @mark.after(report) } else { @mark },
    elsewhere: if @elsewhere is some(doubt) { doubt.after(report) } else { none },
  }
}

// Call these two once for each report that's counted.
pub fn update_stops(edit stops: Stops, report: Report) {
  claim every worker: Text { (old stops).has(worker) or not stops.has(worker) }
  claim every worker, doubt in old stops { doubt.has_reported or stops.has(worker) }

  if stops.get(report.worker) is some(doubt) {
    put_or_remove(edit stops, report.worker, doubt.after(report))
  }
}

pub fn update_retirements(edit by_build: Map<Text, Retirements>, report: Report) {
  claim every build: Text, worker: Text {
    retirement_of(by_build, build, worker)
      == updated(retirement_of(old by_build, build, worker), build, worker, report)
  }

  claim every build: Text, worker: Text {
    retirement_of(by_build, build, worker)?.elsewhere is none
      or retirement_of(old by_build, build, worker)?.elsewhere is not none
  }

  for at in 0..by_build.size {
    invariant by_build.keys() == (old by_build).keys()
    invariant every build: Text, worker: Text {
      before = retirement_of(old by_build, build, worker)
      retirement_of(by_build, build, worker)
        == if by_build.keys()[..at].has(build) {
          updated(before, build, worker, report)
        } else {
          before
        }
    }

    retirement = by_build.value_at(at).get(report.worker) else continue
    left = retirement.after(report, by_build.key_at(at))
    put_or_remove(edit by_build.value_at(at), report.worker, left)
  }
}

pub spec fn updated(before: Retirement?, build: Text, worker: Text, report: Report) -> Retirement? {
  if worker == report.worker and before is some(retirement) {
    retirement.after(report, build)
  } else {
    before
  }
}

fn put_or_remove<T>(edit by_name: Map<Text, T>, name: Str, take value: T?) {
  match take value {
    some(kept) => by_name[name] = kept
    none => _ = by_name.swap_remove(name)
  }
}

// Those that stand in for nobody in this build, apart from any mark that they have there. That's
// left out so that they stand in as before if the user takes it off.
pub fn in_doubt(stops: Stops, by_build: Map<Text, Retirements>, shown: Text) -> Set<Text> {
  claim every worker: Text {
    if is_in_doubt(stops, by_build, shown, worker) { result.has(worker) }
  }

  var names = Set.of(stops.keys())
  for build, retirements in by_build {
    invariant every worker: Text {
      if stops.has(worker) { names.has(worker) }
    }

    invariant every other: Text, worker: Text {
      if not _rest.has(other)
          and other != shown
          and retirement_of(by_build, other, worker)?.elsewhere is not none {
        names.has(worker)
      }
    }

    if build != shown {
      names.extend(retirements.filter((_, each) => each.elsewhere is not none).keys())
    }
  }

  names
}

pub spec fn retirement_of(
  by_build: Map<Text, Retirements>,
  build: Text,
  worker: Text,
) -> Retirement? {
  if by_build.get(build) is some(retirements) { retirements.get(worker) } else { none }
}

pub spec fn is_in_doubt(
  stops: Stops,
  by_build: Map<Text, Retirements>,
  shown: Text,
  worker: Text,
) -> Bool {
  stops.has(worker) or any build: Text {
    build != shown and retirement_of(by_build, build, worker)?.elsewhere is not none
  }
}
