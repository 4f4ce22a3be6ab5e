// What a build's reports say, in the plainest terms. Only claims use these, so that a slip in the
// code can't be in its claim too.
import ./report { Report }

// The batch began in 2000 or later, which is 10,957 days after 1970 began, and ends no more than 24
// hours after it's read.
pub spec fn has_credible_dates(report: Report, read_at: Moment) -> Bool {
  hour = 3_600_000_000
  report.ended.micros() - report.took.micros() >= 10_957 * 24 * hour
    and report.ended.micros() <= read_at.micros() + 24 * hour
}

pub spec fn hits_in(report: Report, branch: Text) -> Int { report.hits.get(branch) else 0 }

pub spec fn times_seen(reports: [Report], branch: Text) -> Int {
  reports.sum(report => hits_in(report, branch))
}

pub spec fn has_reached(reports: [Report], worker: Text, branch: Text) -> Bool {
  any report in reports { report.worker == worker and hits_in(report, branch) > 0 }
}

pub spec fn alone_has_reached(reports: [Report], worker: Text, branch: Text) -> Bool {
  has_reached(reports, worker, branch)
    and every report in reports { report.worker == worker or hits_in(report, branch) == 0 }
}

pub spec fn seen_once_by(reports: [Report], worker: Text, branch: Text) -> Bool {
  has_reached(reports, worker, branch) and times_seen(reports, branch) == 1
}

pub spec fn inputs_by(reports: [Report], worker: Text) -> Int {
  reports.sum(report => if report.worker == worker { report.inputs } else { 0 })
}

// Of two batches that ended together, the later is the one with the higher number.
pub spec fn is_latest(reports: [Report], last: Report) -> Bool {
  every report in reports {
    report.worker != last.worker or (report.ended, report.batch) <= (last.ended, last.batch)
  }
}

// Its latest batch tried some inputs, and is dated within three times its longest, plus a minute.
pub spec fn is_running(reports: [Report], worker: Text, at: Moment) -> Bool {
  any last in reports {
    last.worker == worker and is_latest(reports, last) and last.inputs > 0 and any long in reports {
      long.worker == worker and (at - last.ended).abs() <= long.took * 3 + 1m
    }
  }
}
