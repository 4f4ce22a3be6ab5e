// What a build's reports say, in the plainest terms. Only claims use these, so that a slip in the
// code can't be in its claim too.
import ./report { Report }

pub spec fn hits_in(report: Report, branch: Text) -> Int { report.hits.get(branch) else 0 }

pub spec fn times_seen(reports: [Report], branch: Text) -> Int {
  reports.sum(report => hits_in(report, branch))
}

pub spec fn has_reached(reports: [Report], worker: Text, branch: Text) -> Bool {
  any report in reports { report.worker == worker and hits_in(report, branch) > 0 }
}
