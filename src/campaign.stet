// All that has been reported, with a separate tally for each build.
import ./report { Report }
import ./tally { Receipt, Tally }

pub type Campaign { pub readonly builds: Map<Text, Tally> = Map() }
  // Each build's tally is made from that build's reports alone.
  claim every build, tally in @builds {
    tally.reports.size > 0 and every report in tally.reports { report.build == build }
  }

pub fn Campaign.new() -> Campaign { Campaign {} }

pub fn Campaign.add(edit self, report: Report) -> Receipt {
  // A report never touches another build.
  claim every other: Text {
    other == report.build or identical(@builds.get(other), (old @builds).get(other))
  }

  // Its own build gains its hits and no others, and a new build starts with none.
  claim if result is :counted {
    every name: Text {
      @hits_on(report.build, name)
        == (old self).hits_on(report.build, name) + (report.hits.get(name) else 0)
    }
  }

  // Only its own build can make it a repeat, and a repeat changes nothing.
  claim (result is :counted) == not (old self).has_counted(report)
  claim result is :counted or identical(self, old self)
  claim @has_counted(report)
  claim (result is :conflicting) == not @has_report(report)

  @builds.get_or_insert(report.build, Tally.new()).add(report)
}

pub fn Campaign.is_repeat(self, report: Report) -> Bool {
  claim result == @has_report(report)

  tally = @builds.get(report.build) else return false
  tally.batches.get((report.worker, report.batch)) == report.fingerprint()
}

pub spec fn Campaign.has_counted(self, report: Report) -> Bool {
  @builds.get(report.build) is some(tally) and tally.has_counted(report)
}

pub spec fn Campaign.has_report(self, report: Report) -> Bool {
  @builds.get(report.build) is some(tally) and tally.has_report(report)
}

pub spec fn Campaign.reports_for(self, build: Text) -> [Report] {
  if @builds.get(build) is some(tally) { tally.reports } else { [] }
}

pub spec fn Campaign.hits_on(self, build: Text, branch: Text) -> Int {
  if @builds.get(build) is some(tally) { tally.branches.get(branch)?.hits else 0 } else { 0 }
}

pub fn Campaign.builds_by_age(self) -> List<Text> {
  claim every build: Text { result.has(build) == @builds.has(build) }

  @builds.map((name, tally) => (tally.started(), copy name)).sorted().map(((_, name)) => name)
}
