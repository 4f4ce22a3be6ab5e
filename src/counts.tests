// Checks the counts on the screen against the lines that arrived, by a model that shares no code
// with the monitor.
import json
import extra/term_ui as ui
import ./app { App }
import ./follow
import ./report { Report }
import ./samples { BranchName, BuildName, Sketch, WorkerName, minute }
import ./screens { render, words_in }

type Step = arrive(Sketch) | garbage | older | newer
type Steps = List<Step> where it.size <= 16

// The first report for each batch, the batches that had a different one too, and the bad lines.
type Model { firsts: List<Report> = [], disputed: Set<(Text, Text, Int)> = Set(), bad: Int = 0 }

fn batch_of(report: Report) -> (Text, Text, Int) { (report.build, report.worker, report.batch) }

fn hits(reports: [Report], branch: BranchName) -> Int {
  reports.sum(each => each.hits.get(branch.name) else 0)
}

fn Model.add(edit self, report: Report) {
  first =
    @firsts.first_where(each => batch_of(each) == batch_of(report)) else return @firsts.push(report)
  if BranchName.all.any(branch => hits([first], branch) != hits([report], branch)) {
    @disputed.add(batch_of(report))
  }
}

// Returns each line of the screen, with one space between its words and one at each end.
fn lines_after(edit session: ui.Session, edit app: App, keys: Str) -> List<Text> {
  session.send_keys(keys)
  render(edit session, edit app, minute(45)).text().lines().map(line => " {words_in(line)} ")
}

fn check_counts(lines: [Text], reports: [Report]) {
  seen = BranchName.all.map(branch => hits(reports, branch))
  for fact in [
    "Inputs tried {6 * reports.size}k",
    "Branches reached {seen.count(times => times > 0)}",
    "Seen once {seen.count(times => times == 1)}",
    "Seen twice {seen.count(times => times == 2)}",
  ] {
    expect lines.any(line => line.contains(" {fact} "))
  }

  for worker in WorkerName.all {
    own = reports.filter(each => each.worker == worker.name)
    reached = BranchName.all.filter(branch => hits(own, branch) > 0)
    alone = reached.count(branch => hits(own, branch) == hits(reports, branch))
    once = reached.count(branch => hits(reports, branch) == 1)
    row = lines.first_where(line => line.starts_with(" {worker.name} {10 * own.size} min "))
    expect (row is none) == own.is_empty()
    if row is some(cells) {
      expect cells.words().list()[4..7].join(" ") == "{reached.size} {alone} {once}"
    }
  }
}

fn check_branches(lines: [Text], reports: [Report]) {
  for branch in BranchName.all {
    by = Set.of(reports.filter(each => hits([each], branch) > 0).map(each => each.worker)).keys()
    rows = lines.filter(line => line.starts_with(" {branch.name} "))
    expect rows.size == Int(by.size > 0)
    whose = if by is [only] { copy only } else { "{by.size} workers" }
    expect rows.all(row => row.contains(" ago {hits(reports, branch)} {whose} "))
  }
}

test "the counts are those of the build in the header, and each line left out is a problem" (
  steps: Steps,
) {
  var app = App.new(), session = ui.Session.new((100, 30)), model = Model {}
  for number, step in steps {
    var keys = ""
    match step {
      :arrive(sketch) => {
        app.receive("log:{number}", json.encode(sketch.report()), minute(45))
        model.add(sketch.report())
      }
      :garbage => {
        app.receive("log:{number}", "oops", minute(45))
        model.bad += 1
      }
      :older => keys = "["
      :newer => keys = "]"
    }

    app.finish_poll(follow.Status {}, minute(45))
    lines = lines_after(edit session, edit app, keys)
    problems = model.bad + model.disputed.size
    expect lines[0].contains(if problems > 0 { " {problems} problem" } else { "problem" })
      == (problems > 0)

    named = BuildName.all.filter(build => lines[0].contains(" {build.name} "))
    expect named.size == Int(model.firsts.size > 0)
    [build] = named else continue
    reports = model.firsts.filter(each => each.build == build.name)
    check_counts(lines, reports)
    check_branches(lines_after(edit session, edit app, "b"), reports)
    _ = lines_after(edit session, edit app, "b")
  }
}
