// What the monitor knows, and what the user is looking at. There are no ports here.
import ./campaign { Campaign }
import ./follow
import ./report

pub type App {
  pub readonly campaign: Campaign = Campaign.new(),
  pub readonly status: follow.Status = follow.Status { is_caught_up: false },
  // Why each line that wasn't counted was left out. Reading a line again adds nothing to this set.
  refusals: Set<Text> = Set(),
}

pub fn App.new() -> App { App {} }

pub fn App.receive(edit self, place: Str, line: [u8]) {
  batch = report.parse(line) catch e {
    @refusals.add("{place}: {e}")
    return
  }

  if @campaign.add(batch) is :conflicting {
    @refusals.add(
      "{batch.worker} sent different reports for batch {batch.batch} of {batch.build}. Only the first is counted."
    )
  }
}

pub fn App.finish_poll(edit self, take status: follow.Status) { @status = status }

pub fn App.problem_count(self) -> Size { @status.troubles.size + @refusals.size }

// Files that can't be read come first, and then the lines that were refused, newest first.
pub fn App.problem(self, index: Size) -> Str {
  require index < @problem_count()

  @status.troubles.get(index) else @refusals.key_at(@problem_count() - 1 - index)
}
