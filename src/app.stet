// What the monitor knows, and what the user is looking at. There are no ports here.
import ./campaign { Campaign }
import ./doubts { Doubts, Retirement }
import ./follow
import ./history { has_credible_dates }
import ./limit { Limit, usual_limit }
import ./ranking { Ranking }
import ./report
import ./stopping { Ticks }
import ./survey { Survey }

// Workers fall silent without any report to say so, so a survey is also redone when it's this old.
const survey_lifetime = 10s

// The page of discoveries may be limited to those that one worker alone has reached.
pub type Page = overview | discoveries(worker: Text?) | what_if | left_behind | problems | help

pub type App {
  pub readonly page: Page = :overview,
  pub readonly discovery_row: Size = 0,
  pub readonly campaign: Campaign = Campaign.new(),
  pub readonly status: follow.Status = follow.Status { is_caught_up: false },
  // Why each line that wasn't counted was left out. Reading a line again adds nothing to this set.
  refusals: Set<Text> = Set(),
  // Oldest first.
  pub readonly builds: List<Text> = [],
  // The screen follows the newest build until the user chooses an older one.
  chosen_build: Text? = none,
  pub readonly survey: Survey? = none,
  has_news: Bool = false,
  doubts: Doubts = Doubts.new(),
  // This is a name, so that the selection stays on its worker when the ranking changes.
  chosen_worker: Text? = none,
  // The same, for the what-if page.
  chosen_candidate: Text? = none,
  // By build.
  ticks_by_build: Map<Text, Ticks> = Map(),
  pub readonly limit: Limit,
}
  // The survey is of a build that the header can name, and never holds another build's figures. It
  // may fall behind its own, but whatever replaces its figures is up to date.
  claim if @survey is some(shown) { @builds.has(shown.build) }
  claim @has_news or @is_up_to_date()
  claim every method {
    identical(@survey, old @survey)
      or @is_up_to_date()
      or (old @survey is some(last) and @survey is some(shown) and shown.has_figures_of(last))
  }
  claim if @chosen_build is some(build) { @campaign.builds.has(build) }
  claim every build in @builds { @campaign.builds.has(build) }
  // Even one that's behind gives advice that's safe by its own figures.
  claim if @survey is some(shown) { shown.is_well_advised() }
  // Those that are shown as retired are those with a mark, unless a report has just taken it off.
  claim if @survey is some(shown) {
    every worker in shown.workers {
      is_marked = @doubts.retired_at(shown.build, worker.standing.name) is not none
      if is_marked { worker.advice is :retired } else { worker.advice is not :retired or @has_news }
    }
  }
  // Nobody stands in who may have been stopped on advice or retired, in whichever build that was.
  claim if @survey is some(shown) {
    every worker in shown.workers {
      if @doubts.is_in_doubt(shown.build, worker.standing.name) { worker.standing.may_be_stopped }
    }
  }
  // Nothing but the user's key makes a mark.
  claim every method except [toggle_retired] {
    every build: Text, worker: Text {
      mark = @doubts.retired_at(build, worker)
      mark is none or mark == (old @doubts).retired_at(build, worker)
    }
  }
  // Only these replace the advice, and each claims to note whoever it had marked "Stop".
  claim every method except [finish_poll, take_survey, change_build, toggle_retired] {
    identical(@survey, old @survey)
  }
  // What's been counted stays counted, and what's been refused stays listed.
  claim every method { @refusals.has_all(old @refusals) }
  claim every method {
    every build: Text {
      (old @campaign).reports_for(build).is_prefix_of(@campaign.reports_for(build))
    }
  }

pub spec fn App.is_up_to_date(self) -> Bool {
  shown = @survey else return @campaign.builds.is_empty()
  @campaign.builds.get(shown.build) is some(tally) and shown.is_true_to(tally)
}

// If that survey has been replaced, whoever it marked "Stop" is noted as marked until this moment.
pub spec fn App.has_noted_stops_of(self, before: Survey?, until: Moment) -> Bool {
  if before is some(last) and not identical(@survey, before) {
    @doubts.has_noted_stops(last.workers, until)
  }
}

pub fn App.new(limit: Limit = usual_limit) -> App {
  claim every build: Text, worker: Text { result.doubts.retirement_of(build, worker) is none }

  App { limit }
}

pub fn App.receive(edit self, place: Str, line: [u8], now: Moment) {
  // Every line is either counted or listed as a problem, and one that's counted isn't listed.
  claim if report.parse(line) fails e {
    @refusals.has("{place}: {e}") and identical(@campaign, old @campaign)
  }

  claim if report.parse(line) returns batch {
    if @campaign.has_report(batch) {
      identical(@refusals, old @refusals)
    } else if has_credible_dates(batch, now) {
      @refusals.has(conflict_note(batch))
    } else {
      // A wrong date is listed at its place, and changes nothing else.
      batch.date_problem(now) is some(reason)
        and @refusals.has("{place}: {reason}")
        and identical(self, App { ..old self, refusals: @refusals })
    }
  }

  // A report with credible dates for a new batch is counted, in its own build, and nothing else is.
  claim if report.parse(line) returns batch {
    every build: Text {
      is_new = build == batch.build
        and has_credible_dates(batch, now)
        and not (old @campaign).has_counted(batch)
      identical(
        @campaign.reports_for(build),
        (old @campaign).reports_for(build) + if is_new { [batch] } else { [] },
      )
    }
  }

  // A report retires nobody. It takes a mark off just if it's counted, and shows work by that
  // worker in that build that began after the mark was made, and isn't the first since then.
  claim every build: Text, worker: Text {
    before = (old @doubts).retired_at(build, worker)
    is_restarted = report.parse(line) returns batch
      and has_credible_dates(batch, now)
      and not (old @campaign).has_counted(batch)
      and (batch.build, batch.worker) == (build, worker)
      and batch.inputs > 0
      and before is some(pressed)
      and (old @doubts).retirement_of(build, worker)?.mark.has_reported == true
      and batch.ended.micros() - batch.took.micros() > pressed.micros()
    @doubts.retired_at(build, worker) == if is_restarted { none } else { before }
  }

  // Whatever its date or build, the first report after a "Stop" or a mark leaves its worker in
  // doubt.
  claim every worker: Text {
    if (old @doubts).stop_of(worker) is some(doubt) and not doubt.has_reported {
      @doubts.stop_of(worker) is not none
    }
  }

  claim every build: Text, worker: Text {
    if (old @doubts).retirement_of(build, worker) is some(before)
        and before == Retirement(before.mark.since) {
      @doubts.retirement_of(build, worker)?.elsewhere is not none
    }
  }

  batch = report.parse(line) catch e {
    @refusals.add("{place}: {e}")
    return
  }

  // A repeat changes nothing, even if the clock has been put back since it was counted.
  if batch.date_problem(now) is some(reason) and not @campaign.is_repeat(batch) {
    @refusals.add("{place}: {reason}")
    return
  }

  match @campaign.add(batch) {
    :counted => {
      @has_news = true
      @doubts.note_report(batch)
    }
    :repeated => {}
    :conflicting => @refusals.add(conflict_note(batch))
  }
}

fn conflict_note(batch: report.Report) -> Text {
  subject = "{batch.worker} sent different reports for batch {batch.batch} of {batch.build}"
  "{subject}. Only the first is counted."
}

// Half of a backlog would make the workers that haven't been read look idle, so a survey waits
// until every file has been read to its end.
pub fn App.finish_poll(edit self, take status: follow.Status, now: Moment) {
  claim @status == old status
  claim if @status.is_caught_up { @is_up_to_date() } else { identical(@survey, old @survey) }
  claim if @status.is_caught_up and @survey is some(shown) { (now - shown.taken).abs() < 10s }
  claim @has_noted_stops_of(old @survey, now)

  @status = status
  is_old = @survey is some(last) and (now - last.taken).abs() >= survey_lifetime
  if @status.is_caught_up and (@has_news or is_old) { @take_survey(now) }
}

fn App.take_survey(edit self, now: Moment) {
  claim @has_noted_stops_of(old @survey, now)

  if @survey is some(last) { @doubts.note_stops(last.workers, now) }
  @has_news = false
  @builds = @campaign.builds_by_age()
  build = @chosen_build else @builds.last() else return
  @survey = Survey.of(build, @campaign.builds[build], @doubts, now)
}

pub fn App.build_position(self) -> Size? { @builds.find(try @survey?.build) }

// Moves to a newer build, or to an older one if `step` is negative.
pub fn App.change_build(edit self, step: Int, now: Moment) {
  claim @has_noted_stops_of(old @survey, now)

  position = (@build_position() else return) + step
  build = @builds.get(position) else return
  if not @status.is_caught_up { return }
  @chosen_build = if position == @builds.size - 1 { none } else { build }
  @take_survey(now)
}

pub fn App.open(edit self, take page: Page) {
  @page = page
  @discovery_row = 0
}

pub fn App.select_discovery(edit self, row: Size) { @discovery_row = row }

pub fn App.worker_row(self) -> Size {
  shown = @survey else return 0
  shown.workers.find_where(worker => worker.standing.name == @chosen_worker) else 0
}

pub fn App.select_worker(edit self, row: Size) {
  if row != @worker_row() { @chosen_worker = @survey?.workers.get(row)?.standing.name }
}

// Marks the selected worker as retired, or takes off the mark that it's shown with.
pub fn App.toggle_retired(edit self, now: Moment) {
  // No count, wait, chance or verdict changes, since those all come from the survey's figures.
  claim if old @survey is some(last) { @survey is some(next) and next.has_figures_of(last) }
  claim identical(@campaign, old @campaign) and @limit == old @limit
  claim identical(@ticks_by_build, old @ticks_by_build)
  claim @has_noted_stops_of(old @survey, now)

  // Only the selected worker's mark changes, in the build that's shown.
  claim every build: Text, name: Text {
    @doubts.retired_at(build, name)
      == if old @survey is some(last)
          and last.workers.get((old self).worker_row()) is some(selected)
          and (last.build, selected.standing.name) == (build, name) {
            if selected.advice is :retired { none } else { some(now) }
          } else {
            (old @doubts).retired_at(build, name)
          }
  }

  // A new mark has had no report yet.
  claim every build: Text, name: Text {
    retirement = @doubts.retirement_of(build, name)
    retirement is none
      or retirement == (old @doubts).retirement_of(build, name)
      or retirement == Retirement(now)
  }

  row = @worker_row()
  edit shown = @survey else return
  standing = shown.workers.get(row)?.standing else return
  if standing.is_retired {
    @doubts.unretire(shown.build, standing.name)
  } else {
    @doubts.retire(shown.build, standing.name, now)
  }

  // The worker is about to move, and may only have been selected because its row is the first.
  @chosen_worker = standing.name
  @doubts.note_stops(shown.workers, now)
  spec before = shown
  shown.set_retired(standing.name, not standing.is_retired, @doubts)
  proof survey.stays_true(before, shown, @campaign.builds[shown.build])
}

// The workers on the what-if page.
pub fn App.candidates(self) -> List<Ranking> { stopping.candidates(@survey else return []) }

pub fn App.candidate_row(self) -> Size {
  @candidates().find_where(worker => worker.standing.name == @chosen_candidate) else 0
}

pub fn App.select_candidate(edit self, row: Size) {
  @chosen_candidate = @candidates().get(row)?.standing.name
}

// Those of the build that's shown.
pub fn App.ticks(self) -> Ticks {
  shown = @survey else return Set()
  @ticks_by_build.get(shown.build) else Set()
}

pub fn App.toggle_tick(edit self) {
  claim identical(self, App { ..old self, ticks_by_build: @ticks_by_build })

  shown = @survey else return
  name = @candidates().get(@candidate_row())?.standing.name else return
  edit ticks = @ticks_by_build.get_or_insert(shown.build, Set())
  if not ticks.swap_remove(name) { ticks.add(name) }
}

pub fn App.tick_those_to_stop(edit self) {
  claim identical(self, App { ..old self, ticks_by_build: @ticks_by_build })

  shown = @survey else return
  to_stop = @candidates().filter(worker => worker.advice is :repeating | :retired)
  @ticks_by_build[shown.build] = Set.of(to_stop.map(worker => worker.standing.name))
}

pub fn App.set_limit(edit self, limit: Limit) {
  claim identical(self, App { ..old self, limit })

  @limit = limit
}

pub fn App.problem_count(self) -> Size { @status.troubles.size + @refusals.size }

// Files that can't be read come first, and then the lines that were refused, newest first.
pub fn App.problem(self, index: Size) -> Str {
  require index < @problem_count()

  @status.troubles.get(index) else @refusals.key_at(@problem_count() - 1 - index)
}

// The page of problems leaves none out.
pub proof fn every_problem_is_listed(app: App, problem: Text) {
  require app.status.troubles.has(problem) or app.refusals.has(problem)

  claim any index in 0..app.problem_count() { app.problem(index) == problem }
}
