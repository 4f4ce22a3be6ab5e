// The page that shows when branches were discovered, and who has reached them.
import extra/term_ui as ui
import extra/tui { Style }
import ./fit { Room }
import ./names
import ./stopping { Ticks }
import ./survey { Survey }
import ./timeline { Discovery }
import ./words

const age_width = 13

// This has room for a time in the future, as long as "2.5 days from now".
const wide_age_width = 17

table Column | title: Str   | width: ui.Length       | align: ui.Align {
  branch     | "Branch"     | :weighted(2)           | :left
  age        | "Discovered" | :fixed(age_width)      | :right
  wide_age   | "Discovered" | :fixed(wide_age_width) | :right
  hits       | "Hits"       | :fixed(6)              | :right
  reached_by | "Reached by" | :fill                  | :left
}

const usual_columns: [Column] = [:branch, :age, :hits, :reached_by]
const left_behind_columns: [Column] = [:branch, :wide_age, :hits, :reached_by]

// Shows just the branches that `worker` alone has reached, if there's one. Returns the row that's
// selected now.
pub fn show(survey: Survey, worker: Text?, selected: Size, now: Moment, room: Room) -> Size {
  var shown = List<read Discovery>()
  for discovery in survey.discoveries {
    if worker is none or discovery.only_worker == worker { shown.push(discovery) }
  }

  endings: List<Text> = if worker is some(name) {
    [" that only {name} has reached", " only from {name}"]
  } else {
    [""]
  }

  list(survey, shown, usual_columns, endings, selected, now, room)
}

// The same, for the branches that stopping the ticked workers would leave behind.
pub fn show_left_behind(
  survey: Survey,
  ticks: Ticks,
  selected: Size,
  now: Moment,
  room: Room,
) -> Size {
  var shown = List<read Discovery>()
  for at, is_left in stopping.left_behind(survey, ticks) {
    if is_left { shown.push(survey.discoveries[at]) }
  }

  list(survey, shown, left_behind_columns, [" that would be left behind"], selected, now, room)
}

// `endings` has the ways to say which branches these are, longest first.
fn list(
  survey: Survey,
  shown: [read Discovery],
  columns: [Column],
  endings: [Text],
  selected: Size,
  now: Moment,
  room: Room,
) -> Size {
  var row = selected
  headings = columns.map(column => ui.TableColumn {
    title: column.title,
    width: column.width,
    align: column.align,
  })

  titles = endings.map(ending => "{words.branches(shown.size)}{ending}")
  chart(shown.map(discovery => discovery.at), survey.started, survey.as_of, now)
  ui.panel(
    fit.first_within(room.panel_width(), ["{titles[0]}, newest first"] + titles),
    height: :fill,
    padding: (1, 0),
    () => {
      row = ui.table_list(
        "branches",
        headings,
        shown.size,
        selected,
        (index, at) => cell(shown[index], columns[at], now),
      )
    },
  )

  row
}

fn cell(discovery: Discovery, column: Column, now: Moment) {
  match column {
    :branch => names.show(discovery.branch)
    :age => ui.label(fit.age(age_width, discovery.at, now), align: :right)
    :wide_age => ui.label(fit.age(wide_age_width, discovery.at, now), align: :right)
    :hits => {
      style = Style { color: if discovery.hits <= 2 { :green } else { :usual } }
      ui.label(words.amount(F64(discovery.hits)), style: style, align: :right)
    }
    :reached_by => if discovery.only_worker is some(name) {
      names.show(name)
    } else {
      wordings = ["{discovery.workers} workers", "{discovery.workers}"]
      ui.with_size(height: :fixed(1), (width, _) => ui.label(fit.first_within(width, wordings)))
    }
  }
}

// The first batch finds far more than any other, and would flatten the rest on a linear scale.
fn chart(times: [Moment], from: Moment, to: Moment, now: Moment) {
  ui.panel("New branches over time, on a log scale", height: :fit, padding: (1, 0), () => {
    ui.with_size(height: :fixed(5), (width, _) => {
      heights = histogram(times, from, to, width)
        .map(count => Size((100.0 * F64(count).log1p()).to_int_clamped(0)))
      ui.sparkline(heights, style: Style { color: :cyan }, height: :fill)
    })

    ui.row(() => {
      ui.label(words.age(from, now), style: Style { dim: true })
      ui.label(words.age(to, now), style: Style { dim: true }, align: :right, width: :fill)
    })
  })
}

// Counts the times in each of `bars` equal periods. Each period includes its end, since a branch is
// dated by the end of its batch.
fn histogram(times: [Moment], from: Moment, to: Moment, bars: Size) -> List<Size> {
  var counts = List.filled(bars, Size(0))
  for time in times {
    if bars > 0 and from < time <= to {
      counts[Int((i128((time - from).micros()) * bars - 1) / (to - from).micros())] += 1
    }
  }

  counts
}

test "each time is counted in its period, and one in the future in none" {
  start = Moment.epoch()
  times = [1us, 1h, 61m, 4h, 5h].map(offset => start + offset)
  expect histogram(times, start, start + 4h, 4) == [2, 1, 0, 1]
  expect histogram(times, start, start, 2) == [0, 0]
}
