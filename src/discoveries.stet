// The page that shows when branches were discovered, and who has reached them.
import extra/term_ui as ui
import extra/tui { Style }
import ./fit { Room }
import ./names
import ./stopping { Ticks }
import ./survey { Discovery, Survey }
import ./words

// Shows just the branches that `worker` alone has reached, if there's one. Returns the row that's
// selected now.
pub fn show(survey: Survey, worker: Text?, selected: Size, now: Moment, room: Room) -> Size {
  var shown = List<read Discovery>()
  for discovery in survey.discoveries {
    if worker is none or discovery.only_worker == worker { shown.push(discovery) }
  }

  endings: List<Text> = if worker is some(name) {
    [" that only {name} has reached", " only from {name}"]
  } else {
    [""]
  }

  list(survey, shown, endings, selected, now, room, age_width: 13)
}

// The same, for the branches that stopping the ticked workers would leave behind.
pub fn show_left_behind(
  survey: Survey,
  ticks: Ticks,
  selected: Size,
  now: Moment,
  room: Room,
) -> Size {
  var shown = List<read Discovery>()
  for at, is_left in stopping.left_behind(survey, ticks) {
    if is_left { shown.push(survey.discoveries[at]) }
  }

  // There's room for a time in the future, as long as "2.5 days from now".
  list(survey, shown, [" that would be left behind"], selected, now, room, age_width: 17)
}

// `endings` has the ways to say which branches these are, longest first.
fn list(
  survey: Survey,
  shown: [read Discovery],
  endings: [Text],
  selected: Size,
  now: Moment,
  room: Room,
  age_width: Size,
) -> Size {
  var row = selected
  columns = [
    ui.TableColumn { title: "Branch", width: :weighted(2) },
    ui.TableColumn { title: "Discovered", width: :fixed(age_width), align: :right },
    ui.TableColumn { title: "Hits", width: :fixed(6), align: :right },
    ui.TableColumn { title: "Reached by" },
  ]

  titles = endings.map(ending => "{words.branches(shown.size)}{ending}")
  chart(shown.map(discovery => discovery.at), survey.started, survey.as_of, now)
  ui.panel(
    fit.first_within(room.panel_width(), ["{titles[0]}, newest first"] + titles),
    height: :fill,
    padding: (1, 0),
    () => {
      row = ui.table_list(
        "branches",
        columns,
        shown.size,
        selected,
        (index, column) => cell(shown[index], column, now, age_width),
      )
    },
  )

  row
}

fn cell(discovery: Discovery, column: Size, now: Moment, age_width: Size) {
  match column {
    0 => names.show(discovery.branch)
    1 => {
      age = words.age(discovery.at, now)
      ahead = age.replace("from now", "ahead")
      shortest = ahead.replace("days", "d").replace("years", "y")
      ui.label(fit.first_within(age_width, [age, ahead, shortest]), align: :right)
    }
    2 => {
      style = Style { color: if discovery.hits <= 2 { :green } else { :usual } }
      ui.label(words.amount(F64(discovery.hits)), style: style, align: :right)
    }
    else => if discovery.only_worker is some(name) {
      names.show(name)
    } else {
      wordings = ["{discovery.workers} workers", "{discovery.workers}"]
      ui.with_size(height: :fixed(1), (width, _) => ui.label(fit.first_within(width, wordings)))
    }
  }
}

// The first batch finds far more than any other, and would flatten the rest on a linear scale.
fn chart(times: [Moment], from: Moment, to: Moment, now: Moment) {
  ui.panel("New branches over time, on a log scale", height: :fit, padding: (1, 0), () => {
    ui.with_size(height: :fixed(5), (width, _) => {
      heights = histogram(times, from, to, width)
        .map(count => Size((100.0 * F64(count).log1p()).to_int_clamped(0)))
      ui.sparkline(heights, style: Style { color: :cyan }, height: :fill)
    })

    ui.row(() => {
      ui.label(words.age(from, now), style: Style { dim: true })
      ui.label(words.age(to, now), style: Style { dim: true }, align: :right, width: :fill)
    })
  })
}

// Counts the times in each of `bars` equal periods. Each period includes its end, since a branch is
// dated by the end of its batch.
fn histogram(times: [Moment], from: Moment, to: Moment, bars: Size) -> List<Size> {
  var counts = List.filled(bars, Size(0))
  for time in times {
    if bars > 0 and from < time <= to {
      counts[Int((i128((time - from).micros()) * bars - 1) / (to - from).micros())] += 1
    }
  }

  counts
}

test "each time is counted in its period, and one in the future in none" {
  start = Moment.epoch()
  times = [1us, 1h, 61m, 4h, 5h].map(offset => start + offset)
  expect histogram(times, start, start + 4h, 4) == [2, 1, 0, 1]
  expect histogram(times, start, start, 2) == [0, 0]
}
