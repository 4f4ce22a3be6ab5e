// The page that shows when branches were discovered, and who has reached them.
import extra/term_ui as ui
import extra/tui { Style }
import ./names
import ./survey { Discovery, Survey }
import ./words

const columns = [
  ui.TableColumn { title: "Branch", width: :weighted(2) },
  ui.TableColumn { title: "Discovered", width: :fixed(13), align: :right },
  ui.TableColumn { title: "Hits", width: :fixed(6), align: :right },
  ui.TableColumn { title: "Reached by" },
]

// Shows just the branches that `worker` alone has reached, if there's one. Returns the row that's
// selected now.
pub fn show(survey: Survey, worker: Text?, selected: Size, now: Moment) -> Size {
  var shown = List<read Discovery>(), row = selected
  for discovery in survey.discoveries {
    if worker is none or discovery.only_worker == worker { shown.push(discovery) }
  }

  chart(shown.map(discovery => discovery.at), survey.started, survey.as_of, now)
  whose = if worker is some(name) { " that only {name} has reached" } else { "" }
  ui.panel(
    "{words.branches(shown.size)}{whose}, newest first",
    height: :fill,
    padding: (1, 0),
    () => {
      row = ui.table_list(
        "branches",
        columns,
        shown.size,
        selected,
        (index, column) => cell(shown[index], column, now),
      )
    },
  )

  row
}

fn cell(discovery: Discovery, column: Size, now: Moment) {
  match column {
    0 => names.show(discovery.branch)
    1 => ui.label(words.age(discovery.at, now), align: :right)
    2 => {
      style = Style { color: if discovery.hits <= 2 { :green } else { :usual } }
      ui.label(words.amount(F64(discovery.hits)), style: style, align: :right)
    }
    else => if discovery.only_worker is some(name) {
      names.show(name)
    } else {
      ui.label("{discovery.workers} workers")
    }
  }
}

// The first batch finds far more than any other, and would flatten the rest on a linear scale.
fn chart(times: [Moment], from: Moment, to: Moment, now: Moment) {
  ui.panel("New branches over time, on a log scale", height: :fit, padding: (1, 0), () => {
    ui.with_size(height: :fixed(5), (width, _) => {
      heights = histogram(times, from, to, width)
        .map(count => Size((100.0 * F64(count).log1p()).to_int_clamped(0)))
      ui.sparkline(heights, style: Style { color: :cyan }, height: :fill)
    })

    ui.row(() => {
      ui.label(words.age(from, now), style: Style { dim: true })
      ui.label(words.age(to, now), style: Style { dim: true }, align: :right, width: :fill)
    })
  })
}

// Counts the times in each of `bars` equal periods. Each period includes its end, since a branch is
// dated by the end of its batch.
fn histogram(times: [Moment], from: Moment, to: Moment, bars: Size) -> List<Size> {
  var counts = List.filled(bars, Size(0))
  for time in times {
    if bars > 0 and from < time <= to {
      counts[Int((i128((time - from).micros()) * bars - 1) / (to - from).micros())] += 1
    }
  }

  counts
}

test "each time is counted in its period, and one in the future in none" {
  start = Moment.epoch()
  times = [1us, 1h, 61m, 4h, 5h].map(offset => start + offset)
  expect histogram(times, start, start + 4h, 4) == [2, 1, 0, 1]
  expect histogram(times, start, start, 2) == [0, 0]
}
