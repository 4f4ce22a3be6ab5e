// The panel that compares the workers, and explains the advice for the one that's selected.
import extra/term_ui as ui
import extra/tui { Style }
import ./advice { Advice }
import ./survey { Ranking }
import ./words

const columns = [
  ui.TableColumn { title: "Worker" },
  ui.TableColumn { title: "Time", width: :fixed(9), align: :right },
  ui.TableColumn { title: "Inputs/s", width: :fixed(8), align: :right },
  ui.TableColumn { title: "Reached", width: :fixed(7), align: :right },
  ui.TableColumn { title: "Alone", width: :fixed(7), align: :right },
  ui.TableColumn { title: "Once", width: :fixed(6), align: :right },
  ui.TableColumn { title: "Advice", width: :fixed(15) },
]

table badge(advice: Advice) -> (Str, tui.Color) {
  :promising => ("More time", :green)
  :untried   => ("More time: new", :cyan)
  :distinct  => ("Keep", :usual)
  :needed    => ("Keep: needed", :usual)
  :repeating => ("Stop: repeats", :red)
  :silent    => ("Check: silent", :yellow)
}

// Returns the row that's selected now.
pub fn show(workers: [Ranking], selected: Size, now: Moment) -> Size {
  var row = selected
  ui.panel(title(workers), height: :fill, padding: (1, 0), () => {
    row = ui.table_list(
      "workers",
      columns,
      workers.size,
      selected,
      (index, column) => cell(workers[index], column),
    )
    if workers.get(row) is some(worker) {
      ui.column(height: :fixed(2), () => ui.text("{worker.standing.name} {reason(worker, now)}"))
    }
  })

  row
}

// The workers to stop are at the end of the list, which may be out of sight.
fn title(workers: [Ranking]) -> Text {
  more = workers.count(worker => worker.advice is :promising | :untried)
  stop = workers.count(worker => worker.advice is :repeating)
  silent = workers.count(worker => worker.advice is :silent)
  summary =
    "{workers.size.with_noun("worker", "workers")}: {more} to give more time, {stop} to stop"
  if silent > 0 { "{summary}, {silent} to check" } else { summary }
}

fn cell(worker: Ranking, column: Size) {
  standing = worker.standing
  match column {
    0 => ui.label(standing.name)
    1 => ui.label(words.span(standing.time_spent.float_seconds()), align: :right)
    2 => ui.label(if standing.is_running { words.amount(worker.pace) } else { "-" }, align: :right)
    3 => ui.label(standing.reached.with_commas(), align: :right)
    4 => ui.label(standing.alone.with_commas(), align: :right)
    5 => ui.label(standing.once.with_commas(), align: :right)
    else => {
      (text, color) = badge(worker.advice)
      ui.label(text, style: Style { color })
    }
  }
}

// This follows the worker's name.
fn reason(worker: Ranking, now: Moment) -> Text {
  own = "{words.branches(worker.standing.alone)} that no other worker has reached"
  match worker.advice {
    :promising =>
      "has {own}. For the time it has had, it turns up rare ones at least as fast as the average."
    :untried => "hasn't run long enough to be judged. So far it has {own}."
    :distinct => "has {own}, but it turns up rare ones slowly."
    :needed => "has nothing of its own, but the other workers that carry on can't stand in for it."
    :repeating => "has only repeated workers that carry on. It could still find something, but a different strategy is a better bet."
    :silent => "shows no sign of work. Its last report is dated {words.age(worker.last_report, now)}. It has {own}."
  }
}
