// The panel that compares the workers, and explains the advice for the one that's selected.
import extra/term_ui as ui
import extra/tui { Style }
import ./advice { Advice }
import ./fit { Room }
import ./names
import ./ranking { Ranking }
import ./words

const time_width = 9

table Column | title: Str | width: ui.Length   | align: ui.Align {
  worker     | "Worker"   | :fill              | :left
  time       | "Time"     | :fixed(time_width) | :right
  pace       | "Inputs/s" | :fixed(8)          | :right
  reached    | "Reached"  | :fixed(7)          | :right
  alone      | "Alone"    | :fixed(7)          | :right
  once       | "Once"     | :fixed(6)          | :right
  advice     | "Advice"   | :fixed(15)         | :left
}

// Below this width, some columns give up their room to the workers' names.
const full_width = 72

const reason_rows = 2

pub table badge(advice: Advice) -> (Str, tui.Color) {
  :promising => ("More time", :green)
  :untried   => ("More time: new", :cyan)
  :distinct  => ("Keep", :usual)
  :needed    => ("Keep: needed", :usual)
  :repeating => ("Stop: repeats", :red)
  :silent    => ("Check: silent", :yellow)
  :retired   => ("Retired", :usual)
}

// Returns the row that's selected now.
pub fn show(workers: [Ranking], selected: Size, now: Moment, room: Room) -> Size {
  var row = selected
  ui.panel(title(workers, room.panel_width()), height: :fill, padding: (1, 0), () => {
    ui.with_size((width, rows) => {
      columns =
        Column.all.filter(column => width >= full_width or column is not :time | :pace | :once)
      headings = columns.map(column => ui.TableColumn {
        title: column.title,
        width: column.width,
        align: column.align,
      })

      row = ui.table_list(
        "workers",
        headings,
        workers.size,
        selected,
        (index, at) => cell(workers[index], columns[at]),
      )
      if rows >= fit.least_table_rows + reason_rows and workers.get(row) is some(worker) {
        text = abridged(worker.standing.name, reason(worker, now), width)
        ui.column(height: :fixed(reason_rows), () => ui.text(text))
      }
    })
  })

  row
}

// The workers to stop are near the end of the list, which may be out of sight.
fn title(workers: [Ranking], width: Size) -> Text {
  more = workers.count(worker => worker.advice is :promising | :untried)
  stop = workers.count(worker => worker.advice is :repeating)
  silent = workers.count(worker => worker.advice is :silent)
  retired = workers.count(worker => worker.advice is :retired)
  var rest = "{stop} to stop"
  if silent > 0 { rest.add(", {silent} to check") }
  if retired > 0 { rest.add(", {retired} retired") }
  all = workers.size.with_noun("worker", "workers")
  fit.first_within(width, ["{all}: {more} to give more time, {rest}", "{all}: {rest}", rest])
}

fn cell(worker: Ranking, column: Column) {
  claim if column is :worker {
    names.show(worker.standing.name) called
  } else {
    ui.label.calls.size == 1
  }

  claim before ui.label(text, _, _, _, _) {
    match column {
      :worker => names.stands_for(text, worker.standing.name)
      :reached => gives_count(text, worker.standing.reached, exact_up_to: 999_999)
      :alone => gives_count(text, worker.standing.alone, exact_up_to: 999_999)
      :once => gives_count(text, worker.standing.once, exact_up_to: 99_999)
      :advice => text.starts_with("Stop") == (worker.advice is :repeating)
        and (text == "Retired") == (worker.advice is :retired)
      :time | :pace => true
    }
  }

  standing = worker.standing
  (verdict, color) = badge(worker.advice)
  text: Text = match column {
    :worker => return names.show(standing.name)
    :time => fit.span(time_width, standing.time_spent.float_seconds())
    :pace => if standing.is_running { words.amount(standing.pace) } else { "-" }
    :reached => count_in(column, standing.reached)
    :alone => count_in(column, standing.alone)
    :once => count_in(column, standing.once)
    :advice => verdict
  }

  ui.label(
    text,
    style: Style { color: if column is :advice { color } else { :usual } },
    align: column.align,
  )
}

spec fn gives_count(text: Str, count: Size, exact_up_to: Int) -> Bool {
  text == if count <= exact_up_to { count.with_commas() } else { words.amount(F64(count)) }
}

fn count_in(column: Column, count: Size) -> Text {
  exact = count.with_commas()
  if column.has_room_for(exact) { exact } else { words.amount(F64(count)) }
}

fn Column.has_room_for(self, figure: Str) -> Bool { @width is :fixed(room) and figure.size <= room }

// The name, and as many whole clauses of the reason as fit.
fn abridged(name: Str, reason: Str, width: Size) -> Text {
  var clauses = reason.trim_suffix(".")
  while fit.rows_for("{name} {clauses}.", width) > reason_rows {
    shorter =
      [". ", ", but "].map(joint => clauses.cut_last_text(joint)).filter(cut => cut.1 is not none)
    clauses = shorter.map(cut => cut.0).max_by(start => start.size) else return name
  }

  "{name} {clauses}."
}

// This follows the worker's name.
fn reason(worker: Ranking, now: Moment) -> Text {
  own = "{words.branches(worker.standing.alone)} that no other worker has reached"
  match worker.advice {
    :promising =>
      "has {own}. For the time it has had, it turns up rare ones at least as fast as the average."
    :untried => "hasn't run long enough to be judged. So far it has {own}."
    :distinct => "has {own}, but it turns up rare ones slowly."
    :needed => "has nothing of its own, but the other workers that carry on can't stand in for it."
    :repeating => "has only repeated workers that carry on. It could still find something, but a different strategy is a better bet."
    :silent => "shows no sign of work. Its last report is dated {words.age(worker.standing.last_report, now)}. It has {own}."
    :retired => "is a worker that you retired. Its reports still count. It has {own}."
  }
}
