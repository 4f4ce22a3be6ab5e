// An index of who has reached what, by the rows of timeline.stet's list. With it, the advice and
// the what-if page need no tally, which may have moved on during a backlog.
import ./history { has_reached }
import ./standings { Standing }
import ./tally { Tally, WorkerId, are_distinct_ids }
import ./timeline { Discovery }

// The rows of each worker's branches, by its name.
pub type Reached = Map<Text, List<Size>>

// Gives each worker's branches by their rows in `order`.
pub fn by_each_worker(tally: Tally, by_id: [Standing], order: [Size]) -> Reached {
  proved require every at in order { at < tally.branches.size }
  claim every id, name in tally.workers.keys() {
    result.get(name) is some(rows) and are_rows_of(rows, id, tally, order, order.size)
  }

  var lists = List.filled(tally.workers.size, List<Size>())
  for id, standing in by_id {
    invariant lists.size == tally.workers.size and every rows in lists { rows.is_empty() }

    lists[id].reserve(standing.reached)
  }

  for row, at in order {
    invariant lists.size == tally.workers.size
    invariant every id, rows in lists { are_rows_of(rows, id, tally, order, row) }

    ids = tally.branches.value_at(at).reached_by
    spec before = lists
    for done, id in ids {
      invariant lists.size == before.size
      invariant every other, rows in lists {
        rows == if ids[..done].has(other) { before[other] + [row] } else { before[other] }
      }

      lists[id].push(row)
    }
  }

  spec all = lists
  var by_name = Map<Text, List<Size>>()
  for id, rows in take lists {
    invariant every done, name in tally.workers.keys() {
      done >= id or by_name.get(name) == all[done]
    }

    by_name[tally.workers.key_at(id)] = rows
  }

  by_name
}

// This worker has a list, in which no branch comes twice.
pub spec fn has_rows(reached: Reached, worker: Text, branches: Int) -> Bool {
  reached.get(worker) is some(rows) and are_distinct_ids(rows, branches)
}

pub spec fn has_row(reached: Reached, worker: Text, row: Size) -> Bool {
  reached.get(worker) is some(rows) and rows.has(row)
}

// Each worker has the rows of just those branches that are in its reports.
pub spec fn says_who_reached(reached: Reached, discoveries: [Discovery], tally: Tally) -> Bool {
  every name in tally.workers.keys() {
    reached.get(name) is some(rows) and every row, discovery in discoveries {
      rows.has(row) == has_reached(tally.reports, name, discovery.branch)
    }
  }
}

// Of the rows before `end`, it has those whose branch this worker has reached.
spec fn are_rows_of(rows: [Size], id: WorkerId, tally: Tally, order: [Size], end: Int) -> Bool {
  are_distinct_ids(rows, end) and every row, at in order {
    at < tally.branches.size
      and rows.has(row) == (row < end and tally.branches.values()[at].reached_by.has(id))
  }
}
