// Compares workers by what they alone have reached, and recommends what to do with each.
import ./reach { Reached, has_row, has_rows }
import ./standings { Standing }
import ./tally { WorkerId, are_distinct_ids }

// A worker isn't judged until it has had this long, and this share of the longest-serving one's
// time.
const shortest_trial = 5m
const trial_divisor = 10

pub type Advice =
  // Give it more time, since it turns up rare branches at least as fast as the average.
  | promising
  | untried    // Give it more time, since it's too new to judge.
  | distinct   // Keep it, since it has branches of its own.
  | needed     // Keep it, since the other workers can't stand in for it.
  | repeating  // Stop it.
  | silent     // Check on it.
  | retired    // There's nothing to do, since the user has stopped it.

// Whether this worker can be counted on in place of one that stops.
fn can_stand_in(standings: [Standing], advice: [Advice], id: WorkerId) -> Bool {
  advice[id] is :promising | :untried | :distinct | :needed and not standings[id].may_be_stopped
}

// `standings` and the result are indexed by WorkerId.
pub fn advise(standings: [Standing], reached: Reached, branches: Size) -> List<Advice> {
  proved require every standing in standings { has_rows(reached, standing.name, branches) }
  claim result.size == standings.size
  claim every id, standing in standings { agrees_with(result[id], standing) }

  // Following all of the advice at once abandons no branch, and leaves somebody testing.
  claim abandons_nothing(reached, standings, result)
  claim if result.has(:repeating) {
    any id in 0..result.size { is_stand_in(standings, result, id) }
  }

  field = Field.of(standings.filter(standing => standing.is_running))
  var advice = standings.map(standing => on_its_own_merits(standing, field))

  // How many workers can stand in, in all and for each branch.
  everyone = List.filled_by(standings.size, id => WorkerId(id))
  var in_all: Int = everyone.count(id => can_stand_in(standings, advice, id))
  var by_branch = List.filled(branches, 0)
  for done, id in everyone {
    invariant by_branch.size == branches and every row, count in by_branch {
      count == stand_ins_for(row, everyone[..done], standings, reached, advice)
    }

    if can_stand_in(standings, advice, id) { add(edit by_branch, reached[standings[id].name], 1) }
  }

  // Two workers that only repeat each other can't both stop, so they're decided one at a time.
  for id in weakest_first(standings) {
    invariant in_all == stand_ins(everyone, standings, advice)
    invariant by_branch.size == branches and every row, count in by_branch {
      count == stand_ins_for(row, everyone, standings, reached, advice)
        and (count > 0 or every other, standing in standings {
          advice[other] is not :repeating or not has_row(reached, standing.name, row)
        })
    }

    rows = reached[standings[id].name]
    itself = Int(can_stand_in(standings, advice, id))
    if advice[id] is :needed and in_all > itself and rows.all(at => by_branch[at] > itself) {
      spec before = advice
      advice[id] = :repeating
      in_all -= itself
      add(edit by_branch, rows, -itself)
      proof one_leaves(everyone, standings, before, id)
      prove every row, count in by_branch {
        count == stand_ins_for(row, everyone, standings, reached, advice)
      } by {
        // A branch's count drops just if this worker was among its stand-ins.
        one_leaves_branch(row, everyone, standings, reached, before, id)
      }
    }
  }

  advice
}

fn add(edit counts: List<Int>, positions: [Size], amount: Int) {
  proved require are_distinct_ids(positions, counts.size)
  claim counts.size == old counts.size
  claim every at, count in counts {
    count == (old counts)[at] + if positions.has(at) { amount } else { 0 }
  }

  for position in positions { counts[position] += amount }
}

spec fn stand_ins(ids: [WorkerId], standings: [Standing], advice: [Advice]) -> Int {
  ids.count(id => is_stand_in(standings, advice, id))
}

proof fn one_leaves(ids: [WorkerId], standings: [Standing], advice: [Advice], id: WorkerId) {
  require are_distinct_ids(ids, advice.size), id < advice.size

  spec after = advice.with_item_at(id, :repeating)
  claim stand_ins(ids, standings, after)
    == stand_ins(ids, standings, advice) - Int(ids.has(id) and is_stand_in(standings, advice, id))
}

spec fn stand_ins_for(
  row: Size,
  ids: [WorkerId],
  standings: [Standing],
  reached: Reached,
  advice: [Advice],
) -> Int {
  ids.count(id => is_stand_in(standings, advice, id) and has_row(reached, standings[id].name, row))
}

proof fn one_leaves_branch(
  row: Size,
  ids: [WorkerId],
  standings: [Standing],
  reached: Reached,
  advice: [Advice],
  id: WorkerId,
) {
  require are_distinct_ids(ids, advice.size), id < advice.size

  spec after = advice.with_item_at(id, :repeating)
  spec leaves =
    ids.has(id) and is_stand_in(standings, advice, id) and has_row(reached, standings[id].name, row)
  claim stand_ins_for(row, ids, standings, reached, after)
    == stand_ins_for(row, ids, standings, reached, advice) - Int(leaves)
}

pub spec fn agrees_with(advice: Advice, standing: Standing) -> Bool {
  (advice is :retired) == standing.is_retired
    and (advice is :silent) == (not standing.is_running and not standing.is_retired)
}

// The claims' own account of `can_stand_in`.
pub spec fn is_stand_in(standings: [Standing], advice: [Advice], id: WorkerId) -> Bool {
  advice.get(id) is some(given)
    and given is not :repeating | :silent | :retired
    and standings.get(id) is some(standing)
    and not standing.may_be_stopped
}

pub spec fn abandons_nothing(reached: Reached, standings: [Standing], advice: [Advice]) -> Bool {
  every id, standing in standings {
    every row: Size {
      if advice.get(id) == :repeating and has_row(reached, standing.name, row) {
        any other, stand_in in standings {
          is_stand_in(standings, advice, other) and has_row(reached, stand_in.name, row)
        }
      }
    }
  }
}

// What a worker is measured against: the running workers' totals, and the length of a fair trial.
type Field { once: F64, micros: F64, trial: Duration }

fn Field.of(running: [Standing]) -> Field {
  longest = running.map(standing => standing.time_spent).max() else 0s
  Field {
    once: running.sum(standing => F64(standing.once)),
    micros: running.sum(standing => F64(standing.time_spent.micros())),
    trial: max(shortest_trial, longest / trial_divisor),
  }
}

fn on_its_own_merits(standing: Standing, field: Field) -> Advice {
  claim agrees_with(result, standing)
  claim result is not :repeating

  if standing.is_retired { return :retired }
  if not standing.is_running { return :silent }
  if is_promising(standing, field) { return :promising }
  if standing.time_spent < field.trial { return :untried }
  if standing.alone > 0 { :distinct } else { :needed }
}

// The branches that a worker saw once, in the time that it spent, estimate its rate of discovery.
fn is_promising(standing: Standing, field: Field) -> Bool {
  standing.once > 0
    and F64(standing.once) * field.micros >= field.once * F64(standing.time_spent.micros())
}

// Of two that reached as much, the weaker is the one that started first. Unlike the time that each
// has spent, that doesn't change when one is stopped. Names settle a tie, so that the advice
// doesn't depend on the order that reports arrived in.
fn weakest_first(standings: [Standing]) -> List<WorkerId> {
  var ids = List.filled_by(standings.size, id => WorkerId(id))
  ids.sort_by(id => standings[id].name[..])
  ids.reverse()
  ids.sort_by(id => (standings[id].reached, standings[id].started))
  ids
}
