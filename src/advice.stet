// Compares workers by what they alone have reached, and recommends what to do with each.
import ./standings { Standing }
import ./tally { Branch, WorkerId }

// A worker isn't judged until it has had this long, and this share of the longest-serving one's
// time.
const shortest_trial = 5m
const trial_divisor = 10

pub type Advice =
  // Give it more time, since it turns up rare branches at least as fast as the average.
  | promising
  | untried    // Give it more time, since it's too new to judge.
  | distinct   // Keep it, since it has branches of its own.
  | needed     // Keep it, since the other workers that carry on can't stand in for it.
  | repeating  // Stop it.
  | silent     // Check on it.

// Whether this worker can be counted on in place of one that stops.
fn can_stand_in(standings: [Standing], advice: [Advice], id: WorkerId) -> Bool {
  advice[id] is :promising | :untried | :distinct | :needed and not standings[id].may_be_stopped
}

// `standings` and the result are indexed by WorkerId.
pub fn advise(branches: Map<Text, Branch>, standings: [Standing]) -> List<Advice> {
  claim result.size == standings.size
  claim every id, standing in standings { (result[id] is :silent) == not standing.is_running }

  // Following all of the advice at once abandons no branch, and leaves somebody testing.
  claim abandons_nothing(branches, standings, result)
  claim if result.has(:repeating) {
    any id in 0..result.size { carries_on(standings, result, id) }
  }

  var advice = standings.map(standing => on_its_own_merits(standing, standings))

  // Two workers that only repeat each other can't both stop, so they're decided one at a time.
  for id in weakest_first(standings) {
    if advice[id] is :needed and others_stand_in(branches, standings, advice, id) {
      advice[id] = :repeating
    }
  }

  advice
}

pub spec fn carries_on(standings: [Standing], advice: [Advice], id: WorkerId) -> Bool {
  advice.get(id) is some(given)
    and given is not :repeating | :silent
    and standings.get(id) is some(standing)
    and not standing.may_be_stopped
}

pub spec fn abandons_nothing(
  branches: Map<Text, Branch>,
  standings: [Standing],
  advice: [Advice],
) -> Bool {
  every _, branch in branches {
    if branch.reached_by.any(id => advice.get(id) == :repeating) {
      branch.reached_by.any(id => carries_on(standings, advice, id))
    }
  }
}

fn on_its_own_merits(standing: Standing, all: [Standing]) -> Advice {
  claim (result is :silent) == not standing.is_running
  claim result is not :repeating

  if not standing.is_running { return :silent }
  running = all.filter(other => other.is_running)
  if is_promising(standing, running) { return :promising }
  if running.any(other => standing.time_spent < fair_trial_beside(other)) { return :untried }
  if standing.alone > 0 { :distinct } else { :needed }
}

// The branches that a worker saw once, in the time that it spent, estimate its rate of discovery.
fn is_promising(standing: Standing, running: [Standing]) -> Bool {
  all_once = running.sum(other => F64(other.once))
  all_time = running.sum(other => F64(other.time_spent.micros()))
  standing.once > 0
    and F64(standing.once) * all_time >= all_once * F64(standing.time_spent.micros())
}

fn fair_trial_beside(other: Standing) -> Duration {
  max(shortest_trial, other.time_spent / trial_divisor)
}

// Of two that reached as much, the weaker is the one that started first. Unlike the time that each
// has spent, that doesn't change when one is stopped. Names settle a tie, so that the advice
// doesn't depend on the order that reports arrived in.
fn weakest_first(standings: [Standing]) -> List<WorkerId> {
  var ids = List.filled_by(standings.size, id => WorkerId(id))
  ids.sort_by(id => standings[id].name[..])
  ids.reverse()
  ids.sort_by(id => (standings[id].reached, standings[id].started))
  ids
}

fn others_stand_in(
  branches: Map<Text, Branch>,
  standings: [Standing],
  advice: [Advice],
  id: WorkerId,
) -> Bool {
  everyone = List.filled_by(advice.size, other => WorkerId(other))
  everyone.any(other => other != id and can_stand_in(standings, advice, other))
    and branches.all((_, branch) => {
      branch.reached_by.any(other => other != id and can_stand_in(standings, advice, other))
        or not branch.reached_by.has(id)
    })
}
