// Estimates how many inputs reached the branches that were seen once.
//
// An input that gets into new code often reaches a dozen branches there. Counting those as a dozen
// finds would promise the next one a dozen times too soon. Reports don't say which input reached
// what, but branches in different batches came from different inputs, and the share of batches that
// have any says how often two finds would fall in one batch by chance.
import ./report { Count }
import ./tally { Tally, Total }

// One worker's branches that were seen once, and the inputs in each batch that has any, by number.
type Singles { branches: Size = 0, batches: Map<Int, Count> = Map() }

// The result is indexed by WorkerId.
pub fn estimate(tally: Tally) -> List<Size> {
  var by_worker = List.filled(tally.workers.size, Singles {})
  for _, branch in tally.branches {
    if branch.hits == 1 and branch.reached_by is [id] {
      by_worker[id].branches += 1
      by_worker[id].batches[branch.first_batch.number] = branch.first_batch.inputs
    }
  }

  // Workers find things at different rates, so each is estimated by itself.
  List.filled_by(by_worker.size, id => by_worker[id].finds(tally.workers.value_at(id).inputs))
}

fn Singles.finds(self, all_inputs: Total) -> Size {
  if @batches.is_empty() { return 0 }
  var inputs: Total = 0
  for _, count in @batches { inputs += count }

  // If finds come at random, and this share of batches has any, each of those has this many on
  // average. It's infinite if they all do, and then the branches are the only limit.
  share = F64(inputs) / F64(all_inputs)
  per_batch = -(-share).log1p() / share
  (per_batch * F64(@batches.size)).round().to_int_clamped(0, Int(min(i128(@branches), inputs)))
}
