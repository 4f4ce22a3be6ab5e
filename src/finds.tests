import random
import ./report { Report }
import ./samples { Sketch, batch }

// Each find reaches `width` branches that nothing else does.
fn one_worker(finds_by_batch: [Int], width: Int) -> Tally {
  var counted = Tally.new()
  for number, count in finds_by_batch {
    hits = Map.of_pairs(List.filled_by(count * width, index => ("{number}:{index}", Count(1))))
    _ = counted.add(Report { ..batch("ann", number, []), hits })
  }

  counted
}

test "a dozen branches in one batch of many are one find" {
  expect estimate(one_worker([0, 0, 0, 1, 0, 0, 0, 0], 12)) == [1]
}

test "if every batch has some, each branch counts" { expect estimate(one_worker([3, 2], 1)) == [5] }

test "it comes close to the true number, however many branches each find reaches" {
  var rng = random.new(1), finds_by_batch = List.filled(200, 0)
  truth = each(10, 60, 200)
  for _ in 0..truth { finds_by_batch[rng.below(200)] += 1 }
  expect (estimate(one_worker(finds_by_batch, each(1, 8)))[0] - truth).abs() <= truth / 10
}

test "there's a find for each batch that has such a branch, and at most one for each branch" (
  sketches: List<Sketch>,
) {
  var counted = Tally.new()
  reports = sketches.map(sketch => sketch.report()).filter(next => counted.add(next) is :counted)
  singles = counted.branches.filter((_, branch) => branch.hits == 1).keys()
  batches = reports.count(next => singles.any(name => next.hits.get(name) == 1))
  expect batches <= estimate(counted).sum() <= singles.size
}
