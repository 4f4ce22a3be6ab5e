import ./samples { BranchName, BuildName, Sketch, batch, minute }

fn campaign_of(reports: [Report]) -> Campaign {
  var campaign = Campaign.new()
  for each in reports { _ = campaign.add(each) }
  campaign
}

test "a branch that two workers reach is one discovery, dated by the earlier" {
  campaign = campaign_of([batch("ann", 5, [("a", 1)]), batch("bob", 2, [("a", 1), ("b", 0)])])
  branches = campaign.builds["b1"].branches
  expect branches.keys() == ["a"]
  expect branches["a"].hits == 2 and branches["a"].reached_by == [0, 1]
  expect branches["a"].first_batch.ended == minute(2)
}

test "a repeat changes nothing, however its branches are listed" {
  before = campaign_of([batch("ann", 1, [("a", 1), ("b", 2)])])
  var campaign = copy before
  expect campaign.add(batch("ann", 1, [("b", 2), ("c", 0), ("a", 1)])) == :repeated
  expect campaign.builds["b1"].branches == before.builds["b1"].branches
  expect campaign.builds["b1"].workers == before.builds["b1"].workers
}

test "a different report for the same batch conflicts" {
  first = batch("ann", 1, [("a", 1), ("b", 2)])
  var campaign = campaign_of([first])
  expect campaign.add(
    each(
      batch("ann", 1, [("a", 2), ("b", 1)]),
      Report { ..first, inputs: 1 },
      Report { ..first, took: 2m },
      Report { ..first, ended: minute(9) },
    )
  ) == :conflicting
}

test "the smallest difference makes a conflict, and not a repeat" {
  first = Report { ..batch("ann", 1, [("a", 1 << 40)]), took: 1.000001s, inputs: 23 }
  var campaign = campaign_of([first])
  expect campaign.add(
    each(
      Report { ..first, ended: first.ended + 1us },
      Report { ..first, took: first.took + 1us },
      Report { ..first, took: 10.000012s, inputs: 3 },  // the same digits, divided differently
      Report { ..first, hits: Map.of_pairs([("a", (1 << 40) + 1)]) },
      Report { ..first, hits: Map.of_pairs([("a", 1 << 40), ("", 1)]) },
    )
  ) == :conflicting
}

test "the largest counts add up exactly" {
  most = Int.max_value()
  reports = [1, 2].map(number => Report { ..batch("ann", number, [("a", most)]), inputs: most })
  build = campaign_of(reports).builds["b1"]
  expect build.branches["a"].hits == i128(most) * 2
  expect build.workers["ann"].inputs == i128(most) * 2
}

test "each build's tally is the sum of its own first reports" (sketches: List<Sketch>) {
  campaign = campaign_of(sketches.map(sketch => sketch.report()))
  for build in BuildName.all {
    var firsts = List<Report>()
    for sketch in sketches.filter(sketch => sketch.build == build) {
      next = sketch.report()
      if not firsts.any(first => first.worker == next.worker and first.batch == next.batch) {
        firsts.push(next)
      }
    }

    expect campaign.builds.has(build.name) == (firsts.size > 0)
    counted = campaign.builds.get(build.name) else continue
    for name, worker in counted.workers {
      own = firsts.filter(first => first.worker == name)
      expect worker.inputs == 6000 * own.size and worker.time_spent == 10m * own.size
      expect worker.latest.ended == own.map(first => first.ended).max()
      expect worker.started == own.map(first => first.ended - 10m).min()
    }

    for name in BranchName.all.map(branch => branch.name) {
      reaching = firsts.filter(first => (first.hits.get(name) else 0) > 0)
      expect counted.branches.has(name) == (reaching.size > 0)
      branch = counted.branches.get(name) else continue
      expect branch.hits == reaching.sum(first => first.hits[name])
      expect branch.first_batch.ended == reaching.map(first => first.ended).min()
      expect branch.reached_by.map(id => copy counted.workers.key_at(id)).sorted()
        == Set.of(reaching.map(first => first.worker)).keys().sorted()
    }
  }
}
