// Lists a build's branches in the order that they were discovered, newest first. A branch's
// position in that list is called its row.
import ./history { times_seen }
import ./tally { Tally, Total }

pub data Discovery { branch: Text, at: Moment, hits: Total, workers: Size, only_worker: Text? }

// Returns the positions of the tally's branches.
pub fn newest_first(tally: Tally) -> List<Size> {
  claim is_permutation(result, range_list(0, tally.branches.size))

  var order = List.filled_by(tally.branches.size, at => Size(at))
  order.sort_by(
    at => (
      Moment.epoch() - tally.branches.value_at(at).first_batch.ended,
      tally.branches.key_at(at)[..],
    )
  )
  order
}

pub fn list_discoveries(tally: Tally, order: [Size]) -> List<Discovery> {
  proved require is_permutation(order, range_list(0, tally.branches.size))
  claim lists_each_branch(result, tally)
  claim follows(result, order, tally)

  spec names = tally.branches.keys()
  found = order.map(at => {
    branch = tally.branches.value_at(at)
    Discovery {
      branch: tally.branches.key_at(at),
      at: branch.first_batch.ended,
      hits: branch.hits,
      workers: branch.reached_by.size,
      only_worker: if branch.reached_by is [id] { tally.workers.key_at(id) } else { none },
    }
  })

  proof permutation_map(order, range_list(0, names.size), at => names.get(at) else "")
  prove range_list(0, names.size).map(at => names.get(at) else "") == names
  prove found.map(discovery => discovery.branch) == order.map(at => names.get(at) else "")
  found
}

// Each branch is listed once, with the hits of all the workers.
pub spec fn lists_each_branch(discoveries: [Discovery], tally: Tally) -> Bool {
  is_permutation(discoveries.map(discovery => discovery.branch), tally.branches.keys())
    and every discovery in discoveries {
      discovery.hits == times_seen(tally.reports, discovery.branch)
    }
}

spec fn follows(discoveries: [Discovery], order: [Size], tally: Tally) -> Bool {
  discoveries.size == order.size and every row, at in order {
    at < tally.branches.size and discoveries[row].branch == tally.branches.keys()[at]
  }
}
