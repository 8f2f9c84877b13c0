import ./kind_graph { graph_of }

// Returns each leader and follower, and whether the leader's rooms each get their own.
fn pairs_of(counts: [Int], connections: [(Int, Int)], paired: Size) -> List<(Int, Int, Bool)> {
  planned = Pairs.new(graph_of(counts, connections), Set.of(List.filled_by(paired, kind => kind)))
  var found = List<(Int, Int, Bool)>()
  for leader in 0..counts.size {
    for follower in planned.followers_of(leader) {
      found.push((leader, follower.kind, follower.is_own))
    }
  }

  found
}

test "the earlier of two connected kinds leads the later, if both may be paired" {
  wish = each((0, 1), (1, 0))
  expect pairs_of([8, 8], [wish], 2) == [(0, 1, true)]
  expect pairs_of([8, 3], [wish], 2) == [(0, 1, false)]
  expect pairs_of([8, 8], [wish], 1).is_empty() and pairs_of([1, 1], [wish], 2).is_empty()
}

test "a hall, and the rooms along it, only lead those that they need one each of" {
  expect pairs_of([1, 3, 3], [(1, 0), (1, 2)], 3) == [(1, 2, true)]
  expect pairs_of([1, 3, 2], [(1, 0), (1, 2)], 3).is_empty()
  expect pairs_of([1, 3, 3], [(1, 0), (2, 1)], 3).is_empty()
  expect pairs_of([3, 18, 3], [(1, 0), (2, 0)], 3).is_empty()
}

test "a kind that needs another earlier one follows neither" {
  expect pairs_of([8, 8, 8], [(2, 0), (2, 1)], 3).is_empty()
}
