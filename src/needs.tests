import ./wishes { Connection, RoomKind, Span }

// The kinds are named by their indexes.
fn wishes_of(counts: [Int], connections: [(Int, Int)]) -> Wishes {
  Wishes {
    kinds: List.filled_by(counts.size, i => RoomKind {
      name: "{i}",
      width: Span(1, 1),
      length: Span(1, 1),
      count: counts[i],
    }),
    connections: connections.map(((from, to)) => Connection { from: "{from}", to: "{to}" }),
  }
}

fn needs_of(kind_count: Size, connections: [(Int, Int)]) -> Needs {
  Needs.new(wishes_of(List.filled(kind_count, 1), connections))
}

fn turns_of(counts: [Int], connections: [(Int, Int)], first: Int = 0) -> List<(Int, Int)> {
  wishes = wishes_of(counts, connections)
  Needs.new(wishes).turns(wishes.kinds, first, Strategy {}).map(turn => (turn.kind, turn.up_to))
}

fn order_of(kind_count: Size, connections: [(Int, Int)], first: Int = 0) -> List<Int> {
  turns_of(List.filled(kind_count, 1), connections, first).map(turn => turn.0)
}

test "a kind is placed after one that it can attach to" {
  expect order_of(3, []) == [0, 1, 2]
  expect order_of(3, [], first: 1) == [0, 1, 2]
  expect order_of(3, [(0, 2), (2, 1)], first: 1) == [1, 2, 0]
  expect order_of(4, [(1, 3), (3, 0)]) == [0, 3, 1, 2]
  expect order_of(3, [(1, 2)]) == [0, 2, 1]
  expect order_of(3, [(1, 2), (2, 1)]) == [0, 1, 2]
}

test "a kind only waits for what it needs" {
  expect order_of(3, [(2, 0)]) == [0, 1, 2]
  expect order_of(4, [(1, 3), (3, 0), (2, 0)]) == [0, 3, 1, 2]
  expect turns_of([1, 2, 9], [(1, 2), (2, 0)]) == [(0, 1), (2, 2), (1, 2), (2, 9)]
  expect turns_of([1, 9, 2], [(1, 2), (2, 0)]) == [(0, 1), (2, 2), (1, 9)]
  expect turns_of([1, 0, 1, 1], [(1, 3), (3, 0)]) == [(0, 1), (2, 1), (3, 1)]
}

// Kind 1 is a dead end.
fn turns_with_dead_end(counts: [Int], connections: [(Int, Int)]) -> List<(Int, Int)> {
  var wishes = wishes_of(counts, connections)
  wishes.kinds[1].is_dead_end = true
  Needs.new(wishes).turns(wishes.kinds, 0, Strategy {}).map(turn => (turn.kind, turn.up_to))
}

test "a dead end waits for each kind that it shares a connection with, from either end" {
  wish = each((1, 2), (2, 1))
  expect turns_with_dead_end([1, 2, 9], [wish]) == [(0, 1), (2, 2), (1, 2), (2, 9)]
  expect turns_with_dead_end([1, 2, 9], [wish, (0, 1)]) == [(0, 1), (2, 2), (1, 2), (2, 9)]
  expect turns_with_dead_end([1, 2, 1, 1], [(3, 1), wish]) == [(0, 1), (2, 1), (3, 1), (1, 2)]
  expect turns_with_dead_end([1, 2, 2, 1], [wish, (2, 3), (3, 0)])
    == [(0, 1), (3, 1), (2, 2), (1, 2)]
}

test "no kind waits for a dead end" {
  var wishes = wishes_of([1, 1, 1, 1], [(1, 3), (3, 0)])
  wishes.kinds[3].is_dead_end = true
  expect Needs.new(wishes).turns(wishes.kinds, 0, Strategy {}).map(turn => turn.kind)
    == [0, 1, 2, 3]
}

test "in the order by connection, whole kinds follow the connections from the first" {
  wishes = wishes_of([1, 5, 2, 9], [(2, 3), (3, 0)])
  turns = Needs.new(wishes)
    .turns(wishes.kinds, 0, Strategy { order: :by_connection, bet: List.filled(4, Share.whole) })
  expect turns.map(turn => (turn.kind, turn.up_to)) == [(0, 1), (3, 9), (2, 2), (1, 5)]
}

fn order_with(shares: [Share], connections: [(Int, Int)]) -> List<Int> {
  wishes = wishes_of([1, 1, 1, 1, 1], connections)
  strategy = Strategy { order: :by_connection, bet: copy shares }
  Needs.new(wishes).turns(wishes.kinds, 0, strategy).map(turn => turn.kind)
}

test "no kind passes one that has some of its rooms, and one with none goes before the later ones" {
  hall = [(3, 0), (4, 0)]
  expect order_with([:whole, :whole, :whole, :whole, :whole], hall) == [0, 3, 4, 1, 2]
  expect order_with([:whole, :whole, :partial, :whole, :whole], hall) == [0, 1, 2, 3, 4]
  expect order_with([:whole, :partial, :whole, :whole, :whole], hall) == [0, 1, 3, 4, 2]
  expect order_with([:whole, :whole, :nothing, :whole, :whole], hall) == [0, 2, 3, 4, 1]
  expect order_with([:whole, :whole, :whole, :whole, :nothing], hall) == [0, 3, 1, 2, 4]
}

test "nor does it pass one that waits for such a kind" {
  expect order_with([:whole, :whole, :whole, :whole, :partial], [(2, 4), (4, 0)]) == [0, 1, 4, 2, 3]
}

test "a link meets the needs of both its rooms, once" {
  var needs = needs_of(2, [(0, 1), (1, 0), (1, 0)])
  needs.add_room(0)
  expect needs.met_by(1, [0]) == 2 and needs.met_by(0, [0]) == 0

  needs.add_room(1)
  expect needs.wants_link(0, 1) and needs.may_want_link(0)
  needs.add_link(0, 1)
  expect not needs.wants_link(0, 1) and needs.met_by(1, [0]) == 1
  expect not needs.may_want_link(0) and not needs.may_want_link(1)
}

test "a kind is a hub while more rooms are waiting for it than it has" {
  var needs = needs_of(3, [(1, 0), (2, 0), (2, 0), (2, 1)])
  expect needs.is_hub(0) and not needs.is_hub(1) and not needs.is_hub(2)
  needs.add_room(1)
  expect not needs.is_hub(0)
}

// Returns each leader and follower, and whether the leader's rooms each get their own.
fn pairs_of(counts: [Int], connections: [(Int, Int)], paired: Size) -> List<(Int, Int, Bool)> {
  needs = Needs.new(wishes_of(counts, connections), Set.of(List.filled_by(paired, kind => kind)))
  var pairs = List<(Int, Int, Bool)>()
  for leader in 0..counts.size {
    for follower in needs.followers_of(leader) {
      pairs.push((leader, follower.kind, follower.is_own))
    }
  }

  pairs
}

test "the earlier of two connected kinds leads the later, if both may be paired" {
  wish = each((0, 1), (1, 0))
  expect pairs_of([8, 8], [wish], 2) == [(0, 1, true)]
  expect pairs_of([8, 3], [wish], 2) == [(0, 1, false)]
  expect pairs_of([8, 8], [wish], 1).is_empty() and pairs_of([1, 1], [wish], 2).is_empty()
}

test "a hall, and the rooms along it, only lead those that they need one each of" {
  expect pairs_of([1, 3, 3], [(1, 0), (1, 2)], 3) == [(1, 2, true)]
  expect pairs_of([1, 3, 2], [(1, 0), (1, 2)], 3).is_empty()
  expect pairs_of([1, 3, 3], [(1, 0), (2, 1)], 3).is_empty()
  expect pairs_of([3, 18, 3], [(1, 0), (2, 0)], 3).is_empty()
}

test "a kind that needs another earlier one follows neither" {
  expect pairs_of([8, 8, 8], [(2, 0), (2, 1)], 3).is_empty()
}
