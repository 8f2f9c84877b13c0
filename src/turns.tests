import ./kind_graph { graph_of }

fn turns_in(
  graph: KindGraph,
  first: Int = 0,
  strategy: Strategy = Strategy {},
) -> List<(Int, Int)> {
  plan(graph, Pairs.new(graph, Set()), first, strategy).map(turn => (turn.kind, turn.up_to))
}

fn turns_of(counts: [Int], connections: [(Int, Int)], first: Int = 0) -> List<(Int, Int)> {
  turns_in(graph_of(counts, connections), first)
}

fn order_of(kind_count: Size, connections: [(Int, Int)], first: Int = 0) -> List<Int> {
  turns_of(List.filled(kind_count, 1), connections, first).map(turn => turn.0)
}

test "a kind is placed after one that it can attach to" {
  expect order_of(3, []) == [0, 1, 2]
  expect order_of(3, [], first: 1) == [0, 1, 2]
  expect order_of(3, [(0, 2), (2, 1)], first: 1) == [1, 2, 0]
  expect order_of(4, [(1, 3), (3, 0)]) == [0, 3, 1, 2]
  expect order_of(3, [(1, 2)]) == [0, 2, 1]
  expect order_of(3, [(1, 2), (2, 1)]) == [0, 1, 2]
}

test "a kind only waits for what it needs" {
  expect order_of(3, [(2, 0)]) == [0, 1, 2]
  expect order_of(4, [(1, 3), (3, 0), (2, 0)]) == [0, 3, 1, 2]
  expect turns_of([1, 2, 9], [(1, 2), (2, 0)]) == [(0, 1), (2, 2), (1, 2), (2, 9)]
  expect turns_of([1, 9, 2], [(1, 2), (2, 0)]) == [(0, 1), (2, 2), (1, 9)]
  expect turns_of([1, 0, 1, 1], [(1, 3), (3, 0)]) == [(0, 1), (2, 1), (3, 1)]
}

// Kind 1 is a dead end.
fn turns_with_dead_end(counts: [Int], connections: [(Int, Int)]) -> List<(Int, Int)> {
  turns_in(graph_of(counts, connections, dead_end: 1))
}

test "a dead end waits for each kind that it shares a connection with, from either end" {
  wish = each((1, 2), (2, 1))
  expect turns_with_dead_end([1, 2, 9], [wish]) == [(0, 1), (2, 2), (1, 2), (2, 9)]
  expect turns_with_dead_end([1, 2, 9], [wish, (0, 1)]) == [(0, 1), (2, 2), (1, 2), (2, 9)]
  expect turns_with_dead_end([1, 2, 1, 1], [(3, 1), wish]) == [(0, 1), (2, 1), (3, 1), (1, 2)]
  expect turns_with_dead_end([1, 2, 2, 1], [wish, (2, 3), (3, 0)])
    == [(0, 1), (3, 1), (2, 2), (1, 2)]
}

test "no kind waits for a dead end" {
  graph = graph_of([1, 1, 1, 1], [(1, 3), (3, 0)], dead_end: 3)
  expect turns_in(graph).map(turn => turn.0) == [0, 1, 2, 3]
}

test "in the order by connection, whole kinds follow the connections from the first" {
  graph = graph_of([1, 5, 2, 9], [(2, 3), (3, 0)])
  strategy = Strategy { order: :by_connection, bet: List.filled(4, Share.whole) }
  expect turns_in(graph, 0, strategy) == [(0, 1), (3, 9), (2, 2), (1, 5)]
}

fn order_with(shares: [Share], connections: [(Int, Int)]) -> List<Int> {
  strategy = Strategy { order: :by_connection, bet: copy shares }
  turns_in(graph_of([1, 1, 1, 1, 1], connections), 0, strategy).map(turn => turn.0)
}

test "no kind passes one that has some of its rooms, and one with none goes before the later ones" {
  hall = [(3, 0), (4, 0)]
  expect order_with([:whole, :whole, :whole, :whole, :whole], hall) == [0, 3, 4, 1, 2]
  expect order_with([:whole, :whole, :partial, :whole, :whole], hall) == [0, 1, 2, 3, 4]
  expect order_with([:whole, :partial, :whole, :whole, :whole], hall) == [0, 1, 3, 4, 2]
  expect order_with([:whole, :whole, :nothing, :whole, :whole], hall) == [0, 2, 3, 4, 1]
  expect order_with([:whole, :whole, :whole, :whole, :nothing], hall) == [0, 3, 1, 2, 4]
}

test "nor does it pass one that waits for such a kind" {
  expect order_with([:whole, :whole, :whole, :whole, :partial], [(2, 4), (4, 0)]) == [0, 1, 4, 2, 3]
}
