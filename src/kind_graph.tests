import ./wishes { Connection, RoomKind, Span }

// Builds the graph of a list whose kinds have these counts, and are named by their indexes.
pub fn graph_of(counts: [Int], connections: [(Int, Int)], dead_end: Int? = none) -> KindGraph {
  kinds = List.filled_by(counts.size, kind => RoomKind {
    name: "{kind}",
    width: Span(1, 1),
    length: Span(1, 1),
    count: counts[kind],
    is_dead_end: kind == dead_end,
  })

  KindGraph.of(Wishes {
    kinds,
    connections: connections.map(((from, to)) => Connection { from: "{from}", to: "{to}" }),
  })
}

test "a connection counts once, and makes each kind the other's partner, unless that's a dead end" {
  graph = graph_of([1, 1, 1], [(1, 0), (1, 0), (2, 1)], dead_end: 2)
  expect graph.targets == [[], [0], [1]] and graph.partners == [[1], [0, 2], []]
}
