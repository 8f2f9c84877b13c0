import ./wishes { Connection, RoomKind, Span }

// The kinds are named by their indexes.
fn needs_of(kind_count: Size, connections: [(Int, Int)]) -> Needs {
  Needs.new(Wishes {
    kinds: List.filled_by(kind_count, i => RoomKind {
      name: "{i}",
      width: Span(1, 1),
      length: Span(1, 1),
    }),
    connections: connections.map(((from, to)) => Connection { from: "{from}", to: "{to}" }),
  })
}

test "a kind is placed after one that it can attach to" {
  expect needs_of(3, []).placing_order(0) == [0, 1, 2]
  expect needs_of(3, []).placing_order(1) == [1, 0, 2]
  expect needs_of(4, [(1, 3), (3, 0)]).placing_order(0) == [0, 3, 1, 2]
  expect needs_of(3, [(1, 2)]).placing_order(0) == [0, 2, 1]
  expect needs_of(3, [(1, 2), (2, 1)]).placing_order(0) == [0, 1, 2]
}

test "a link meets the needs of both its rooms, once" {
  var needs = needs_of(2, [(0, 1), (1, 0), (1, 0)])
  needs.add_room(0)
  expect needs.met_by(1, [0]) == 2 and needs.met_by(0, [0]) == 0

  needs.add_room(1)
  expect needs.wants_link(0, 1) and needs.may_want_link(0)
  needs.add_link(0, 1)
  expect not needs.wants_link(0, 1) and needs.met_by(1, [0]) == 1
  expect not needs.may_want_link(0) and not needs.may_want_link(1)
}

test "a kind is a hub while more rooms are waiting for it than it has" {
  var needs = needs_of(3, [(1, 0), (2, 0), (2, 0), (2, 1)])
  expect needs.is_hub(0) and not needs.is_hub(1) and not needs.is_hub(2)
  needs.add_room(1)
  expect not needs.is_hub(0)
}
