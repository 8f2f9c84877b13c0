import ./kind_graph { graph_of }

test "a link meets the needs of both its rooms, once" {
  graph = graph_of([1, 1], [(0, 1), (1, 0), (1, 0)])
  var needs = Needs.new(graph)
  needs.add_room(0)
  expect needs.met_by(1, [0]) == 2 and needs.met_by(0, [0]) == 0

  needs.add_room(1)
  expect needs.wants_link(0, 1) and needs.may_want_link(0)
  needs.add_link(0, 1)
  expect not needs.wants_link(0, 1) and needs.met_by(1, [0]) == 1
  expect not needs.may_want_link(0) and not needs.may_want_link(1)
}

test "a kind is a hub while more rooms are waiting for it than it has" {
  graph = graph_of([1, 1, 1], [(1, 0), (2, 0), (2, 0), (2, 1)])
  var needs = Needs.new(graph)
  expect needs.is_hub(0) and not needs.is_hub(1) and not needs.is_hub(2)
  needs.add_room(1)
  expect not needs.is_hub(0)
}
