// Tracks which required connections are still to be made while a plan grows. Kinds and rooms are
// known here by their indexes in the wishes and in the plan.

import ./kind_graph { KindGraph }

internal type Needs {
  graph: read KindGraph,

  // For each kind, its placed rooms that could take a link.
  supply: List<List<Int>>,

  // For each kind, the placed rooms that still need a link to it, and could take one.
  demand: List<Set<Int>>,

  // For each kind, by how many the unplaced rooms that need it outnumber its own rooms.
  crowding: List<i128>,

  // For each room, its kind, and the targets that it isn't connected to yet.
  kinds: List<Int> = [],
  unmet: List<List<Int>> = [],
}

internal fn Needs.new(graph: KindGraph) -> Needs {
  var crowding = graph.counts.map(count => -i128(count))
  for kind, targets in graph.targets {
    for target in targets {
      if not graph.dead_ends[target] { crowding[target] += graph.counts[kind] }
    }
  }

  Needs {
    graph,
    supply: List.filled(graph.size(), List<Int>()),
    demand: List.filled(graph.size(), Set<Int>()),
    crowding,
  }
}

internal fn Needs.kind_of(self, room: Int) -> Int { @kinds[room] }

// Says whether a new room could meet a need by a link to any room but its host.
internal fn Needs.may_want_neighbors(self, kind: Int) -> Bool {
  not @graph.dead_ends[kind] and (not @graph.targets[kind].is_empty() or @demand[kind].size > 0)
}

// Says whether a placed room may get another link.
internal fn Needs.takes_links(self, room: Int) -> Bool { not @graph.dead_ends[@kinds[room]] }

// A kind is a hub while the unplaced rooms that need it outnumber its own, so that it wants free
// ground along its walls. That changes as the plan grows, unlike a shared target in pairs.stet.
internal fn Needs.is_hub(self, kind: Int) -> Bool { @crowding[kind] > 0 }

internal fn Needs.add_room(edit self, kind: Int) {
  room = @kinds.size
  @kinds.push(kind)
  if not @graph.dead_ends[kind] { @supply[kind].push(room) }
  for target in @graph.targets[kind] { @crowding[target] -= 1 }

  // Whatever a dead end's one link doesn't meet is missed for good.
  unmet = if @graph.dead_ends[kind] { List<Int>() } else { copy @graph.targets[kind] }
  for target in unmet { @demand[target].add(room) }
  @unmet.push(unmet)
}

internal fn Needs.add_link(edit self, a: Int, b: Int) {
  for (room, kind) in [(a, @kinds[b]), (b, @kinds[a])] {
    at = @unmet[room].find(kind) else continue
    _ = @unmet[room].remove(at)
    _ = @demand[kind].swap_remove(room)
  }
}

// Says whether it's worth looking for another link to this room.
internal fn Needs.may_want_link(self, room: Int) -> Bool {
  @takes_links(room)
    and (@unmet[room].any(target => not @graph.dead_ends[target]) or @demand[@kinds[room]].size > 0)
}

// Returns the rooms that a link from this one would meet a need with. One may be listed twice.
internal fn Needs.wanted_by(self, room: Int) -> List<Int> {
  var wanted = @demand[@kinds[room]].keys()
  for target in @unmet[room] { wanted.extend(@supply[target]) }
  wanted.retain(other => other != room)
  wanted
}

// Counts about as many, without listing them.
internal fn Needs.count_wanted_by(self, room: Int) -> Int {
  @demand[@kinds[room]].size + @unmet[room].sum(target => @supply[target].size)
}

// Says whether a room still needs a link to one of this kind.
internal fn Needs.lacks(self, room: Int, kind: Int) -> Bool { @unmet[room].has(kind) }

// Says whether another link between two rooms is allowed, and would meet a need of either.
internal fn Needs.wants_link(self, a: Int, b: Int) -> Bool {
  a != b and @takes_links(a) and @takes_links(b) and (@lacks(a, @kinds[b]) or @lacks(b, @kinds[a]))
}

// Counts the needs that a new room would meet if it were linked to all of these rooms that allow
// it.
internal fn Needs.met_by(self, kind: Int, neighbors: [Int]) -> Int {
  own = @graph.targets[kind].count(target => {
    not @graph.dead_ends[target] and neighbors.any(room => @kinds[room] == target)
  })

  own + neighbors.count(room => @lacks(room, kind))
}
