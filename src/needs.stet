// Tracks which required connections are still to be made while a plan grows. Kinds and rooms are
// known here by their indexes in the wishes and in the plan.

import ./kind_graph { KindGraph }
import ./pairs { Pairs }
import ./strategy { Share, Strategy }

// A kind's turn to be placed, which lasts until it has this many rooms.
internal data Turn { kind: Int, up_to: Int }

internal type Needs {
  graph: read KindGraph,

  // For each kind, its placed rooms that could take a link.
  supply: List<List<Int>>,

  // For each kind, the placed rooms that still need a link to it, and could take one.
  demand: List<Set<Int>>,

  // For each kind, by how many the unplaced rooms that need it outnumber its own rooms.
  crowding: List<i128>,

  // For each room, its kind, and the targets that it isn't connected to yet.
  kinds: List<Int> = [],
  unmet: List<List<Int>> = [],
}

internal fn Needs.new(graph: KindGraph) -> Needs {
  var crowding = graph.counts.map(count => -i128(count))
  for kind, targets in graph.targets {
    for target in targets {
      if not graph.dead_ends[target] { crowding[target] += graph.counts[kind] }
    }
  }

  Needs {
    graph,
    supply: List.filled(graph.size(), List<Int>()),
    demand: List.filled(graph.size(), Set<Int>()),
    crowding,
  }
}

internal fn Needs.partners_of(self, kind: Int) -> [Int] { @graph.partners[kind] }

internal fn Needs.kind_of(self, room: Int) -> Int { @kinds[room] }

// Says whether a new room could meet a need by a link to any room but its host.
internal fn Needs.may_want_neighbors(self, kind: Int) -> Bool {
  not @graph.dead_ends[kind] and (not @graph.targets[kind].is_empty() or @demand[kind].size > 0)
}

// Says whether a placed room may get another link.
internal fn Needs.takes_links(self, room: Int) -> Bool { not @graph.dead_ends[@kinds[room]] }

// A kind is a hub while the unplaced rooms that need it outnumber its own, so that it wants free
// ground along its walls. That changes as the plan grows, unlike a shared target in pairs.stet.
internal fn Needs.is_hub(self, kind: Int) -> Bool { @crowding[kind] > 0 }

internal fn Needs.add_room(edit self, kind: Int) {
  room = @kinds.size
  @kinds.push(kind)
  if not @graph.dead_ends[kind] { @supply[kind].push(room) }
  for target in @graph.targets[kind] { @crowding[target] -= 1 }

  // Whatever a dead end's one link doesn't meet is missed for good.
  unmet = if @graph.dead_ends[kind] { List<Int>() } else { copy @graph.targets[kind] }
  for target in unmet { @demand[target].add(room) }
  @unmet.push(unmet)
}

internal fn Needs.add_link(edit self, a: Int, b: Int) {
  for (room, kind) in [(a, @kinds[b]), (b, @kinds[a])] {
    at = @unmet[room].find(kind) else continue
    _ = @unmet[room].remove(at)
    _ = @demand[kind].swap_remove(room)
  }
}

// Says whether it's worth looking for another link to this room.
internal fn Needs.may_want_link(self, room: Int) -> Bool {
  @takes_links(room)
    and (@unmet[room].any(target => not @graph.dead_ends[target]) or @demand[@kinds[room]].size > 0)
}

// Returns the rooms that a link from this one would meet a need with. One may be listed twice.
internal fn Needs.wanted_by(self, room: Int) -> List<Int> {
  var wanted = @demand[@kinds[room]].keys()
  for target in @unmet[room] { wanted.extend(@supply[target]) }
  wanted.retain(other => other != room)
  wanted
}

// Counts about as many, without listing them.
internal fn Needs.count_wanted_by(self, room: Int) -> Int {
  @demand[@kinds[room]].size + @unmet[room].sum(target => @supply[target].size)
}

// Says whether a room still needs a link to one of this kind.
internal fn Needs.lacks(self, room: Int, kind: Int) -> Bool { @unmet[room].has(kind) }

// Says whether another link between two rooms is allowed, and would meet a need of either.
internal fn Needs.wants_link(self, a: Int, b: Int) -> Bool {
  a != b and @takes_links(a) and @takes_links(b) and (@lacks(a, @kinds[b]) or @lacks(b, @kinds[a]))
}

// Counts the needs that a new room would meet if it were linked to all of these rooms that allow
// it.
internal fn Needs.met_by(self, kind: Int, neighbors: [Int]) -> Int {
  own = @graph.targets[kind].count(target => {
    not @graph.dead_ends[target] and neighbors.any(room => @kinds[room] == target)
  })

  own + neighbors.count(room => @lacks(room, kind))
}

// Returns the turns that the kinds take. A kind that another waits for has an early turn too, for
// no more rooms than the other has.
internal fn Needs.turns(self, pairs: Pairs, first: Int, strategy: Strategy) -> List<Turn> {
  (reached, awaited) = @follow_connections(pairs, first)
  hosts = @hosts_of_dead_ends()
  listed = List.filled_by(@graph.size(), kind => kind)
  sequence = match strategy.order {
    :as_listed => listed
    :by_connection => {
      is_fixed = listed.map(kind => {
        (hosts[kind] + [kind]).any(due => leads_to_partial(due, kind, awaited, strategy.bet))
      })

      fairly_ordered(reached, strategy.bet, is_fixed)
    }
    :dead_ends_last => listed.sorted_by(kind => @graph.dead_ends[kind])
  }

  var turns = List<Turn>(), granted = List.filled(@graph.size(), 0)
  for index in sequence {
    for due in hosts[index] + [index] {
      var chain = List<Turn>(), next: Int? = due, up_to = @graph.counts[index]
      while next is some(kind) {
        up_to = min(up_to, @graph.counts[kind])
        if up_to <= granted[kind] { break }
        granted[kind] = up_to
        chain.push(Turn { kind, up_to })
        next = awaited[kind]
      }

      turns.append(chain.reversed())
    }
  }

  turns
}

// Says whether a kind's turn, with those that it waits for, has one for a kind that gets only some
// of its rooms, and is no earlier in the list than `least`.
fn leads_to_partial(due: Int, least: Int, awaited: [Int?], shares: [Share]) -> Bool {
  var next: Int? = due
  while next is some(kind) {
    if kind >= least and shares[kind] is :partial { return true }
    next = awaited[kind]
  }

  false
}

// Keeps to the preferred order as far as that's fair. No kind passes a fixed one, in either
// direction. One that has no rooms still gets a try before each later kind.
fn fairly_ordered(preferred: [Int], shares: [Share], is_fixed: [Bool]) -> List<Int> {
  var places = List.filled(preferred.size, 0), earliest = preferred.size
  for place, kind in preferred { places[kind] = place }
  for kind, share in reverse shares {
    if share is :whole { earliest = min(earliest, places[kind]) } else { places[kind] = earliest }
  }

  List
    .filled_by(shares.size, kind => kind)
    .chunks_by(kind => is_fixed[kind])
    .flat_map(run => run.sorted_by(kind => if is_fixed[kind] { kind } else { places[kind] }))
}

// For each dead end, returns the kinds that could host it and make a connection. It can't be linked
// to one that comes later, so it waits for them all.
fn Needs.hosts_of_dead_ends(self) -> List<List<Int>> {
  var hosts = List.filled(@graph.partners.size, List<Int>())
  for host, guests in @graph.partners {
    for guest in guests {
      if @graph.dead_ends[guest] { hosts[guest].push(host) }
    }
  }

  hosts
}

// Returns the kinds in the order that they're reached, and for each kind, the partner that it was
// reached from and so waits for. This starts from the first kind, and then from one that needs no
// other but its followers, so that a bathroom hangs off its bedroom and not the other way round.
fn Needs.follow_connections(self, pairs: Pairs, first: Int) -> (List<Int>, List<Int?>) {
  roots = List
    .filled_by(@graph.targets.size, kind => kind)
    .sorted_by(kind => (kind != first, @graph.dead_ends[kind], @needs_a_host(pairs, kind)))

  var awaited = List<Int?>.filled(@graph.targets.size, none)
  var is_seen = List.filled(@graph.targets.size, false)
  var reached = List<Int>(), ready = Heap<Int>()
  for root in roots {
    if is_seen[root] { continue }
    is_seen[root] = true
    ready.push(root, is_earlier)
    while ready.pop(is_earlier) is some(kind) {
      reached.push(kind)
      for partner in @graph.partners[kind] {
        // A kind doesn't wait for rooms that it brings with it.
        if is_seen[partner] or pairs.has_own(partner, kind) { continue }
        is_seen[partner] = true
        awaited[partner] = kind
        ready.push(partner, is_earlier)
      }
    }
  }

  (reached, awaited)
}

fn Needs.needs_a_host(self, pairs: Pairs, kind: Int) -> Bool {
  @graph.targets[kind].any(target => {
    target != kind and not @graph.dead_ends[target] and not pairs.leads(kind, target)
  })
}

fn is_earlier(a: Int, b: Int) -> Bool { a < b }
