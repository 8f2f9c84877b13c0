// Plans the order in which the kinds are placed, once, before the plan spreads.

import ./kind_graph { KindGraph }
import ./pairs { Pairs }
import ./strategy { Share, Strategy }

// A kind's turn to be placed, which lasts until it has this many rooms.
internal data Turn { kind: Int, up_to: Int }

// Which kinds have to be placed before which, so that each has something to attach to.
type Precedence {
  // The kinds in the order that the connections lead to them.
  reached: List<Int>,

  // For each kind, the partner that it was reached from, and so waits for.
  awaited: List<Int?>,

  // For each dead end, the kinds that could host it and make a connection. It can't be linked to
  // one that comes later, so it waits for them all.
  hosts: List<List<Int>>,
}

// A kind, then the one that it waits for, then the one that that waits for, and so on.
type Chain { awaited: [Int?], rest: Int? }

Chain is Iterator {
  fn next(edit self) -> Int? {
    kind = try @rest
    @rest = @awaited[kind]
    kind
  }
}

// Returns the turns that the kinds take, given the kind of the first room. A kind that another
// waits for has an early turn too, for no more rooms than the other has.
internal fn plan(graph: KindGraph, pairs: Pairs, first: Int, strategy: Strategy) -> List<Turn> {
  precedence = Precedence.of(graph, pairs, first)
  order = match strategy.order {
    :as_listed => graph.kinds()
    :by_connection => order_by_connection(graph, precedence, strategy.bet)
    :dead_ends_last => graph.kinds().sorted_by(kind => graph.dead_ends[kind])
  }

  var turns = List<Turn>(), granted = List.filled(graph.size(), 0)
  for kind in order {
    for chain in precedence.chains_of(kind) {
      turns.append(grant_turns(graph, chain, graph.counts[kind], edit granted))
    }
  }

  turns
}

// Returns the turns that bring a chain's kinds up to this many rooms, from its far end. `granted`
// has the most rooms that each kind has been given a turn for.
fn grant_turns(graph: KindGraph, chain: Chain, rooms: Int, edit granted: List<Int>) -> List<Turn> {
  var turns = List<Turn>(), up_to = rooms
  for kind in copy chain {
    up_to = min(up_to, graph.counts[kind])
    if up_to <= granted[kind] { break }
    granted[kind] = up_to
    turns.push(Turn { kind, up_to })
  }

  turns.reversed()
}

// Follows the connections as far as that's fair to the list. No kind passes a pinned one, in either
// direction, so only the runs between those are rearranged.
fn order_by_connection(graph: KindGraph, precedence: Precedence, shares: [Share]) -> List<Int> {
  is_pinned = graph.kinds().map(kind => precedence.is_pinned(kind, shares))
  places = fair_places(precedence.reached, shares)
  graph.kinds().chunks_by(kind => is_pinned[kind]).flat_map(run => {
    if is_pinned[run[0]] { copy run } else { run.sorted_by(kind => places[kind]) }
  })
}

// Returns each kind's place in the preferred order. One that isn't whole takes the earliest place
// of the whole kinds after it in the list, so that it still gets a try before each of them.
fn fair_places(preferred: [Int], shares: [Share]) -> List<Int> {
  var places = List.filled(preferred.size, 0), earliest = preferred.size
  for place, kind in preferred { places[kind] = place }
  for kind, share in reverse shares {
    if share is :whole { earliest = min(earliest, places[kind]) } else { places[kind] = earliest }
  }

  places
}

// A kind that gets only some of its rooms takes all the space that it can, so it keeps its place in
// the list. So does an earlier kind that waits for it, which would otherwise bring it along.
fn Precedence.is_pinned(self, kind: Int, shares: [Share]) -> Bool {
  @chains_of(kind).any(chain => chain.any(other => other >= kind and shares[other] is :partial))
}

// Returns the chains that a kind's turn calls for. Its own comes last.
fn Precedence.chains_of(self, kind: Int) -> List<Chain> {
  (@hosts[kind] + [kind]).map(start => Chain { awaited: @awaited, rest: start })
}

// Follows the connections from the first kind, and then from one that needs no other but its
// followers, so that a bathroom hangs off its bedroom and not the other way round.
fn Precedence.of(graph: KindGraph, pairs: Pairs, first: Int) -> Precedence {
  roots = graph.kinds().sorted_by(kind => {
    (kind != first, graph.dead_ends[kind], needs_a_host(graph, pairs, kind))
  })

  var awaited = List<Int?>.filled(graph.size(), none), is_seen = List.filled(graph.size(), false)
  var reached = List<Int>(), ready = Heap<Int>()
  for root in roots {
    if is_seen[root] { continue }
    is_seen[root] = true
    ready.push(root, is_earlier)
    while ready.pop(is_earlier) is some(kind) {
      reached.push(kind)
      for partner in graph.partners[kind] {
        // A kind doesn't wait for rooms that it brings with it.
        if is_seen[partner] or pairs.has_own(partner, kind) { continue }
        is_seen[partner] = true
        awaited[partner] = kind
        ready.push(partner, is_earlier)
      }
    }
  }

  Precedence { reached, awaited, hosts: hosts_of_dead_ends(graph) }
}

fn needs_a_host(graph: KindGraph, pairs: Pairs, kind: Int) -> Bool {
  graph.targets[kind].any(target => {
    target != kind and not graph.dead_ends[target] and not pairs.leads(kind, target)
  })
}

fn is_earlier(a: Int, b: Int) -> Bool { a < b }

fn hosts_of_dead_ends(graph: KindGraph) -> List<List<Int>> {
  var hosts = List.filled(graph.size(), List<Int>())
  for host, guests in graph.partners {
    for guest in guests {
      if graph.dead_ends[guest] { hosts[guest].push(host) }
    }
  }

  hosts
}
