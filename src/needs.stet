// Tracks which required connections are still to be made while a plan grows. Kinds and rooms are
// known here by their indexes in the wishes and in the plan.

import ./wishes { RoomKind, Wishes }

// The order of the list gives earlier kinds their space first. Following the connections makes more
// of them, since a room that needs no host can't take the walls of one that others need.
internal type Order = as_listed | by_connection

// A kind's turn to be placed, which lasts until it has this many rooms.
internal data Turn { kind: Int, up_to: Int }

internal type Needs {
  // For each kind, the kinds that its rooms have to connect to.
  targets: List<List<Int>>,

  // For each kind, the kinds that it shares a connection with, in either direction.
  partners: List<List<Int>>,

  // For each kind, how many placed rooms still need a link to it.
  demand: List<Int>,

  // For each kind, by how many the unplaced rooms that need it outnumber its own rooms.
  crowding: List<i128>,

  // For each room, its kind, and the targets that it isn't connected to yet.
  kinds: List<Int> = [],
  unmet: List<List<Int>> = [],
}

internal fn Needs.new(wishes: Wishes) -> Needs {
  var indexes = Map<Text, Int>()
  for index, kind in wishes.kinds { indexes[kind.name] = index }

  var targets = List.filled(wishes.kinds.size, List<Int>())
  var partners = List.filled(wishes.kinds.size, List<Int>())
  var crowding = wishes.kinds.map(kind => -i128(kind.count))
  for connection in wishes.connections {
    from = indexes.get(connection.from) else panic("the wishes were checked")
    to = indexes.get(connection.to) else panic("the wishes were checked")
    if targets[from].has(to) { continue }
    targets[from].push(to)
    crowding[to] += wishes.kinds[from].count
    _ = partners[from].push_unique(to)
    _ = partners[to].push_unique(from)
  }

  Needs { targets, partners, demand: List.filled(wishes.kinds.size, 0), crowding }
}

internal fn Needs.partners_of(self, kind: Int) -> [Int] { @partners[kind] }

internal fn Needs.kind_of(self, room: Int) -> Int { @kinds[room] }

// A hub is a kind, such as a hallway, whose rooms each have more than one yet to attach to them.
internal fn Needs.is_hub(self, kind: Int) -> Bool { @crowding[kind] > 0 }

internal fn Needs.add_room(edit self, kind: Int) {
  @kinds.push(kind)
  @unmet.push(@targets[kind])
  for target in @targets[kind] {
    @demand[target] += 1
    @crowding[target] -= 1
  }
}

internal fn Needs.add_link(edit self, a: Int, b: Int) {
  for (room, kind) in [(a, @kinds[b]), (b, @kinds[a])] {
    at = @unmet[room].find(kind) else continue
    _ = @unmet[room].remove(at)
    @demand[kind] -= 1
  }
}

// Says whether it's worth looking for another link to this room.
internal fn Needs.may_want_link(self, room: Int) -> Bool {
  not @unmet[room].is_empty() or @demand[@kinds[room]] > 0
}

// Says whether a room still needs a link to one of this kind.
internal fn Needs.lacks(self, room: Int, kind: Int) -> Bool { @unmet[room].has(kind) }

// Says whether a link between two rooms would meet a need of either.
internal fn Needs.wants_link(self, a: Int, b: Int) -> Bool {
  a != b and (@lacks(a, @kinds[b]) or @lacks(b, @kinds[a]))
}

// Counts the needs that a new room would meet if it were linked to all of these rooms.
internal fn Needs.met_by(self, kind: Int, neighbors: [Int]) -> Int {
  own = @targets[kind].count(target => neighbors.any(room => @kinds[room] == target))
  own + neighbors.count(room => @lacks(room, kind))
}

// Returns the turns that the kinds take. A kind that another waits for has an early turn too, for
// no more rooms than the other has.
internal fn Needs.turns(self, kinds: [RoomKind], first: Int, order: Order) -> List<Turn> {
  (reached, awaited) = @follow_connections(first)
  sequence = if order is :as_listed { List.filled_by(kinds.size, kind => kind) } else { reached }
  var turns = List<Turn>(), granted = List.filled(kinds.size, 0)
  for index in sequence {
    var chain = List<Turn>(), next: Int? = index, up_to = kinds[index].count
    while next is some(kind) {
      up_to = min(up_to, kinds[kind].count)
      if up_to <= granted[kind] { break }
      granted[kind] = up_to
      chain.push(Turn { kind, up_to })
      next = awaited[kind]
    }

    turns.append(chain.reversed())
  }

  turns
}

// Returns the kinds in the order that they're reached, and for each kind, the partner that it was
// reached from and so waits for. This starts from the first kind, and then from one that needs no
// other, so that a bathroom hangs off its bedroom and not the bedroom off the bathroom.
fn Needs.follow_connections(self, first: Int) -> (List<Int>, List<Int?>) {
  roots = List
    .filled_by(@targets.size, kind => kind)
    .sorted_by(kind => (kind != first, @targets[kind].any(target => target != kind)))

  var awaited = List<Int?>.filled(@targets.size, none), is_seen = List.filled(@targets.size, false)
  var reached = List<Int>(), ready = Heap<Int>()
  for root in roots {
    if is_seen[root] { continue }
    is_seen[root] = true
    ready.push(root, is_earlier)
    while ready.pop(is_earlier) is some(kind) {
      reached.push(kind)
      for partner in @partners[kind] {
        if is_seen[partner] { continue }
        is_seen[partner] = true
        awaited[partner] = kind
        ready.push(partner, is_earlier)
      }
    }
  }

  (reached, awaited)
}

fn is_earlier(a: Int, b: Int) -> Bool { a < b }
