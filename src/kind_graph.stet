// The connections of a wish list, as a graph of its kinds. A kind is known here by its index.

import ./wishes { Wishes }

// Each list has an item for each kind.
internal data KindGraph {
  // How many rooms it should have.
  counts: List<Int>,

  // Whether it's a dead end. Such a room gets its one link as it's built.
  dead_ends: List<Bool>,

  // The kinds that its rooms have to connect to.
  targets: List<List<Int>>,

  // The kinds that it shares a connection with, in either direction, and so would like to host. A
  // dead end has none.
  partners: List<List<Int>>,
}

internal fn KindGraph.of(wishes: Wishes) -> KindGraph {
  var indexes = Map<Text, Int>()
  for index, kind in wishes.kinds { indexes[kind.name] = index }

  dead_ends = wishes.kinds.map(kind => kind.is_dead_end)
  var targets = List.filled(wishes.kinds.size, List<Int>())
  var partners = List.filled(wishes.kinds.size, List<Int>())
  for connection in wishes.connections {
    from = indexes.get(connection.from) else panic("the wishes were checked")
    to = indexes.get(connection.to) else panic("the wishes were checked")
    if targets[from].has(to) { continue }
    targets[from].push(to)
    for (host, guest) in [(from, to), (to, from)] {
      if not dead_ends[host] { _ = partners[host].push_unique(guest) }
    }
  }

  KindGraph { counts: wishes.kinds.map(kind => kind.count), dead_ends, targets, partners }
}

internal fn KindGraph.size(self) -> Size { @counts.size }

// Returns every kind, in the order of the list.
internal fn KindGraph.kinds(self) -> List<Int> { List.filled_by(@size(), kind => kind) }
