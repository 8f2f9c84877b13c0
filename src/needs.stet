// Tracks which required connections are still to be made while a plan grows. Kinds and rooms are
// known here by their indexes in the wishes and in the plan.

import ./strategy { Share, Strategy }
import ./wishes { RoomKind, Wishes }

// A kind's turn to be placed, which lasts until it has this many rooms.
internal data Turn { kind: Int, up_to: Int }

// A kind whose rooms are placed along with those of another, its leader. If there are
// enough, each of the leader's rooms gets its own. Otherwise they're spread evenly among them.
internal data Follower { kind: Int, is_own: Bool }

internal type Needs {
  // For each kind, whether it's a dead end. Such a room gets its one link as it's built.
  dead_ends: List<Bool>,

  // For each kind, the kinds that its rooms have to connect to.
  targets: List<List<Int>>,

  // For each kind, the kinds that it shares a connection with, in either direction, and so would
  // like to host. A dead end has none.
  partners: List<List<Int>>,

  // For each kind, the kinds that it leads.
  followers: List<List<Follower>>,

  // For each kind, its placed rooms that could take a link.
  supply: List<List<Int>>,

  // For each kind, the placed rooms that still need a link to it, and could take one.
  demand: List<Set<Int>>,

  // For each kind, by how many the unplaced rooms that need it outnumber its own rooms.
  crowding: List<i128>,

  // For each room, its kind, and the targets that it isn't connected to yet.
  kinds: List<Int> = [],
  unmet: List<List<Int>> = [],
}

// Only the kinds in `paired` follow another.
internal fn Needs.new(wishes: Wishes, paired: Set<Int> = Set()) -> Needs {
  var indexes = Map<Text, Int>()
  for index, kind in wishes.kinds { indexes[kind.name] = index }

  dead_ends = wishes.kinds.map(kind => kind.is_dead_end)
  var targets = List.filled(wishes.kinds.size, List<Int>())
  var partners = List.filled(wishes.kinds.size, List<Int>())
  var crowding = wishes.kinds.map(kind => -i128(kind.count))
  for connection in wishes.connections {
    from = indexes.get(connection.from) else panic("the wishes were checked")
    to = indexes.get(connection.to) else panic("the wishes were checked")
    if targets[from].has(to) { continue }
    targets[from].push(to)
    if not dead_ends[to] { crowding[to] += wishes.kinds[from].count }
    for (host, guest) in [(from, to), (to, from)] {
      if not dead_ends[host] { _ = partners[host].push_unique(guest) }
    }
  }

  var needs = Needs {
    dead_ends,
    targets,
    partners,
    followers: List.filled(wishes.kinds.size, List<Follower>()),
    supply: List.filled(wishes.kinds.size, List<Int>()),
    demand: List.filled(wishes.kinds.size, Set<Int>()),
    crowding,
  }

  for kind in 0..wishes.kinds.size {
    needs.followers[kind] = needs.choose_followers(wishes.kinds, kind, paired)
  }

  needs
}

// Rooms that are placed one after another wall each other in, so the inner ones can't be linked to
// a later kind. A kind leads those that it needs one each of. If it has no hall to line up along,
// and isn't a hall itself, it leads its other partners too. Pairing a house's or an office's rooms
// any further than that costs more connections than it makes. A dead end can't be linked later, so
// it follows each of its partners, even one that's later in the list.
fn Needs.choose_followers(
  self,
  kinds: [RoomKind],
  leader: Int,
  paired: Set<Int>,
) -> List<Follower> {
  count = kinds[leader].count
  halls = @targets[leader].filter(target => @is_hall_for(kinds, target, leader))
  is_hall = @is_hall(kinds, leader)
  var followers = List<Follower>()
  for kind in @partners[leader] {
    if not paired.has(kind) { continue }
    if @dead_ends[kind] {
      followers.push(Follower { kind, is_own: kinds[kind].count >= count })
      continue
    }

    if kind <= leader or max(count, kinds[kind].count) < 2 { continue }

    // A kind that needs some other earlier one has to be free to go beside that.
    if @targets[kind].any(target => target < kind and target != leader and not @dead_ends[target]) {
      continue
    }

    is_own = kinds[kind].count >= count and not @is_hall(kinds, kind)
    needs_one_each = is_own and @targets[leader].has(kind)
    is_packed = not is_hall and halls.all(hall => hall == kind)
    if needs_one_each or is_packed { followers.push(Follower { kind, is_own }) }
  }

  followers
}

// A hall is needed by at least twice as many rooms of one kind as it has itself.
fn Needs.is_hall_for(self, kinds: [RoomKind], hall: Int, other: Int) -> Bool {
  not @dead_ends[hall] and @targets[other].has(hall) and kinds[hall].count <= kinds[other].count / 2
}

fn Needs.is_hall(self, kinds: [RoomKind], kind: Int) -> Bool {
  @partners[kind].any(other => @is_hall_for(kinds, kind, other))
}

internal fn Needs.partners_of(self, kind: Int) -> [Int] { @partners[kind] }

internal fn Needs.followers_of(self, kind: Int) -> [Follower] { @followers[kind] }

internal fn Needs.kind_of(self, room: Int) -> Int { @kinds[room] }

// Says whether a new room could meet a need by a link to any room but its host.
internal fn Needs.may_want_neighbors(self, kind: Int) -> Bool {
  not @dead_ends[kind] and (not @targets[kind].is_empty() or @demand[kind].size > 0)
}

// Says whether a placed room may get another link.
internal fn Needs.takes_links(self, room: Int) -> Bool { not @dead_ends[@kinds[room]] }

// A hub is a kind, such as a hallway, whose rooms each have more than one yet to attach to them.
internal fn Needs.is_hub(self, kind: Int) -> Bool { @crowding[kind] > 0 }

internal fn Needs.add_room(edit self, kind: Int) {
  room = @kinds.size
  @kinds.push(kind)
  if not @dead_ends[kind] { @supply[kind].push(room) }
  for target in @targets[kind] { @crowding[target] -= 1 }

  // Whatever a dead end's one link doesn't meet is missed for good.
  unmet = if @dead_ends[kind] { List<Int>() } else { copy @targets[kind] }
  for target in unmet { @demand[target].add(room) }
  @unmet.push(unmet)
}

internal fn Needs.add_link(edit self, a: Int, b: Int) {
  for (room, kind) in [(a, @kinds[b]), (b, @kinds[a])] {
    at = @unmet[room].find(kind) else continue
    _ = @unmet[room].remove(at)
    _ = @demand[kind].swap_remove(room)
  }
}

// Says whether it's worth looking for another link to this room.
internal fn Needs.may_want_link(self, room: Int) -> Bool {
  @takes_links(room)
    and (@unmet[room].any(target => not @dead_ends[target]) or @demand[@kinds[room]].size > 0)
}

// Returns the rooms that a link from this one would meet a need with. One may be listed twice.
internal fn Needs.wanted_by(self, room: Int) -> List<Int> {
  var wanted = @demand[@kinds[room]].keys()
  for target in @unmet[room] { wanted.extend(@supply[target]) }
  wanted.retain(other => other != room)
  wanted
}

// Counts about as many, without listing them.
internal fn Needs.count_wanted_by(self, room: Int) -> Int {
  @demand[@kinds[room]].size + @unmet[room].sum(target => @supply[target].size)
}

// Says whether a room still needs a link to one of this kind.
internal fn Needs.lacks(self, room: Int, kind: Int) -> Bool { @unmet[room].has(kind) }

// Says whether another link between two rooms is allowed, and would meet a need of either.
internal fn Needs.wants_link(self, a: Int, b: Int) -> Bool {
  a != b and @takes_links(a) and @takes_links(b) and (@lacks(a, @kinds[b]) or @lacks(b, @kinds[a]))
}

// Says whether a new room has its own follower of the host's kind, and the host doesn't need it.
internal fn Needs.brings_own(self, kind: Int, host: Int) -> Bool {
  @has_own(kind, @kinds[host]) and not @lacks(host, kind)
}

fn Needs.has_own(self, leader: Int, kind: Int) -> Bool {
  @followers[leader].has(Follower { kind, is_own: true })
}

// Counts the needs that a new room would meet if it were linked to all of these rooms that allow
// it.
internal fn Needs.met_by(self, kind: Int, neighbors: [Int]) -> Int {
  own = @targets[kind].count(target => {
    not @dead_ends[target] and neighbors.any(room => @kinds[room] == target)
  })

  own + neighbors.count(room => @lacks(room, kind))
}

// Returns the turns that the kinds take. A kind that another waits for has an early turn too, for
// no more rooms than the other has.
internal fn Needs.turns(self, kinds: [RoomKind], first: Int, strategy: Strategy) -> List<Turn> {
  (reached, awaited) = @follow_connections(first)
  hosts = @hosts_of_dead_ends()
  listed = List.filled_by(kinds.size, kind => kind)
  sequence = match strategy.order {
    :as_listed => listed
    :by_connection => {
      is_fixed = listed.map(kind => {
        (hosts[kind] + [kind]).any(due => leads_to_partial(due, kind, awaited, strategy.bet))
      })

      fairly_ordered(reached, strategy.bet, is_fixed)
    }
    :dead_ends_last => listed.sorted_by(kind => @dead_ends[kind])
  }

  var turns = List<Turn>(), granted = List.filled(kinds.size, 0)
  for index in sequence {
    for due in hosts[index] + [index] {
      var chain = List<Turn>(), next: Int? = due, up_to = kinds[index].count
      while next is some(kind) {
        up_to = min(up_to, kinds[kind].count)
        if up_to <= granted[kind] { break }
        granted[kind] = up_to
        chain.push(Turn { kind, up_to })
        next = awaited[kind]
      }

      turns.append(chain.reversed())
    }
  }

  turns
}

// Says whether a kind's turn, with those that it waits for, has one for a kind that gets only some
// of its rooms, and is no earlier in the list than `least`.
fn leads_to_partial(due: Int, least: Int, awaited: [Int?], shares: [Share]) -> Bool {
  var next: Int? = due
  while next is some(kind) {
    if kind >= least and shares[kind] is :partial { return true }
    next = awaited[kind]
  }

  false
}

// Keeps to the preferred order as far as that's fair. No kind passes a fixed one, in either
// direction. One that has no rooms still gets a try before each later kind.
fn fairly_ordered(preferred: [Int], shares: [Share], is_fixed: [Bool]) -> List<Int> {
  var places = List.filled(preferred.size, 0), earliest = preferred.size
  for place, kind in preferred { places[kind] = place }
  for kind, share in reverse shares {
    if share is :whole { earliest = min(earliest, places[kind]) } else { places[kind] = earliest }
  }

  List
    .filled_by(shares.size, kind => kind)
    .chunks_by(kind => is_fixed[kind])
    .flat_map(run => run.sorted_by(kind => if is_fixed[kind] { kind } else { places[kind] }))
}

// For each dead end, returns the kinds that could host it and make a connection. It can't be linked
// to one that comes later, so it waits for them all.
fn Needs.hosts_of_dead_ends(self) -> List<List<Int>> {
  var hosts = List.filled(@partners.size, List<Int>())
  for host, guests in @partners {
    for guest in guests {
      if @dead_ends[guest] { hosts[guest].push(host) }
    }
  }

  hosts
}

// Returns the kinds in the order that they're reached, and for each kind, the partner that it was
// reached from and so waits for. This starts from the first kind, and then from one that needs no
// other but its followers, so that a bathroom hangs off its bedroom and not the other way round.
fn Needs.follow_connections(self, first: Int) -> (List<Int>, List<Int?>) {
  roots = List
    .filled_by(@targets.size, kind => kind)
    .sorted_by(kind => (kind != first, @dead_ends[kind], @needs_a_host(kind)))

  var awaited = List<Int?>.filled(@targets.size, none), is_seen = List.filled(@targets.size, false)
  var reached = List<Int>(), ready = Heap<Int>()
  for root in roots {
    if is_seen[root] { continue }
    is_seen[root] = true
    ready.push(root, is_earlier)
    while ready.pop(is_earlier) is some(kind) {
      reached.push(kind)
      for partner in @partners[kind] {
        // A kind doesn't wait for rooms that it brings with it.
        if is_seen[partner] or @has_own(partner, kind) { continue }
        is_seen[partner] = true
        awaited[partner] = kind
        ready.push(partner, is_earlier)
      }
    }
  }

  (reached, awaited)
}

fn Needs.needs_a_host(self, kind: Int) -> Bool {
  @targets[kind].any(target => {
    target != kind
      and not @dead_ends[target]
      and not @followers[kind].any(follower => follower.kind == target)
  })
}

fn is_earlier(a: Int, b: Int) -> Bool { a < b }
