// Compares a finished plan with the wishes. It goes by the plan alone, and not by what the search
// believed that it had done.

import ./geometry { Point }
import ./plan { Link, Plan, Room }
import ./steps { leads_out }
import ./wishes { Connection, RoomKind, Wishes }

pub data Outcome {
  plan: Plan,

  // How many rooms of each kind didn't fit, by the kind's name. It has no zeros.
  left_out: Map<Text, Int>,

  // The required connections that placed rooms lack. A room that was left out has none here.
  missed: List<Missed>,

  // How many of the exits that were requested weren't built.
  exits_left_out: Int,

  // The rooms whose walk is over the longest that was allowed, as rising indexes in the plan's
  // rooms.
  too_far: List<Int>,
}

// The room at this index in the plan's rooms has no link to a room of the kind that's named.
pub data Missed { room: Int, to: Text }

// Says whether every wish was met.
pub fn Outcome.is_complete(self) -> Bool {
  @left_out.is_empty() and @missed.is_empty() and @exits_left_out == 0 and @too_far.is_empty()
}

// Each room that was requested is either placed or counted as left out, and no other is.
pub spec fn Outcome.accounts_for_rooms(self, wishes: Wishes) -> Bool {
  (every kind in wishes.kinds {
    @plan.count_of(kind.name) + (@left_out.get(kind.name) else 0) == kind.count
  })
    and (every room in @plan.rooms { wishes.lists(room.kind) })
    and every name, count in @left_out { wishes.lists(name) and count > 0 }
}

// A placed room's connection is listed as missed just if no link makes it.
pub spec fn Outcome.accounts_for_connections(self, wishes: Wishes) -> Bool {
  every wish: Missed {
    @missed.has(wish)
      == (is_wished(wish, @plan.rooms, wishes.connections)
        and not is_made(wish, @plan, @plan.links))
  }
}

// Each exit that was requested is either built or counted as left out.
pub spec fn Outcome.accounts_for_exits(self, wishes: Wishes) -> Bool {
  @plan.exits.size + @exits_left_out == wishes.exits
}

// Just the rooms that are over the longest walk are listed, each once and in order.
pub spec fn Outcome.accounts_for_walks(self, wishes: Wishes) -> Bool {
  lists_too_far(@too_far, @plan, wishes, @plan.rooms.size)
}

spec fn lists_too_far(listed: [Int], plan: Plan, wishes: Wishes, rooms: Int) -> Bool {
  (every i in 1..listed.size { listed[i - 1] < listed[i] })
    and (every room in listed { 0 <= room < rooms })
    and every room in 0..rooms { listed.has(room) == is_too_far(plan, room, wishes) }
}

spec fn is_too_far(plan: Plan, room: Int, wishes: Wishes) -> Bool {
  limit = wishes.longest_walk else return false
  0 <= room < plan.rooms.size and any at: Point {
    plan.rooms[room].floor.has(at) and not leads_out(plan, at, limit)
  }
}

spec fn unplaced(plan: Plan, kind: RoomKind) -> Int { kind.count - plan.count_of(kind.name) }

spec fn is_wished(wish: Missed, rooms: [Room], connections: [Connection]) -> Bool {
  0 <= wish.room < rooms.size and any connection in connections {
    connection.from == rooms[wish.room].kind and connection.to == wish.to
  }
}

spec fn is_made(wish: Missed, plan: Plan, links: [Link]) -> Bool {
  any link in links {
    (link.from == wish.room and is_of_kind(plan, link.to, wish.to))
      or (link.to == wish.room and is_of_kind(plan, link.from, wish.to))
  }
}

spec fn is_of_kind(plan: Plan, room: Int, kind: Str) -> Bool {
  0 <= room < plan.rooms.size and plan.rooms[room].kind == kind
}

internal fn Outcome.of(take plan: Plan, wishes: Wishes) -> Outcome {
  proved require wishes.makes_sense() and plan.has_only_rooms_of(wishes)
  claim result.accounts_for_rooms(wishes) and result.accounts_for_connections(wishes)
  claim result.accounts_for_exits(wishes) and result.accounts_for_walks(wishes)
  claim identical(result.plan, old plan)

  left_out = rooms_left_out(plan, wishes)
  missed = missed_connections(plan, wishes)
  exits_left_out = wishes.exits - plan.exits.size
  too_far = rooms_too_far(plan, wishes)
  Outcome { plan, left_out, missed, exits_left_out, too_far }
}

fn rooms_too_far(plan: Plan, wishes: Wishes) -> List<Int> {
  proved require wishes.makes_sense()
  claim lists_too_far(result, plan, wishes, plan.rooms.size)

  limit = wishes.longest_walk else return []
  measured = steps.measure(plan)
  var too_far = List<Int>()
  for room in 0..plan.rooms.size {
    if measured.walk(room) > limit { too_far.push(room) }
  }

  too_far
}

fn rooms_left_out(plan: Plan, wishes: Wishes) -> Map<Text, Int> {
  proved require wishes.has_unique_names() and plan.has_only_rooms_of(wishes)
  claim every kind in wishes.kinds { (result.get(kind.name) else 0) == unplaced(plan, kind) }
  claim every name, count in result { wishes.lists(name) and count > 0 }

  var placed = Map<Text, Int>(), left_out = Map<Text, Int>()
  for index, room in plan.rooms {
    invariant every name: Text {
      (placed.get(name) else 0) == plan.rooms[..index].count(done => done.kind == name)
    }

    placed.increment(room.kind)
  }

  for index, kind in wishes.kinds {
    invariant every i, other in wishes.kinds {
      (left_out.get(other.name) else 0) == if i < index { unplaced(plan, other) } else { 0 }
    }

    shortfall = kind.count - (placed.get(kind.name) else 0)
    if shortfall > 0 { left_out[kind.name] = shortfall }
  }

  left_out
}

fn missed_connections(plan: Plan, wishes: Wishes) -> List<Missed> {
  claim every wish: Missed {
    result.has(wish)
      == (is_wished(wish, plan.rooms, wishes.connections) and not is_made(wish, plan, plan.links))
  }

  var unmet = wished_connections(plan.rooms, wishes.connections)
  for index, link in plan.links {
    invariant every wish: Missed {
      unmet.has(wish)
        == (is_wished(wish, plan.rooms, wishes.connections)
          and not is_made(wish, plan, plan.links[..index]))
    }

    _ = unmet.swap_remove(Missed { room: link.from, to: plan.rooms[link.to].kind })
    _ = unmet.swap_remove(Missed { room: link.to, to: plan.rooms[link.from].kind })
  }

  unmet.keys().sorted_by(missed => missed.room)
}

fn wished_connections(rooms: [Room], connections: [Connection]) -> Set<Missed> {
  claim every wish: Missed { result.has(wish) == is_wished(wish, rooms, connections) }

  var wished = Set<Missed>()
  for index, room in rooms {
    for done, connection in connections {
      invariant every wish: Missed {
        wished.has(wish)
          == ((wish.room < index and is_wished(wish, rooms, connections))
            or (wish.room == index and is_wished(wish, rooms, connections[..done])))
      }

      if connection.from == room.kind { wished.add(Missed { room: index, to: connection.to }) }
    }
  }

  wished
}
