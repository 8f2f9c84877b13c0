// What's true of every plan, in the terms that a user of the package has.

import ./src/geometry { Direction, Point, Rect }
import ./src/outcome { Missed, Outcome }
import ./src/plan { Exit, Link, Plan }
import ./src/steps { Steps, leads_out }
import ./src/wishes { Wishes }

pub proof fn rooms_never_overlap(plan: Plan, at: Point) {
  claim every i, a in plan.rooms {
    every j, b in plan.rooms {
      if a.floor.has(at) and b.floor.has(at) { i == j }
    }
  }
}

pub proof fn a_door_has_floor_on_both_sides(plan: Plan, at: Point) {
  claim if plan.cell(at) is :door(index) { plan.doors[index].at == at }
  claim every door in plan.doors {
    door.at.is_between(door.behind, door.ahead)
      and plan.cell(door.behind) is :floor(_) | :corridor(_)
      and plan.cell(door.ahead) is :floor(_) | :corridor(_)
  }
}

// Whoever steps off a room's floor is in a door of one of that room's links, unless they're leaving
// by one of its exits, or leaving the first room by the entrance.
pub proof fn a_room_is_only_left_by_its_links(plan: Plan, room: Int, from: Point, to: Point) {
  require plan.cell(from) == :floor(room), from.adjoins(to), plan.cell(to).is_walkable()
  claim plan.cell(to) == :floor(room)
    or (room == 0 and plan.entrance == to)
    or (plan.cell(to) is :exit(i) and plan.exits[i].room == room)
    or any i, link in plan.links {
      is_on_link(plan, i, to) and (link.from == room or link.to == room)
    }
}

// Whoever steps off a link's doors and corridor is in one of its two rooms. So there's no way
// between rooms that the room graph doesn't show.
pub proof fn a_link_only_leads_to_its_rooms(plan: Plan, index: Int, from: Point, to: Point) {
  require is_on_link(plan, index, from), from.adjoins(to), plan.cell(to).is_walkable()
  claim is_on_link(plan, index, to)
    or plan.cell(to) == :floor(plan.links[index].from)
    or plan.cell(to) == :floor(plan.links[index].to)
}

spec fn is_on_link(plan: Plan, link: Int, at: Point) -> Bool {
  plan.cell(at) == :corridor(link)
    or (plan.cell(at) is :door(door) and plan.doors[door].link == link)
}

pub proof fn a_door_names_the_link_that_it_ends(plan: Plan) {
  claim every i, door in plan.doors {
    plan.links[door.link].first_door == i or plan.links[door.link].last_door == i
  }

  claim every i, link in plan.links {
    plan.doors[link.first_door].link == i and plan.doors[link.last_door].link == i
  }
}

// It stays out of the walls too, even those of the two rooms that it joins.
pub proof fn a_corridor_never_cuts_through_a_room(plan: Plan, on_floor: Point) {
  claim every room in plan.rooms {
    every link in plan.links {
      every at in link.corridor { not (room.floor.has(on_floor) and on_floor.touches(at)) }
    }
  }
}

pub proof fn complete_means_every_wish_is_met(outcome: Outcome, wishes: Wishes) {
  require outcome.accounts_for_rooms(wishes), outcome.accounts_for_connections(wishes)
  require outcome.accounts_for_exits(wishes), outcome.accounts_for_walks(wishes)
  claim outcome.is_complete() == wishes_are_met(outcome.plan, wishes)

  if outcome.missed.first() is some(missed) { prove outcome.missed.has(missed) }
  if outcome.too_far.first() is some(room) { prove outcome.too_far.has(room) }
  if outcome.left_out.keys().first() is some(name) { prove wishes.lists(name) }
  prove every index, room in outcome.plan.rooms {
    every connection in wishes.connections {
      connection.from != room.kind
        or outcome.missed.has(Missed { room: index, to: connection.to })
          != is_linked(outcome.plan, index, connection.to)
    }
  }
}

spec fn wishes_are_met(plan: Plan, wishes: Wishes) -> Bool {
  (every kind in wishes.kinds { plan.count_of(kind.name) == kind.count })
    and plan.exits.size == wishes.exits
    and (every room in plan.rooms {
      every at: Point {
        if wishes.longest_walk is some(limit) and room.floor.has(at) { leads_out(plan, at, limit) }
      }
    })
    and every index, room in plan.rooms {
      every connection in wishes.connections {
        if connection.from == room.kind { is_linked(plan, index, connection.to) }
      }
    }
}

spec fn is_linked(plan: Plan, room: Int, kind: Str) -> Bool {
  any link in plan.links {
    (link.from == room and plan.rooms[link.to].kind == kind)
      or (link.to == room and plan.rooms[link.from].kind == kind)
  }
}

pub proof fn the_entrance_leads_outside(plan: Plan) {
  claim plan.rooms.is_empty() or any start: Point {
    any inward: Direction { plan.is_entered_from(start, inward) }
  }

  plan.entry_is_walked()
}

// Someone who walks straight out of an exit's room goes through its gap, which has a wall on each
// hand, and over its path, and is then outside.
pub proof fn an_exit_leads_outside(plan: Plan, at: Point) {
  claim if plan.cell(at) is :exit(index) { plan.exits[index].gap == at }
  claim every index, exit in plan.exits {
    plan.cell(exit.gap) == :exit(index)
      and exit.lists_its_path()
      and (if exit.steps_to(at) == -1 { plan.cell(at) == :floor(exit.room) })
      and (if exit.gap.adjoins(at) and exit.steps_to(at) is none { plan.cell(at) is :wall })
      and (if exit.crosses(at) { plan.cell(at) is :approach })
      and (if exit.ends_at(at) { plan.cell(at) is :outside })
  }
}

// Whoever steps off an exit's gap and path, and stays within the outline, is in its own room. So it
// opens no way between rooms.
pub proof fn an_exit_only_leads_to_its_room(plan: Plan, index: Int, from: Point, to: Point) {
  require 0 <= index < plan.exits.size, is_on_exit(plan.exits[index], from)
  require from.adjoins(to), plan.cell(to).is_walkable()
  claim is_on_exit(plan.exits[index], to) or plan.cell(to) == :floor(plan.exits[index].room)
}

spec fn is_on_exit(exit: Exit, at: Point) -> Bool { at == exit.gap or exit.crosses(at) }

pub proof fn a_dead_end_has_one_link_and_no_exit(plan: Plan, wishes: Wishes, room: Int) {
  require is_dead_end(plan, wishes, room)
  claim every i, a in plan.links {
    every j, b in plan.links {
      if (a.from == room or a.to == room) and (b.from == room or b.to == room) { i == j }
    }
  }

  claim every exit in plan.exits { exit.room != room }
}

// Whoever comes into a dead end can only go back the way they came, so no walk passes through it.
pub proof fn a_dead_end_is_left_the_way_it_was_entered(
  plan: Plan,
  wishes: Wishes,
  room: Int,
  before: Point,
  first: Point,
  last: Point,
  after: Point,
) {
  require is_dead_end(plan, wishes, room)
  require steps_off(plan, room, first, before), steps_off(plan, room, last, after)
  claim before == after

  a_dead_end_has_one_link_and_no_exit(plan, wishes, room)
  a_room_is_only_left_by_its_links(plan, room, first, before)
  a_room_is_only_left_by_its_links(plan, room, last, after)
}

pub proof fn a_dead_end_only_has_the_entrance_if_it_is_alone(plan: Plan, wishes: Wishes) {
  require is_dead_end(plan, wishes, 0)
  claim plan.rooms.size == 1
}

// The room is of a kind that's marked, in a plan that meets the claims of `grow`.
spec fn is_dead_end(plan: Plan, wishes: Wishes, room: Int) -> Bool {
  plan.keeps_dead_ends_of(wishes)
    and plan.has_only_exits_of(wishes)
    and 0 <= room < plan.rooms.size
    and wishes.has_dead_end(plan.rooms[room].kind)
}

spec fn steps_off(plan: Plan, room: Int, from: Point, to: Point) -> Bool {
  plan.cell(from) == :floor(room)
    and from.adjoins(to)
    and plan.cell(to).is_walkable()
    and plan.cell(to) != :floor(room)
}

// A room's walk is the least limit that all of its floor is within.
pub proof fn a_walk_is_the_most_steps(plan: Plan, steps: Steps, room: Int, limit: Size) {
  require steps.are_those_of(plan), 0 <= room < plan.rooms.size
  claim if steps.walk(room) returns walk {
    (walk <= limit) == every at: Point {
      if plan.rooms[room].floor.has(at) { leads_out(plan, at, limit) }
    }
  }
}

// However you explore from the entrance, if you go on until there's no walkable cell next to one
// that you've seen, you've seen all of every room.
pub proof fn every_room_can_be_reached(plan: Plan, seen: Set<Point>) {
  require is_explored(plan, seen)
  claim every room in plan.rooms { has_all(seen, room.floor) }

  prove every index in 0..plan.rooms.size { has_all(seen, plan.rooms[index].floor) } by {
    room_is_reached(plan, seen, index)
  }
}

spec fn is_explored(plan: Plan, seen: Set<Point>) -> Bool {
  (if plan.entrance is some(at) { seen.has(at) }) and every from: Point {
    every to: Point {
      if seen.has(from) and from.adjoins(to) and plan.cell(to).is_walkable() { seen.has(to) }
    }
  }
}

spec fn has_all(seen: Set<Point>, floor: Rect) -> Bool {
  every at: Point {
    if floor.has(at) { seen.has(at) }
  }
}

// By induction, since each room is linked to an earlier one.
proof fn room_is_reached(plan: Plan, seen: Set<Point>, room: Int) {
  require is_explored(plan, seen), 0 <= room < plan.rooms.size
  claim has_all(seen, plan.rooms[room].floor)
  decreases room

  if room == 0 {
    if plan.entrance is some(at) { room_is_entered(plan, seen, 0, at) }
  } else if plan.links.find_where(link => link.to == room and link.from < room) is some(index) {
    link = plan.links[index]
    room_is_reached(plan, seen, link.from)
    link_is_walked(plan, seen, index)

    // The prover can find this last step, but it completes the argument for a reader.
    room_is_entered(plan, seen, room, plan.doors[link.last_door].at)
  }
}

proof fn link_is_walked(plan: Plan, seen: Set<Point>, index: Int) {
  require is_explored(plan, seen), 0 <= index < plan.links.size
  require has_all(seen, plan.rooms[plan.links[index].from].floor)
  claim seen.has(plan.doors[plan.links[index].last_door].at)

  link = plan.links[index]
  door = plan.doors[link.first_door].at
  prove seen.has(nearest(plan.rooms[link.from].floor, door))
  prove every step in 0..link.corridor.size { seen.has(link.corridor[step]) }
}

proof fn room_is_entered(plan: Plan, seen: Set<Point>, room: Int, door: Point) {
  require is_explored(plan, seen), 0 <= room < plan.rooms.size
  require seen.has(door), plan.rooms[room].floor.borders(door)
  claim has_all(seen, plan.rooms[room].floor)

  floor = plan.rooms[room].floor
  prove every at: Point {
    if floor.has(at) { seen.has(at) }
  } by {
    floor_is_crossed(plan, seen, room, nearest(floor, door), at)
  }
}

// By induction on the distance, a step at a time.
proof fn floor_is_crossed(plan: Plan, seen: Set<Point>, room: Int, from: Point, to: Point) {
  require is_explored(plan, seen), 0 <= room < plan.rooms.size
  require plan.rooms[room].floor.has(from), plan.rooms[room].floor.has(to), seen.has(from)
  claim seen.has(to)
  decreases (from.x - to.x).abs() + (from.y - to.y).abs()

  if from.x != to.x {
    floor_is_crossed(plan, seen, room, Point { ..from, x: toward(from.x, to.x) }, to)
  } else if from.y != to.y {
    floor_is_crossed(plan, seen, room, Point { ..from, y: toward(from.y, to.y) }, to)
  }
}

spec fn toward(from: Int, to: Int) -> Int {
  if from < to { from + 1 } else { from - 1 }
}

// The floor's cell that's nearest to a point.
spec fn nearest(floor: Rect, at: Point) -> Point {
  Point {
    x: max(floor.left, min(at.x, floor.right - 1)),
    y: max(floor.top, min(at.y, floor.bottom - 1)),
  }
}
