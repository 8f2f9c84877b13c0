// Checks the rules in NOTES.md on a finished plan, as a user would see it.

import floorplan { Cell, Direction, Missed, Outcome, Outline, Plan, Point, Rect, RoomKind, Wishes }
import ./cells { cells_of, every_cell, flood, is_free, least_floors_at, open_air_of }
import ./samples { connection, is_dead_end, linked_kinds }
import ./ways_out { expect_ways_out }

pub fn expect_rules(outcome: Outcome, wishes: Wishes, outline: Outline) {
  plan = outcome.plan
  expect_outline_kept(plan, outline)
  expect_rooms_apart(plan)
  expect_all_reachable(plan)
  expect_entrance_allowed(plan, outline)
  expect_first_room_placed(plan, wishes, outline)
  expect_doors_on_floor(plan)
  expect_graph_matches_cells(plan)
  expect_walls_closed(plan)
  expect_loops_required(plan, wishes)
  expect_dead_ends_kept(plan, wishes)
  expect_ways_out(outcome, wishes, outline)
  expect_rooms_accounted_for(outcome, wishes)
  expect_connections_accounted_for(outcome, wishes)
  for kind in wishes.kinds {
    if outcome.left_out.has(kind.name) { expect_no_space_for(plan, kind, wishes) }
  }
}

fn is_floor(cell: Cell) -> Bool { cell is :floor(_) | :corridor(_) }

fn expect_outline_kept(plan: Plan, outline: Outline) {
  for at in every_cell(plan) { expect (plan.cell(at) is :outside) == not outline.has(at) }
}

fn expect_rooms_apart(plan: Plan) {
  for index, room in plan.rooms {
    for at in cells_of(room.floor) { expect plan.cell(at) == :floor(index) }
  }

  for at in every_cell(plan) {
    if plan.cell(at) is :floor(index) { expect plan.rooms[index].floor.has(at) }
  }
}

fn expect_all_reachable(plan: Plan) {
  expect (plan.entrance is none) == plan.rooms.is_empty()
  starts: List<Point> = if plan.entrance is some(at) { [at] } else { [] }
  reached = flood(starts, at => plan.cell(at).is_walkable())
  for at in every_cell(plan) { expect plan.cell(at).is_walkable() == reached.has(at) }
}

// Walks out from the entrance, to see where that leaves the outline.
fn expect_entrance_allowed(plan: Plan, outline: Outline) {
  entrance = plan.entrance else return
  expect every_cell(plan).filter(at => plan.cell(at) is :entrance) == [entrance]
  inward = Direction.all.first_where(way => plan.cell(entrance.step(way)) == :floor(0))
    else panic("the entrance doesn't lead into the first room")

  var approach = 0
  while plan.cell(entrance.step(inward, -1 - approach)) is :approach { approach += 1 }
  start = entrance.step(inward, -1 - approach)
  expect plan.cell(start) == :outside
  expect approach_length(plan) == approach

  if outline.entrance is some(fixed) {
    expect start.step(inward) == fixed
  } else {
    expect approach <= 2 and open_air_of(outline).has(start)
  }
}

// Counts the cells that are labeled as an approach, apart from the paths of exits.
fn approach_length(plan: Plan) -> Int {
  every_cell(plan).count(at => plan.cell(at) is :approach) - plan.exits.sum(exit => exit.path.size)
}

// The first room is of the first kind that fits at an entrance, so a plan is only empty if no kind
// fits. Dead ends come after all the others. It's in the largest piece where its kind fits, and is
// set back no further than it has to be there.
fn expect_first_room_placed(plan: Plan, wishes: Wishes, outline: Outline) {
  for kind in wishes.kinds
      .filter(wanted => wanted.count > 0)
      .sorted_by(wanted => wanted.is_dead_end) {
    ways_in = ways_in_that_fit(kind, outline)
    if ways_in.is_empty() { continue }
    expect plan.rooms.first()?.kind == kind.name

    chosen = piece_of(plan.entrance else panic("there's no entrance"), outline)
    var seen = copy chosen
    for way_in in ways_in {
      if seen.has(way_in.entrance) { continue }
      other = piece_of(way_in.entrance, outline)
      expect other.size <= chosen.size
      seen.add_all(other)
    }

    shortest =
      ways_in.filter(way_in => chosen.has(way_in.entrance)).map(way_in => way_in.approach).min()
    expect approach_length(plan) == shortest
    return
  }

  expect plan.rooms.is_empty()
}

// Returns the outline's cells that are joined to this one, side to side.
fn piece_of(start: Point, outline: Outline) -> Set<Point> { flood([start], at => outline.has(at)) }

data WayIn { entrance: Point, approach: Int }

// Tries the kind's least size everywhere, with an entrance in each cell of its walls, and returns
// those that are allowed.
fn ways_in_that_fit(kind: RoomKind, outline: Outline) -> List<WayIn> {
  open_air = open_air_of(outline)
  var ways_in = List<WayIn>()
  for at in cells_of(Rect { left: 0, top: 0, right: outline.width, bottom: outline.height }) {
    for floor in least_floors_at(kind, at) {
      if not cells_of(floor.with_border()).all(cell => outline.has(cell)) { continue }
      for inward in Direction.all {
        for inside in cells_of(floor).filter(cell => not floor.has(cell.step(inward, -1))) {
          var approach = 0
          while outline.has(inside.step(inward, -2 - approach)) { approach += 1 }
          start = inside.step(inward, -2 - approach)
          is_allowed = match outline.entrance {
            some(fixed) => start.step(inward) == fixed
            none => approach <= 2 and open_air.has(start)
          }

          if is_allowed {
            ways_in.push(WayIn { entrance: inside.step(inward, -1), approach })
          }
        }
      }
    }
  }

  ways_in
}

fn expect_doors_on_floor(plan: Plan) {
  expect every_cell(plan).count(at => plan.cell(at) is :door(_)) == plan.doors.size
  for index, door in plan.doors {
    expect plan.cell(door.at) == :door(index)
    direction =
      Direction.all.first_where(way => door.at.step(way) == door.ahead) else panic("no side")
    expect door.behind == door.at.step(direction, -1)
    for offset in [-1, 1] {
      expect is_floor(plan.cell(door.at.step(direction, offset)))
      expect plan.cell(door.at.step(direction.clockwise(), offset)) == :wall
    }
  }
}

// Walks along each link, and expects to see just its own doors and corridor.
fn expect_graph_matches_cells(plan: Plan) {
  corridor_cells = every_cell(plan).count(at => plan.cell(at) is :corridor(_))
  expect corridor_cells == plan.links.sum(link => link.corridor.size)

  var pairs = Set<(Int, Int)>()
  for index, link in plan.links {
    pair = (min(link.from, link.to), max(link.from, link.to))
    expect link.from != link.to and not pairs.has(pair)
    pairs.add(pair)

    doors = plan.doors.filter(door => door.link == index)
    expect doors.size == if link.corridor.is_empty() { 1 } else { 2 }
    (first, last) = (doors[0], doors[doors.size - 1])
    expect (plan.doors[link.first_door], plan.doors[link.last_door]) == (first, last)
    expect plan.cell(first.behind) == :floor(link.from)
    expect plan.cell(last.ahead) == :floor(link.to)

    var before = first.at
    for at in link.corridor {
      expect plan.cell(at) == :corridor(index)
      expect Direction.all.any(direction => before.step(direction) == at)

      // It's one cell wide and has no branches, which the claims alone would allow.
      expect Direction.all.count(direction => plan.cell(at.step(direction)).is_walkable()) == 2
      before = at
    }

    expect link.corridor.is_empty() or (link.corridor[0], before) == (first.ahead, last.behind)
  }
}

// A link either reaches a new room, or makes a required connection that no earlier link made.
fn expect_loops_required(plan: Plan, wishes: Wishes) {
  var reached = Set.of([0]), made = Set<(Int, Text)>()
  for link in plan.links {
    ends = [(link.from, plan.rooms[link.to].kind), (link.to, plan.rooms[link.from].kind)]
    expect not reached.has(link.to) or ends.any(((room, to)) => {
      wishes.connections.has(connection(plan.rooms[room].kind, to)) and not made.has((room, to))
    })

    reached.add(link.to)
    for (room, to) in ends { made.add((room, to)) }
  }
}

// A dead end has one gap in its walls. With them all shut, every other room and every exit can
// still be reached from the entrance.
fn expect_dead_ends_kept(plan: Plan, wishes: Wishes) {
  shut = List.filled_by(plan.rooms.size, room => is_dead_end(plan, room, wishes))
  if not shut.has(true) { return }

  for room in 0..plan.rooms.size {
    if not shut[room] { continue }
    gaps = cells_of(plan.rooms[room].floor.with_border())
      .filter(at => plan.cell(at) is :door(_) | :entrance | :exit(_))
    expect gaps.size == 1 and plan.cell(gaps[0]) is not :exit(_)
    expect linked_kinds(plan, room).size <= 1
  }

  seen = flood([plan.entrance else panic("there's no entrance")], at => {
    cell = plan.cell(at)
    cell.is_walkable() and not (cell is :floor(room) and shut[room])
  })

  for index, room in plan.rooms {
    expect shut[index] or cells_of(room.floor).all(at => seen.has(at))
  }

  expect plan.exits.all(exit => seen.has(exit.gap))
}

// Nobody can leave a room or a corridor but by a door or a way out, even with a diagonal step.
fn expect_walls_closed(plan: Plan) {
  for at in every_cell(plan).filter(at => is_floor(plan.cell(at))) {
    for near in cells_of(Rect.of_cell(at).with_border()) {
      expect plan.cell(near) == plan.cell(at)
        or plan.cell(near) is :wall | :door(_) | :entrance | :exit(_)
    }
  }
}

fn expect_rooms_accounted_for(outcome: Outcome, wishes: Wishes) {
  rooms = outcome.plan.rooms
  expect rooms.all(room => wishes.kinds.any(kind => kind.name == room.kind))
  expect outcome.left_out.all((name, count) => {
    count > 0 and wishes.kinds.any(kind => kind.name == name)
  })

  for kind in wishes.kinds {
    placed = rooms.filter(room => room.kind == kind.name)
    expect placed.size + (outcome.left_out.get(kind.name) else 0) == kind.count
    for room in placed {
      (a, b) = (room.floor.right - room.floor.left, room.floor.bottom - room.floor.top)
      expect [(a, b), (b, a)].any(((width, length)) => {
        kind.width.min <= width <= kind.width.max and kind.length.min <= length <= kind.length.max
      })
    }
  }
}

fn expect_connections_accounted_for(outcome: Outcome, wishes: Wishes) {
  plan = outcome.plan
  var missed = Set<Missed>()
  for index, room in plan.rooms {
    linked = linked_kinds(plan, index)
    for wish in wishes.connections {
      if wish.from != room.kind or linked.has(wish.to) { continue }
      missed.add(Missed { room: index, to: wish.to })

      // It wasn't given up while one more door would have made it, unless that's a dead end's
      // second.
      if is_dead_end(plan, index, wishes) { continue }
      expect rooms_a_door_away(plan, room.floor, wishes)
        .all(other => plan.rooms[other].kind != wish.to)
    }
  }

  expect Set.of(outcome.missed) == missed and outcome.missed.size == missed.size
}

// Tries the kind's least size everywhere. Wherever it fits, no door could lead to it from a room.
fn expect_no_space_for(plan: Plan, kind: RoomKind, wishes: Wishes) {
  for at in every_cell(plan).filter(at => plan.cell(at) is :unused) {
    for floor in least_floors_at(kind, at) {
      if is_free(plan, floor) { expect rooms_a_door_away(plan, floor, wishes).is_empty() }
    }
  }
}

// Returns the rooms that a new door in this floor's walls could lead to, apart from dead ends.
fn rooms_a_door_away(plan: Plan, floor: Rect, wishes: Wishes) -> List<Int> {
  var rooms = List<Int>()
  for at in cells_of(floor) {
    for direction in Direction.all {
      wall = at.step(direction)
      across = direction.clockwise()
      is_solid = [-1, 0, 1].all(offset => plan.cell(wall.step(across, offset)) is :wall)
      if is_solid and plan.cell(wall.step(direction)) is :floor(room) { rooms.push(room) }
    }
  }

  rooms.filter(room => not is_dead_end(plan, room, wishes))
}
