// Replays a finished plan a room at a time, and checks each choice against what else was possible
// then. It relies on the rooms and the links being listed in the order that they were built.

import floorplan { Cell, Direction, Link, Outcome, Plan, Point, Rect, RoomKind, Wishes }
import ./cells { cells_of, least_floors_at }
import ./samples { connection, is_dead_end }

// The plan as it stood at some point.
type Stage {
  plan: read Plan,
  wishes: read Wishes,
  built: Map<Point, Cell> = Map(),
  rooms: Size = 0,
  links: Size = 0,
}

// Visits each room after the first, with the link that reached it and the stage just before.
fn replay(plan: Plan, wishes: Wishes, visit: fn(Stage, Link)) {
  if plan.rooms.is_empty() { return }

  var stage = Stage { plan, wishes }
  stage.add_next_room()
  for link in plan.links {
    if link.to == stage.rooms {
      visit(stage, link)
      stage.add_next_room()
    }

    for at in link.corridor { stage.add_floor(Rect.of_cell(at)) }
    for door in [link.first_door, link.last_door] { stage.built[plan.doors[door].at] = :door(door) }
    stage.links += 1
  }
}

fn Stage.add_next_room(edit self) {
  @add_floor(@plan.rooms[@rooms].floor)
  @rooms += 1
}

fn Stage.add_floor(edit self, floor: Rect) {
  for at in cells_of(floor.with_border()) {
    if floor.has(at) {
      @built[at] = @plan.cell(at)
    } else if @cell(at) is :unused {
      @built[at] = :wall
    }
  }
}

fn Stage.cell(self, at: Point) -> Cell {
  last = @plan.cell(at)
  if last is :outside | :entrance | :approach { last } else { @built.get(at) else Cell.unused }
}

// Says whether a room of this kind, at its least size, could share a door with the host.
fn Stage.has_space_beside(self, host: Int, kind: RoomKind) -> Bool {
  if is_dead_end(@plan, host, @wishes) { return false }

  floor = @plan.rooms[host].floor
  cells_of(floor).any(inside => Direction.all.any(way => {
    door = inside.step(way)
    [-1, 0, 1].all(offset => @cell(door.step(way.clockwise(), offset)) is :wall)
      and @has_space_over(door.step(way), kind)
  }))
}

fn Stage.has_space_over(self, at: Point, kind: RoomKind) -> Bool {
  if @cell(at) is not :unused { return false }

  reach = max(kind.width.min, kind.length.min) - 1
  corners = Rect { ..Rect.of_cell(at), left: at.x - reach, top: at.y - reach }
  cells_of(corners).flat_map(corner => least_floors_at(kind, corner)).any(floor => {
    floor.has(at) and cells_of(floor.with_border()).all(cell => {
      @cell(cell) is :unused or (@cell(cell) is :wall and not floor.has(cell))
    })
  })
}

fn Stage.lacks_link(self, room: Int, kind: Str) -> Bool {
  not @plan.links[..@links].any(link => {
    (link.from == room or link.to == room) and @plan.rooms[link.from + link.to - room].kind == kind
  })
}

// This is for a corridor_percent of 0. A room is only reached by a corridor if it couldn't have
// shared a door with that host, or with another that would have done as well. A bed that's
// placed with its bath still needs its hall, so a door to another's bath wouldn't have.
pub fn expect_corridors_needed(plan: Plan, wishes: Wishes, settled: [Text]) {
  replay(plan, wishes, (stage, link) => {
    if link.corridor.is_empty() { return }

    (host, name) = (plan.rooms[link.from].kind, plan.rooms[link.to].kind)
    kind = wishes.kinds.first_where(listed => listed.name == name) else panic("an unlisted kind")
    is_for_host =
      wishes.connections.has(connection(host, name)) and stage.lacks_link(link.from, name)
    is_for_room = wishes.connections.has(connection(name, host))
    for other, room in plan.rooms[..stage.rooms] {
      may_be_paired = settled.find(name) is some(at) and settled[at + 1..].has(room.kind)
      if is_for_room and room.kind != host and may_be_paired { continue }

      would_do = if is_for_host {
        other == link.from
      } else {
        not is_for_room or wishes.connections.has(connection(name, room.kind))
      }

      expect not (would_do and stage.has_space_beside(other, kind))
    }
  })
}

// A room is never placed while one of an earlier kind could have been, unless the earlier kind or
// one before it may be waiting for this room. A kind waits for no more rooms than it has itself.
// The settled kinds may be placed in any order among themselves, and a dead end may be paired ahead
// of them. If dead ends may wait, that's only for rooms that aren't dead ends.
pub fn expect_earlier_kinds_first(
  plan: Plan,
  wishes: Wishes,
  settled: [Text],
  may_wait: Bool = false,
) {
  replay(plan, wishes, (stage, link) => {
    name = plan.rooms[link.to].kind
    joined = kinds_joined_to(name, wishes)
    for kind in wishes.kinds {
      may_be_waiting = joined.has(kind.name) and kind.count > stage.count_of(name)
      if kind.name == name or may_be_waiting { return }
      if stage.count_of(kind.name) == kind.count { continue }
      if may_wait and kind.is_dead_end and not is_dead_end(plan, link.to, wishes) { continue }
      if settled.has(kind.name) and (settled.has(name) or is_dead_end(plan, link.to, wishes)) {
        continue
      }

      for host in 0..stage.rooms { expect not stage.has_space_beside(host, kind) }
    }
  })
}

// A dead end's link only makes no connection if no room that would have made one had space for it.
pub fn expect_dead_ends_connected(plan: Plan, wishes: Wishes) {
  replay(plan, wishes, (stage, link) => {
    name = plan.rooms[link.to].kind
    kind = wishes.kinds.first_where(listed => listed.name == name) else panic("an unlisted kind")
    if not kind.is_dead_end or stage.would_connect(link.from, name) { return }

    for host in 0..stage.rooms {
      expect not (stage.would_connect(host, name) and stage.has_space_beside(host, kind))
    }

    // It waited for each kind that it shares a connection with, while there was space for that.
    for other in wishes.kinds {
      is_shared = wishes.connections.has(connection(name, other.name))
        or wishes.connections.has(connection(other.name, name))
      if not is_shared
          or other.is_dead_end
          or stage.count_of(other.name) >= min(other.count, kind.count) {
        continue
      }

      for host in 0..stage.rooms { expect not stage.has_space_beside(host, other) }
    }
  })
}

// Says whether a link from the host to a new room of this kind would make a connection.
fn Stage.would_connect(self, host: Int, kind: Str) -> Bool {
  name = @plan.rooms[host].kind
  @wishes.connections.has(connection(kind, name))
    or (@wishes.connections.has(connection(name, kind)) and @lacks_link(host, kind))
}

pub fn wholly_placed(outcome: Outcome, wishes: Wishes) -> List<Text> {
  wishes.kinds.map(kind => kind.name).filter(name => not outcome.left_out.has(name))
}

fn Stage.count_of(self, kind: Str) -> Int { @plan.rooms[..@rooms].count(room => room.kind == kind) }

// Returns the kinds that a chain of connections leads to, in either direction.
fn kinds_joined_to(name: Str, wishes: Wishes) -> Set<Text> {
  var joined = Set<Text>()
  joined.add(name)
  for _ in wishes.kinds {
    for wish in wishes.connections {
      if joined.has(wish.from) or joined.has(wish.to) { joined.extend([wish.from, wish.to]) }
    }
  }

  joined
}
