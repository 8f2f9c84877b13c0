// A floor plan, and the few steps that build one. The searches in other modules only propose steps.
// Each step checks what it's given, and it's proved that a step which passes keeps the plan's
// claims.

part building, plan_rules

import ./geometry { Direction, Point, Rect }
import ./grid { Cell, Grid }
import ./outline { Gate, Outline }
import ./wishes { Wishes }

// The walls are in the cells around the floor, and neighboring rooms share them.
pub data Room { kind: Text, floor: Rect }

// A door and the floor on each side of it. Someone who walks along its link, from the first room to
// the second, comes from behind and goes on ahead.
pub data Door { at: Point, behind: Point, ahead: Point, link: Int }

// An edge of the room graph, between two indexes in the plan's rooms. It's a corridor, whose cells
// are in walking order, with an index in the plan's doors for each end. If the rooms share a door,
// the corridor is empty and both ends are that door.
pub data Link { from: Int, to: Int, first_door: Int, last_door: Int, corridor: List<Point> }

// A gap in a room's wall, and the way that someone faces as they leave by it. The room is an index
// in the plan's rooms. The path's cells run from the gap to the outline's edge, and there are none
// if the gap is on that edge.
pub data Exit { room: Int, gap: Point, outward: Direction, path: List<Point> }

pub type Plan {
  pub readonly width: Size,
  pub readonly height: Size,
  grid: Grid,

  // It leads into the first room, and is none only if there are no rooms.
  pub readonly entrance: Point? = none,

  // The way in to the entrance, which only claims need.
  internal readonly entry: ProofOnly<Entry?> = proof_only(none),

  pub readonly rooms: List<Room> = [],
  pub readonly links: List<Link> = [],
  pub readonly doors: List<Door> = [],

  // These are in the order they were chosen.
  pub readonly exits: List<Exit> = [],
}
  claim rooms_match(@grid, @rooms) and doors_match(@grid, @doors) and corridors_match(@grid, @links)
  claim is_walled(@grid)

  // Each link joins two rooms and can be walked from end to end, and there are no other doors.
  claim every link in @links { is_walkway(link, @rooms, @doors) }
  claim doors_serve_links(@doors, @links)

  // Each room is linked to an earlier one, and the first has the entrance.
  claim every room in 1..@rooms.size {
    any link in @links { link.to == room and link.from < room }
  }
  claim (@entrance is none) == @rooms.is_empty()
  claim if @entrance is some(at) { @grid.cell(at) is :entrance and @rooms[0].floor.borders(at) }

  // The entrance leads from the outside to the first room. Until there is one, nothing is built.
  claim match @entry {
    some(entry) => @entrance == entry.opening.at and is_only_way_in(entry, @grid)
    none => @entrance is none and is_bare(@grid)
  }

  claim exits_match(@grid, @exits)
  claim if @entry is some(entry) { approaches_match(@grid, entry, @exits) }

// A way from one room to another: a shared door, or a corridor and the doors at its ends.
internal data Passage { first: Opening, corridor: List<Point>, last: Opening }

// A place for a door, and the way through it.
internal data Opening { at: Point, direction: Direction }

// A place for the entrance, and how many cells lie between it and the outside.
internal data Entry { opening: Opening, approach: Size }

// Any point beyond the grid is outside.
pub fn Plan.cell(self, at: Point) -> Cell { @grid.cell(at) }

// Nothing is built beyond the outline, and no cell within it is labeled as outside.
pub spec fn Plan.keeps_to(self, outline: Outline) -> Bool {
  @width == outline.width
    and @height == outline.height
    and every at: Point { (@cell(at) is :outside) == not outline.has(at) }
}

// Each room is of a listed kind and has a size that it allows, and no kind has more rooms than were
// requested.
pub spec fn Plan.has_only_rooms_of(self, wishes: Wishes) -> Bool {
  (every room in @rooms {
    any kind in wishes.kinds { kind.name == room.kind and kind.has_size_of(room.floor) }
  }) and every kind in wishes.kinds { @count_of(kind.name) <= kind.count }
}

// No link starts from a dead end, and no two lead to the same one.
pub spec fn Plan.keeps_dead_ends_of(self, wishes: Wishes) -> Bool {
  dead_ends_are_kept(@rooms, @links, wishes)
}

pub spec fn Plan.count_of(self, kind: Str) -> Int { @rooms.count(room => room.kind == kind) }

pub spec fn Plan.has_no_corridor_over(self, length: Int) -> Bool {
  every link in @links { link.corridor.size <= length }
}

// Someone who starts outside and walks straight in crosses any approach, and then the entrance, and
// is in the first room.
pub spec fn Plan.is_entered_from(self, start: Point, inward: Direction) -> Bool {
  gap = @entrance else return false
  distance = start.steps_to(gap, inward) else return false
  distance >= 1 and @cell(start) is :outside and every at: Point {
    if start.steps_to(at, inward) is some(steps) {
      (if 0 < steps < distance { @cell(at) is :approach })
        and (if steps == distance { @cell(at) is :entrance })
        and (if steps == distance + 1 { @cell(at) == :floor(0) })
    }
  }
}

// A fixed entrance is where people step inside the outline. Any other is reached from the open air,
// over at most two cells of approach.
pub spec fn Plan.is_entered_as_allowed(self, outline: Outline) -> Bool {
  gap = @entrance else return true
  any start: Point {
    any inward: Direction {
      @is_entered_from(start, inward) and match outline.entrance {
        some(fixed) => start.steps_to(fixed, inward) == 1
        none => outline.is_open_air(start) and start.steps_to(gap, inward) is some(1..=3)
      }
    }
  }
}

// There are no more exits than were requested, and each is in a kind of room that may have one.
pub spec fn Plan.has_only_exits_of(self, wishes: Wishes) -> Bool {
  @exits.size <= wishes.exits and every exit in @exits {
    0 <= exit.room < @rooms.size
      and (wishes.exit_kinds.is_empty() or wishes.exit_kinds.has(@rooms[exit.room].kind))
      and not wishes.has_dead_end(@rooms[exit.room].kind)
  }
}

// No exit leads to a closed courtyard.
pub spec fn Plan.has_exits_to_open_air(self, outline: Outline) -> Bool {
  every exit in @exits {
    every at: Point {
      if exit.ends_at(at) { outline.is_open_air(at) }
    }
  }
}

internal fn Plan.new(outline: Outline) -> Plan {
  claim result.keeps_to(outline) and result.rooms.is_empty() and result.links.is_empty()
  claim result.exits.is_empty()

  Plan { width: outline.width, height: outline.height, grid: Grid.new(outline) }
}

internal fn Plan.has_space_for(self, floor: Rect) -> Bool {
  claim result == @is_free(floor)

  @grid.has_space_for(floor)
}

internal spec fn Plan.is_free(self, floor: Rect) -> Bool {
  opaque
  @grid.is_free(floor)
}

// A door needs a wall to stand in, with more wall on each hand.
internal fn Plan.allows_door(self, opening: Opening) -> Bool {
  across = opening.direction.clockwise()
  [-1, 0, 1].all(offset => @cell(opening.at.step(across, offset)) is :wall)
}

// Builds the first room, with the entrance and its approach.
internal fn Plan.begin(edit self, take room: Room, entry: Entry) {
  require @rooms.is_empty() and @has_space_for(room.floor)
  require room.floor.has(entry.opening.ahead())
  proved require every at: Point {
    (if entry.crosses(at) { @cell(at) is not :outside })
      and if entry.starts_from(at) { @cell(at) is :outside }
  }

  claim keeps(old @grid, @grid)
  claim @rooms == [old room] and @entry == entry

  entrance = entry.opening
  build_room(edit @grid, room.floor, 0)
  @rooms.push(room)
  @grid.open_wall(entrance.at, :entrance)
  @entrance = entrance.at
  @entry = proof_only(entry)

  outward = entrance.direction.opposite()
  @grid.fill(Rect.of_cell(entrance.at).stretched(outward, entry.approach), :approach)
}

// Builds a room at the far end of a passage from one that's already there.
internal fn Plan.add_room(edit self, take room: Room, from: Int, passage: Passage) {
  require 0 <= from < @rooms.size and @has_space_for(room.floor)
  proved require @exits.is_empty()
  claim keeps(old @grid, @grid)
  claim @rooms == old @rooms + [old room]
  claim adds_link(old @links, @links, from, old @rooms.size, passage)

  to = @rooms.size
  build_room(edit @grid, room.floor, to)
  @rooms.push(room)

  // allow(slow-guard): the check is linear in the length of the corridor.
  build_link(edit @grid, edit @doors, edit @links, @rooms, from, to, passage)
}

// Builds a passage between two rooms that are already there.
internal fn Plan.connect(edit self, from: Int, to: Int, passage: Passage) {
  require 0 <= from < @rooms.size and 0 <= to < @rooms.size and from != to
  proved require @exits.is_empty()
  claim keeps(old @grid, @grid)
  claim adds_link(old @links, @links, from, to, passage)

  // allow(slow-guard): the check is linear in the length of the corridor.
  build_link(edit @grid, edit @doors, edit @links, @rooms, from, to, passage)
}

// Walks straight in from a gate, and returns the exit that could be built in the first wall.
internal fn Plan.exit_through(self, gate: Gate) -> Exit? {
  proved require every outside: Point {
    if outside.steps_to(gate.at, gate.inward) == 1 { @cell(outside) is :outside }
  }

  claim if result is some(exit) {
    @has_place_for(exit)
      and every at: Point { exit.ends_at(at) == (at.steps_to(gate.at, gate.inward) == 1) }
  }

  across = gate.inward.clockwise()
  var at = gate.at, length: Size = 0
  while @cell(at) is :unused {
    invariant gate.at.steps_to(at, gate.inward) == length
    invariant every passed: Point {
      (if gate.at.steps_to(passed, gate.inward) is some(steps) and 0 <= steps < length {
        @cell(passed) is :unused
      })
        and if gate.at.has_beside(passed, gate.inward, 0, length) { @cell(passed) is not :approach }
    }

    // People could step sideways from one room's path onto another's.
    if [-1, 1].any(offset => @cell(at.step(across, offset)) is :approach) { return none }
    at = at.step(gate.inward)
    length += 1
  }

  opening = Opening { at, direction: gate.inward }
  if not @allows_door(opening) { return none }
  :floor(room) = @cell(opening.ahead()) else return none

  outward = gate.inward.opposite()
  exit = Exit { room, gap: at, outward, path: List.filled_by(length, i => at.step(outward, i + 1)) }
  prove every side: Point {
    if exit.passes(side) and @cell(side).is_walkable() { @cell(side) is :approach }
  } by {
    @only_approaches_meet_bare_ground(exit, side)
  }

  exit
}

internal spec fn Plan.has_place_for(self, exit: Exit) -> Bool {
  0 <= exit.room < @rooms.size and @cell(exit.gap) is :wall and runs_outside(exit, @grid, :unused)
}

internal fn Plan.add_exit(edit self, take exit: Exit) {
  proved require @has_place_for(exit)
  claim keeps(old @grid, @grid) and @exits == old @exits + [old exit]

  prove every earlier in @exits {
    every at: Point {
      if earlier.passes(at) { at != exit.gap and not exit.crosses(at) }
    }
  } by {
    @new_exit_is_apart(exit, earlier, at)
  }

  @grid.open_wall(exit.gap, :exit(@exits.size))
  @grid.fill(Rect.of_cell(exit.gap).stretched(exit.outward, exit.path.size), :approach)
  @exits.push(exit)
}

internal fn Passage.shared_door(door: Opening) -> Passage {
  Passage { first: door, corridor: [], last: door }
}

// The entrance and its approach are within the outline, and begin where it lets people in. Unless
// that place was fixed, the approach is at most two cells long.
internal spec fn Entry.suits(self, outline: Outline) -> Bool {
  (outline.entrance is not none or @approach <= 2) and every at: Point {
    (if @crosses(at) { outline.has(at) })
      and (if @starts_from(at) { not outline.has(at) })
      and if @steps_from(at) == @approach { outline.opens_at(at, @opening.direction) }
  }
}

// Says whether a point is the entrance or on its approach.
internal spec fn Entry.crosses(self, at: Point) -> Bool {
  @steps_from(at) is some(steps) and 0 <= steps <= @approach
}

// Says whether this is where someone stands just before they come in.
internal spec fn Entry.starts_from(self, at: Point) -> Bool { @steps_from(at) == @approach + 1 }

// How many steps inward lead from a point to the entrance, if it's in line with it.
internal spec fn Entry.steps_from(self, at: Point) -> Int? {
  at.steps_to(@opening.at, @opening.direction)
}

// How many steps outward lead from the gap to a point, if it's in line with it.
pub spec fn Exit.steps_to(self, at: Point) -> Int? { @gap.steps_to(at, @outward) }

// Says whether a point is on the path.
pub spec fn Exit.crosses(self, at: Point) -> Bool {
  @steps_to(at) is some(steps) and 1 <= steps <= @path.size
}

// Says whether a point is just to one side of the path.
spec fn Exit.passes(self, at: Point) -> Bool { @gap.has_beside(at, @outward, 1, @path.size + 1) }

// Says whether this is where someone stands just after they've left.
pub spec fn Exit.ends_at(self, at: Point) -> Bool { @steps_to(at) == @path.size + 1 }

pub spec fn Exit.lists_its_path(self) -> Bool {
  every i, at in @path { @steps_to(at) == i + 1 }
}

internal fn Opening.behind(self) -> Point { @at.step(@direction, -1) }

internal fn Opening.ahead(self) -> Point { @at.step(@direction) }

// Says whether this is in one of the floor's walls, and faces inward.
internal spec fn Opening.leads_onto(self, floor: Rect) -> Bool {
  not floor.has(@at)
    and any ahead: Point { @at.steps_to(ahead, @direction) == 1 and floor.has(ahead) }
}

fn Opening.door(self, link: Int) -> Door {
  claim result.at.is_between(result.behind, result.ahead)

  Door { at: @at, behind: @behind(), ahead: @ahead(), link }
}

// Says whether the corridor stays clear of a floor and its walls.
internal fn Passage.avoids(self, floor: Rect) -> Bool {
  not @corridor.any(at => floor.with_border().has(at))
}

// Says whether the passage goes from one floor to the other, a cell at a time.
fn Passage.leads(self, from: Rect, to: Rect) -> Bool {
  if not (from.has(@first.behind()) and to.has(@last.ahead())) { return false }
  if @corridor.is_empty() { return @first == @last }

  @corridor[0] == @first.ahead()
    and @corridor[@corridor.size - 1] == @last.behind()
    and every i in 1..@corridor.size { @corridor[i - 1].is_next_to(@corridor[i]) }
}
