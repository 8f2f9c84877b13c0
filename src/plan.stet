// A floor plan, and the few steps that build one. The searches in other modules only propose steps.

import ./geometry { Direction, Point, Rect }
import ./grid { Cell, Grid }
import ./outline { Outline }

// The walls are in the cells around the floor, and neighboring rooms share them.
pub data Room { kind: Text, floor: Rect }

// Someone who steps through this door, facing its direction, goes from its link's first room toward
// the second.
pub data Door { at: Point, direction: Direction, link: Int }

// An edge of the room graph, between two indexes in the plan's rooms. It's either one shared door
// and no corridor, or a corridor with a door at each end. The corridor's cells are in walking
// order.
pub data Link { from: Int, to: Int, corridor: List<Point> }

pub type Plan {
  pub readonly width: Size,
  pub readonly height: Size,
  grid: Grid,

  // It leads into the first room, and is none only if there are no rooms.
  pub readonly entrance: Point? = none,

  pub readonly rooms: List<Room> = [],
  pub readonly links: List<Link> = [],
  pub readonly doors: List<Door> = [],
}

// A way from one room to another: a shared door, or a corridor and the doors at its ends.
internal data Passage { first: Opening, corridor: List<Point>, last: Opening }

// A place for a door, and the way through it.
internal data Opening { at: Point, direction: Direction }

// Any point beyond the grid is outside.
pub fn Plan.cell(self, at: Point) -> Cell { @grid.cell(at) }

internal fn Plan.new(outline: Outline) -> Plan {
  Plan { width: outline.width, height: outline.height, grid: Grid.new(outline) }
}

internal fn Plan.has_space_for(self, floor: Rect) -> Bool { @grid.has_space_for(floor) }

// A door needs a wall to stand in, with more wall on each hand.
internal fn Plan.allows_door(self, opening: Opening) -> Bool {
  across = opening.direction.clockwise()
  [-1, 0, 1].all(offset => @cell(opening.at.step(across, offset)) is :wall)
}

// Builds the first room. The approach is how many cells lie between the entrance and the outside.
internal fn Plan.begin(edit self, take room: Room, entrance: Opening, approach: Size) {
  require @rooms.is_empty() and @has_space_for(room.floor)
  require room.floor.has(entrance.at.step(entrance.direction))

  build_room(edit @grid, room.floor, 0)
  @rooms.push(room)
  @grid.open_wall(entrance.at, :entrance)
  @entrance = entrance.at
  for distance in 1..approach + 1 {
    @grid.fill(Rect.of_cell(entrance.at.step(entrance.direction, -distance)), :approach)
  }
}

// Builds a room at the far end of a passage from one that's already there.
internal fn Plan.add_room(edit self, take room: Room, from: Int, passage: Passage) {
  require 0 <= from < @rooms.size and @has_space_for(room.floor)
  require passage.leads(@rooms[from].floor, room.floor)

  to = @rooms.size
  build_room(edit @grid, room.floor, to)
  @rooms.push(room)
  build_passage(edit @grid, edit @doors, passage, @links.size)
  @links.push(Link { from, to, corridor: passage.corridor })
}

// Builds a passage between two rooms that are already there.
internal fn Plan.connect(edit self, from: Int, to: Int, passage: Passage) {
  require 0 <= from < @rooms.size and 0 <= to < @rooms.size and from != to
  require passage.leads(@rooms[from].floor, @rooms[to].floor)

  build_passage(edit @grid, edit @doors, passage, @links.size)
  @links.push(Link { from, to, corridor: passage.corridor })
}

internal fn Passage.shared_door(door: Opening) -> Passage {
  Passage { first: door, corridor: [], last: door }
}

internal fn Opening.behind(self) -> Point { @at.step(@direction, -1) }

internal fn Opening.ahead(self) -> Point { @at.step(@direction) }

// Says whether the corridor stays clear of a floor and its walls.
internal fn Passage.avoids(self, floor: Rect) -> Bool {
  not @corridor.any(at => floor.with_border().has(at))
}

// Says whether the passage goes from one floor to the other, a cell at a time.
fn Passage.leads(self, from: Rect, to: Rect) -> Bool {
  if not (from.has(@first.behind()) and to.has(@last.ahead())) { return false }
  if @corridor.is_empty() { return @first == @last }

  @corridor[0] == @first.ahead()
    and @corridor[@corridor.size - 1] == @last.behind()
    and every i in 1..@corridor.size { @corridor[i - 1].is_next_to(@corridor[i]) }
}

fn build_room(edit grid: Grid, floor: Rect, room: Int) {
  grid.fill(floor, :floor(room))
  grid.fill(floor.with_border(), :wall)
}

fn build_passage(edit grid: Grid, edit doors: List<Door>, passage: Passage, link: Int) {
  require passage.corridor.all(at => grid.has_space_for(Rect.of_cell(at)))

  for at in passage.corridor { grid.fill(Rect.of_cell(at), :corridor(link)) }
  for at in passage.corridor { grid.fill(Rect.of_cell(at).with_border(), :wall) }

  build_door(edit grid, edit doors, passage.first, link)
  if not passage.corridor.is_empty() { build_door(edit grid, edit doors, passage.last, link) }
}

fn build_door(edit grid: Grid, edit doors: List<Door>, opening: Opening, link: Int) {
  grid.open_wall(opening.at, :door(doors.size))
  doors.push(Door { at: opening.at, direction: opening.direction, link })
}
