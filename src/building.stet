// Writes rooms, corridors and doors into the grid. These take a plan's fields one by one, since a
// new room breaks the plan's claims until it's linked.

part of plan

fn build_room(edit grid: Grid, floor: Rect, room: Int) {
  grid.fill(floor, :floor(room))
  grid.fill(floor.with_border(), :wall)
}

fn build_link(
  edit grid: Grid,
  edit doors: List<Door>,
  edit links: List<Link>,
  rooms: [Room],
  from: Int,
  to: Int,
  passage: Passage,
) {
  require 0 <= from < rooms.size and 0 <= to < rooms.size
  require passage.leads(rooms[from].floor, rooms[to].floor)
  proved require from != to and doors_serve_links(doors, links)
  proved require rooms_match(grid, rooms)
    and doors_match(grid, doors)
    and corridors_match(grid, links)
    and is_walled(grid)
  claim rooms_match(grid, rooms)
    and doors_match(grid, doors)
    and corridors_match(grid, links)
    and is_walled(grid)

  // It adds one link, and leaves what was there alone.
  claim keeps(old grid, grid) and keeps_way_in(old grid, grid)
  claim doors.size >= old doors.size and doors[..old doors.size] == old doors
  claim adds_link(old links, links, from, to, passage)
  claim is_walkway(links[old links.size], rooms, doors) and doors_serve_links(doors, links)

  link = links.size
  (first, last) = (passage.first.door(link), passage.last.door(link))
  first_door = doors.size
  build_corridor(edit grid, passage.corridor, link)
  prove rooms[from].floor.has(first.behind) and rooms[to].floor.has(last.ahead)
  prove is_walled(grid)
  prove stands_on_floor(first, grid) and stands_on_floor(last, grid)
  build_door(edit grid, edit doors, first)
  if not passage.corridor.is_empty() { build_door(edit grid, edit doors, last) }
  links.push(Link { from, to, first_door, last_door: doors.size - 1, corridor: passage.corridor })
}

fn build_corridor(edit grid: Grid, corridor: [Point], link: Int) {
  claim keeps_way_in(old grid, grid)
  claim every cell in corridor { is_free_for_corridor(old grid, cell) }
  claim every at: Point {
    grid.cell(at) == with_corridor(old grid, corridor, corridor, link, at)
  }

  for cell in corridor {
    if not grid.has_space_for(Rect.of_cell(cell)) { panic("a corridor is routed over free ground") }
  }

  for index, cell in corridor {
    invariant every at: Point {
      grid.cell(at) == with_corridor(old grid, corridor[..index], [], link, at)
    }

    grid.fill(Rect.of_cell(cell), :corridor(link))
  }

  for index, cell in corridor {
    invariant every at: Point {
      grid.cell(at) == with_corridor(old grid, corridor, corridor[..index], link, at)
    }

    grid.fill(Rect.of_cell(cell).with_border(), :wall)
  }
}

spec fn is_free_for_corridor(grid: Grid, cell: Point) -> Bool {
  grid.cell(cell) is :unused and every at: Point {
    if cell.touches(at) { grid.cell(at) is :unused | :wall }
  }
}

// A cell's label, once some of a corridor has its floor and some has its walls.
spec fn with_corridor(grid: Grid, floored: [Point], walled: [Point], link: Int, at: Point) -> Cell {
  if grid.cell(at) is not :unused { return grid.cell(at) }
  if floored.has(at) { return :corridor(link) }
  if any cell in walled { cell.touches(at) } { :wall } else { :unused }
}

fn build_door(edit grid: Grid, edit doors: List<Door>, door: Door) {
  require has_wall_on_each_hand(door, grid)
  proved require doors_match(grid, doors) and is_walled(grid) and stands_on_floor(door, grid)
  claim doors_match(grid, doors) and is_walled(grid)
  claim doors == old doors + [door] and keeps_way_in(old grid, grid)

  prove stands_in_wall(door, grid)
  grid.open_wall(door.at, :door(doors.size))
  doors.push(door)
}

// Without those walls, people could step sideways from one link's door into another's.
fn has_wall_on_each_hand(door: Door, grid: Grid) -> Bool {
  Point { x, y } = door.at
  (dx, dy) = if door.behind.x == x { (1, 0) } else { (0, 1) }
  grid.cell(Point { x: x - dx, y: y - dy }) is :wall
    and grid.cell(Point { x: x + dx, y: y + dy }) is :wall
}
