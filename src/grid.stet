// The labeled cells of a plan. Nothing here ever changes a cell that people can walk on.

import ./geometry { Point, Rect }
import ./outline { Outline }

pub type Cell =
  | outside
  | unused  // It's inside the outline, but nothing was built there.
  | wall
  | floor(Int)     // It holds the room's index in the plan's rooms.
  | corridor(Int)  // It holds the corridor's index in the plan's links.
  | door(Int)      // It holds the door's index in the plan's doors.
  | entrance       // The gap in the outer wall.
  | approach       // Open ground that's kept clear, from the outline's edge to a way out.
  | exit(Int)      // Another gap in an outer wall. It holds the exit's index in the plan's exits.

pub fn Cell.is_walkable(self) -> Bool {
  match self {
    :floor(_) | :corridor(_) | :door(_) | :entrance | :exit(_) | :approach => true
    :outside | :unused | :wall => false
  }
}

// Says whether this is open floor, in a room or in a corridor.
pub fn Cell.is_floor(self) -> Bool { self is :floor(_) | :corridor(_) }

internal type Grid { rows: List<List<Cell>> }

internal fn Grid.new(outline: Outline) -> Grid {
  claim every at: Point {
    result.cell(at) == if outline.has(at) { Cell.unused } else { Cell.outside }
  }

  rows = List.filled_by(outline.height, y => {
    List.filled_by(outline.width, x => {
      if outline.has(Point { x, y }) { Cell.unused } else { Cell.outside }
    })
  })

  Grid { rows }
}

internal fn Grid.cell(self, at: Point) -> Cell {
  if 0 <= at.y < @rows.size and 0 <= at.x < @rows[at.y].size { @rows[at.y][at.x] } else { :outside }
}

// Says whether a floor could go here: it's all unused, and a wall stands or can stand all round it.
internal fn Grid.has_space_for(self, floor: Rect) -> Bool {
  claim result == @is_free(floor)

  for y in floor.top - 1..floor.bottom + 1 {
    invariant every at: Point {
      if at.y < y { @suits(floor, at) }
    }

    for x in floor.left - 1..floor.right + 1 {
      invariant every at: Point {
        if at.y == y and at.x < x { @suits(floor, at) }
      }

      at = Point { x, y }
      cell = @cell(at)
      if not (cell is :unused or (cell is :wall and not floor.has(at))) { return false }
    }
  }

  true
}

internal spec fn Grid.is_free(self, floor: Rect) -> Bool {
  every at: Point { @suits(floor, at) }
}

spec fn Grid.suits(self, floor: Rect, at: Point) -> Bool {
  if floor.has(at) {
    @cell(at) is :unused
  } else {
    not floor.touches(at) or @cell(at) is :unused | :wall
  }
}

// Labels the unused cells of an area, and leaves the others as they are.
internal fn Grid.fill(edit self, area: Rect, label: Cell) {
  claim every at: Point {
    @cell(at) == filled((old self).cell(at), area.has(at), label)
  }

  for y in area.top..area.bottom {
    for x in area.left..area.right {
      invariant every at: Point {
        @cell(at) == filled(
          (old self).cell(at),
          area.has(at) and (at.y < y or (at.y == y and at.x < x)),
          label,
        )
      }

      if @cell(Point { x, y }) is :unused { @rows[y][x] = label }
    }
  }
}

spec fn filled(before: Cell, is_in_area: Bool, label: Cell) -> Cell {
  if is_in_area and before is :unused { label } else { before }
}

internal fn Grid.open_wall(edit self, gap: Point, label: Cell) {
  require @cell(gap) is :wall
  claim every at: Point {
    @cell(at) == if at == gap { label } else { (old self).cell(at) }
  }

  @rows[gap.y][gap.x] = label
}
