// The labeled cells of a plan. Nothing here ever changes a cell that people can walk on.

import ./geometry { Point, Rect }
import ./outline { Outline }

pub type Cell =
  | outside
  | unused  // It's inside the outline, but nothing was built there.
  | wall
  | floor(Int)     // It holds the room's index in the plan's rooms.
  | corridor(Int)  // It holds the corridor's index in the plan's links.
  | door(Int)      // It holds the door's index in the plan's doors.
  | entrance       // The gap in the outer wall.
  | approach       // Open ground that's kept clear, from the outline's edge to the entrance.

pub fn Cell.is_walkable(self) -> Bool {
  match self {
    :floor(_) | :corridor(_) | :door(_) | :entrance | :approach => true
    :outside | :unused | :wall => false
  }
}

internal type Grid { rows: List<List<Cell>> }

internal fn Grid.new(outline: Outline) -> Grid {
  rows = List.filled_by(outline.height, y => {
    List.filled_by(outline.width, x => {
      if outline.has(Point { x, y }) { Cell.unused } else { Cell.outside }
    })
  })

  Grid { rows }
}

internal fn Grid.cell(self, at: Point) -> Cell {
  if 0 <= at.y < @rows.size and 0 <= at.x < @rows[at.y].size { @rows[at.y][at.x] } else { :outside }
}

// Says whether a floor could go here: it's all unused, and a wall stands or can stand all round it.
internal fn Grid.has_space_for(self, floor: Rect) -> Bool {
  for y in floor.top - 1..floor.bottom + 1 {
    for x in floor.left - 1..floor.right + 1 {
      at = Point { x, y }
      cell = @cell(at)
      if not (cell is :unused or (cell is :wall and not floor.has(at))) { return false }
    }
  }

  true
}

// Labels the unused cells of an area, and leaves the others as they are.
internal fn Grid.fill(edit self, area: Rect, label: Cell) {
  for y in area.top..area.bottom {
    for x in area.left..area.right {
      if @cell(Point { x, y }) is :unused { @rows[y][x] = label }
    }
  }
}

internal fn Grid.open_wall(edit self, at: Point, label: Cell) {
  require @cell(at) is :wall

  @rows[at.y][at.x] = label
}
