// Points and rectangles on a grid, where x grows to the east and y to the south.

pub data Point { x: Int, y: Int }

pub table Direction | dx: Int | dy: Int {
  north             | 0       | -1
  east              | 1       | 0
  south             | 0       | 1
  west              | -1      | 0
}

// The cells from left and top up to, but not including, right and bottom.
pub data Rect { left: Int, top: Int, right: Int, bottom: Int }

pub fn Point.step(self, direction: Direction, distance: Int = 1) -> Point {
  Point { x: @x + direction.dx * distance, y: @y + direction.dy * distance }
}

// Diagonal neighbors don't count.
internal fn Point.is_next_to(self, other: Point) -> Bool {
  (@x - other.x).abs() + (@y - other.y).abs() == 1
}

// The same as is_next_to, for claims, which work out coordinates exactly.
pub spec fn Point.adjoins(self, other: Point) -> Bool {
  (@x == other.x and (@y == other.y + 1 or @y == other.y - 1))
    or (@y == other.y and (@x == other.x + 1 or @x == other.x - 1))
}

// Says whether the other two points are one step away, on opposite sides.
pub spec fn Point.is_between(self, a: Point, b: Point) -> Bool {
  @adjoins(a) and a.x + b.x == 2 * @x and a.y + b.y == 2 * @y
}

// Diagonal neighbors count, and so does the point itself.
pub spec fn Point.touches(self, other: Point) -> Bool {
  -1 <= @x - other.x <= 1 and -1 <= @y - other.y <= 1
}

// How many steps in this direction lead to the other point. It's negative if that's the opposite
// way, and none if it's off to one side.
pub spec fn Point.steps_to(self, other: Point, direction: Direction) -> Int? {
  match direction {
    :north => if @x == other.x { @y - other.y } else { none }
    :east => if @y == other.y { other.x - @x } else { none }
    :south => if @x == other.x { other.y - @y } else { none }
    :west => if @y == other.y { @x - other.x } else { none }
  }
}

// Says whether the other point is just to one side of someone who goes this way, after a number of
// steps that's at least `from` and less than `to`.
internal spec fn Point.has_beside(self, other: Point, way: Direction, from: Int, to: Int) -> Bool {
  (dx, dy) = (other.x - @x, other.y - @y)
  match way {
    :north => dx is -1 | 1 and from <= -dy < to
    :east => dy is -1 | 1 and from <= dx < to
    :south => dx is -1 | 1 and from <= dy < to
    :west => dy is -1 | 1 and from <= -dx < to
  }
}

pub fn Direction.clockwise(self) -> Direction {
  match self {
    :north => :east
    :east => :south
    :south => :west
    :west => :north
  }
}

pub fn Direction.opposite(self) -> Direction { @clockwise().clockwise() }

pub fn Rect.of_cell(at: Point) -> Rect {
  Rect { left: at.x, top: at.y, right: at.x + 1, bottom: at.y + 1 }
}

pub fn Rect.width(self) -> Int { @right - @left }

pub fn Rect.height(self) -> Int { @bottom - @top }

pub fn Rect.has(self, at: Point) -> Bool { @left <= at.x < @right and @top <= at.y < @bottom }

// Says whether a point is in the rectangle or touches it.
pub spec fn Rect.touches(self, at: Point) -> Bool {
  @left - 1 <= at.x <= @right and @top - 1 <= at.y <= @bottom
}

// Says whether a point is one step from a cell of the rectangle, and not a diagonal step.
pub spec fn Rect.borders(self, at: Point) -> Bool {
  (@left <= at.x < @right and @top < @bottom and (at.y == @top - 1 or at.y == @bottom))
    or (@top <= at.y < @bottom and @left < @right and (at.x == @left - 1 or at.x == @right))
}

// Adds one cell on every side, which takes a room's floor to the outside of its walls.
pub fn Rect.with_border(self) -> Rect {
  Rect { left: @left - 1, top: @top - 1, right: @right + 1, bottom: @bottom + 1 }
}

internal fn Rect.with_margin(self, cells: Int) -> Rect {
  Rect { left: @left - cells, top: @top - cells, right: @right + cells, bottom: @bottom + cells }
}

// Returns the least rectangle that holds both this one and the point.
internal fn Rect.including(self, at: Point) -> Rect {
  Rect {
    left: min(@left, at.x),
    top: min(@top, at.y),
    right: max(@right, at.x + 1),
    bottom: max(@bottom, at.y + 1),
  }
}

internal fn Rect.overlaps(self, other: Rect) -> Bool {
  @left < other.right and other.left < @right and @top < other.bottom and other.top < @bottom
}

// Moves one side outward.
internal fn Rect.stretched(self, side: Direction, distance: Int) -> Rect {
  match side {
    :north => Rect { ..self, top: @top - distance }
    :east => Rect { ..self, right: @right + distance }
    :south => Rect { ..self, bottom: @bottom + distance }
    :west => Rect { ..self, left: @left - distance }
  }
}

// Returns the rectangle's own cells along one side.
internal fn Rect.edge(self, side: Direction) -> List<Point> {
  match side {
    :north => List.filled_by(@width(), i => Point { x: @left + i, y: @top })
    :east => List.filled_by(@height(), i => Point { x: @right - 1, y: @top + i })
    :south => List.filled_by(@width(), i => Point { x: @left + i, y: @bottom - 1 })
    :west => List.filled_by(@height(), i => Point { x: @left, y: @top + i })
  }
}

// Cuts the rectangle evenly into tiles that are less than twice this long each way, and returns
// those along its edge.
internal fn Rect.outer_tiles(self, length: Int) -> List<Rect> {
  (columns, rows) = (max(@width() / length, 1), max(@height() / length, 1))
  var tiles = List<Rect>()
  for row in 0..rows {
    for column in 0..columns {
      if 0 < row < rows - 1 and 0 < column < columns - 1 { continue }
      tiles.push(Rect {
        left: @left + @width() * column / columns,
        top: @top + @height() * row / rows,
        right: @left + @width() * (column + 1) / columns,
        bottom: @top + @height() * (row + 1) / rows,
      })
    }
  }

  tiles
}

// Counts the steps from a point to the rectangle's nearest cell.
internal fn Rect.distance_from(self, at: Point) -> Int {
  (at.x - at.x.clamp(@left, @right - 1)).abs() + (at.y - at.y.clamp(@top, @bottom - 1)).abs()
}

// Returns the side that the other rectangle's near edge is one wall away from, if there is one.
internal fn Rect.side_facing(self, other: Rect) -> Direction? {
  if other.bottom + 1 == @top { return :north }
  if other.left - 1 == @right { return :east }
  if other.top - 1 == @bottom { return :south }
  if other.right + 1 == @left { return :west }
  none
}

// Returns every rectangle of this size that faces the given side across a wall one cell thick.
internal fn Rect.across_wall(self, side: Direction, width: Int, height: Int) -> List<Rect> {
  claim every rect: Rect {
    if rect.has_size(width, height) and @faces(rect, side) { result.has(rect) }
  }

  (left, top) = match side {
    :north => (@left - width + 1, @top - 1 - height)
    :east => (@right + 1, @top - height + 1)
    :south => (@left - width + 1, @bottom + 1)
    :west => (@left - 1 - width, @top - height + 1)
  }

  rects = if side is :north | :south {
    List.filled_by(@width() + width - 1, i => sized(left + i, top, width, height))
  } else {
    List.filled_by(@height() + height - 1, i => sized(left, top + i, width, height))
  }

  prove every rect: Rect {
    if rect.has_size(width, height) and @faces(rect, side) {
      rects[(rect.left - left) + (rect.top - top)] == rect
    }
  }

  rects
}

// Returns the rectangles of this size that are one wall away, or touch that wall's corner, in
// clockwise order.
internal fn Rect.ring(self, width: Int, height: Int) -> List<Rect> {
  corners = Rect {
    left: @left - 1 - width,
    top: @top - 1 - height,
    right: @right + 2,
    bottom: @bottom + 2,
  }

  path = corners.edge(:north)
    + corners.edge(:east)
    + corners.edge(:south).reversed()
    + corners.edge(:west).reversed()
  path.map(at => sized(at.x, at.y, width, height))
}

// Says whether one of the ring's rectangles is straight across the wall, and not round a corner.
internal fn Rect.is_beside(self, other: Rect) -> Bool {
  (other.left < @right and @left < other.right) or (other.top < @bottom and @top < other.bottom)
}

internal spec fn Rect.has_size(self, width: Int, height: Int) -> Bool {
  @right - @left == width and @bottom - @top == height
}

// The same, as someone who faces this way would measure it.
internal spec fn Rect.has_size_facing(self, way: Direction, across: Int, depth: Int) -> Bool {
  if way is :north | :south { @has_size(across, depth) } else { @has_size(depth, across) }
}

// Says whether the other rectangle is just across the wall on this side, where a door could be.
internal spec fn Rect.faces(self, other: Rect, side: Direction) -> Bool {
  shares_columns = other.left < @right and @left < other.right
  shares_rows = other.top < @bottom and @top < other.bottom
  match side {
    :north => shares_columns and other.bottom + 1 == @top
    :east => shares_rows and other.left - 1 == @right
    :south => shares_columns and other.top - 1 == @bottom
    :west => shares_rows and other.right + 1 == @left
  }
}

fn sized(left: Int, top: Int, width: Int, height: Int) -> Rect {
  Rect { left, top, right: left + width, bottom: top + height }
}
