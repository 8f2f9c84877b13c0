// The shape that a plan has to stay within, walls and all, and where people may come into it.

part flood_proof, gates, pieces

import ./geometry { Direction, Point, Rect }

pub type Outline {
  pub readonly width: Size,
  pub readonly height: Size,
  rows: List<List<Bool>>,

  // A summed-area table: totals[y][x] counts the inside cells that are above y and left of x.
  totals: List<List<Int>>,

  // For each cell, how many there are in its piece.
  piece_sizes: List<List<Size>>,

  // Where people cross the outline. If it's none, each plan picks its own place.
  pub readonly entrance: Point? = none,
}
  claim @rows.size == @height and every row in @rows { row.size == @width }
  claim @totals.size == @height + 1 and every row in @totals { row.size == @width + 1 }
  claim every y in 0..@height {
    every x in 0..@width { total_of(@totals, x, y, x + 1, y + 1) == Int(@rows[y][x]) }
  }
  claim if @entrance is some(at) {
    0 <= at.y < @height and 0 <= at.x < @width and @rows[at.y][at.x]
  }

pub type OutlineError =
  | unknown_mark(Point)
  | second_entrance(Point)
  | entrance_not_on_edge(Point)
  | entrance_leads_nowhere(Point)

OutlineError is Shown {
  fn text(self) -> Text {
    match self {
      :unknown_mark(at) => "the mark at ({at.x}, {at.y}) isn't '#', 'E', '.' or a space"
      :second_entrance(at) => "there's a second entrance at ({at.x}, {at.y})"
      :entrance_not_on_edge(at) => "the entrance at ({at.x}, {at.y}) isn't on the outline's edge"
      :entrance_leads_nowhere(at) => "the entrance at ({at.x}, {at.y}) leads nowhere, since not "
        + "even a room of 1 by 1 and its walls fit straight in from it"
    }
  }
}

pub fn Outline.rectangle(width: Size, height: Size) -> Outline {
  claim result.entrance is none
  claim every at: Point { result.has(at) == (0 <= at.x < width and 0 <= at.y < height) }

  Outline.of(width, height, _ => true)
}

// Makes an outline of any shape, by asking about each cell of a grid.
pub fn Outline.of(width: Size, height: Size, is_inside: fn(Point) -> Bool) -> Outline {
  claim result.width == width and result.height == height and result.entrance is none

  rows = List.filled_by(height, y => List.filled_by(width, x => is_inside(Point { x, y })))
  var totals = List.filled(height + 1, List.filled(width + 1, 0))
  for y, row in rows {
    var in_row = 0
    for x, is_in in row {
      invariant every j in 0..=height { totals[j][0] == 0 }

      // The table is right for the rows above, and for this row so far.
      invariant every j in 0..y {
        every i in 0..width { total_of(totals, i, j, i + 1, j + 1) == Int(rows[j][i]) }
      }

      invariant every i in 0..x { total_of(totals, i, y, i + 1, y + 1) == Int(row[i]) }
      invariant in_row == totals[y + 1][x] - totals[y][x]

      if is_in { in_row += 1 }
      totals[y + 1][x + 1] = totals[y][x + 1] + in_row
    }
  }

  Outline { width, height, piece_sizes: measure_pieces(rows), rows, totals }
}

// Reads a drawing with a line for each row. '#' is inside, '.' or a space is outside, and one 'E'
// may mark the entrance. A short line is outside from where it ends.
pub fn Outline.parse(drawing: Str) -> Outline fails OutlineError {
  lines = drawing.lines()
  var entrance: Point? = none
  for y, line in lines {
    for x, mark in line.bytes {
      match mark {
        '#' | '.' | ' ' => {}
        'E' if entrance is none => entrance = Point { x, y }
        'E' => fail :second_entrance(Point { x, y })
        else => fail :unknown_mark(Point { x, y })
      }
    }
  }

  width = lines.map(line => line.size).max() else 0
  outline = Outline.of(width, lines.size, at => lines[at.y].get(at.x) is some('#' | 'E'))
  if entrance is some(at) { outline.with_entrance(at) } else { outline }
}

// Fixes the entrance at a cell that's inside the outline, and next to one that isn't. It's refused
// if no room of any size could be entered from there, as on a rectangle's corner.
pub fn Outline.with_entrance(self, at: Point) -> Outline fails OutlineError {
  claim succeeds == any inward: Direction { @leads_to_room(at, inward) }
  claim (fails :entrance_not_on_edge(_))
    != (@has(at) and any outside: Point { at.adjoins(outside) and not @has(outside) })
  claim if succeeds {
    result.entrance == at and every cell: Point { result.has(cell) == @has(cell) }
  }

  if not @has(at) or @gates_at(at).is_empty() { fail :entrance_not_on_edge(at) }
  if not @gates_at(at).any(gate => @has_space_behind(gate)) { fail :entrance_leads_nowhere(at) }
  Outline { ..self, entrance: at }
}

pub fn Outline.has(self, at: Point) -> Bool {
  @rows.get(at.y) is some(row) and row.get(at.x) is some(true)
}

// Says whether a whole area is inside. It takes the same time however large the area is.
internal fn Outline.covers(self, area: Rect) -> Bool {
  claim if @has_all_of(area) { result }

  Rect { left, top, right, bottom } = area
  prove if @has_all_of(area) {
    0 <= left
      and 0 <= top
      and right <= @width
      and bottom <= @height
      and total_of(@totals, left, top, right, bottom) == (right - left) * (bottom - top)
  } by {
    @area_is_counted(area)
  }

  if left < 0 or top < 0 or right > @width or bottom > @height { return false }

  inside = @totals[bottom][right] - @totals[bottom][left] - @totals[top][right] + @totals[top][left]
  inside == area.width() * area.height()
}

// Says whether a floor has cells, and they and its walls are all inside.
pub spec fn Outline.holds_room(self, floor: Rect) -> Bool {
  floor.left < floor.right and floor.top < floor.bottom and every at: Point {
    if floor.touches(at) { @has(at) }
  }
}

// Says whether an area has cells, and they're all inside.
pub spec fn Outline.has_all_of(self, area: Rect) -> Bool {
  area.left < area.right and area.top < area.bottom and every at: Point {
    if area.has(at) { @has(at) }
  }
}

spec fn total_of(totals: [List<Int>], left: Int, top: Int, right: Int, bottom: Int) -> Int {
  totals[bottom][right] - totals[bottom][left] - totals[top][right] + totals[top][left]
}

// By induction on the rows, and then on the cells of a row.
proof fn Outline.area_is_counted(self, area: Rect) {
  require @has_all_of(area)
  claim 0 <= area.left and 0 <= area.top and area.right <= @width and area.bottom <= @height
  claim total_of(@totals, area.left, area.top, area.right, area.bottom)
    == (area.right - area.left) * (area.bottom - area.top)
  decreases (area.bottom - area.top) + (area.right - area.left)

  prove @has(Point { x: area.left, y: area.top })

  if area.bottom - area.top > 1 {
    @area_is_counted(Rect { ..area, bottom: area.top + 1 })
    @area_is_counted(Rect { ..area, top: area.top + 1 })
  } else if area.right - area.left > 1 {
    @area_is_counted(Rect { ..area, right: area.left + 1 })
    @area_is_counted(Rect { ..area, left: area.left + 1 })
  }
}
