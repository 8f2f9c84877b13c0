// Slow, plain ways to look at cells, which the checks of plans share. They use none of the search's
// own code, so that a slip there can't change them too.

import floorplan { Direction, Outline, Plan, Point, Rect, RoomKind }
import ./samples { point }

pub fn cells_of(area: Rect) -> List<Point> {
  var cells = List<Point>()
  for y in area.top..area.bottom {
    for x in area.left..area.right { cells.push(point(x, y)) }
  }

  cells
}

pub fn every_cell(plan: Plan) -> List<Point> {
  cells_of(Rect { left: -1, top: -1, right: plan.width + 1, bottom: plan.height + 1 })
}

pub fn least_floors_at(kind: RoomKind, at: Point) -> List<Rect> {
  [(kind.width.min, kind.length.min), (kind.length.min, kind.width.min)].map(((width, height)) => {
    Rect { left: at.x, top: at.y, right: at.x + width, bottom: at.y + height }
  })
}

pub fn is_free(plan: Plan, floor: Rect) -> Bool {
  cells_of(floor).all(cell => plan.cell(cell) is :unused)
    and cells_of(floor.with_border()).all(cell => plan.cell(cell) is :unused | :wall)
}

// Returns the open cells that can be reached from an open start, going side to side.
pub fn flood(starts: [Point], is_open: fn(Point) -> Bool) -> Set<Point> {
  var reached = Set<Point>(), pending = copy starts
  while pending.pop() is some(at) {
    if reached.has(at) or not is_open(at) { continue }
    reached.add(at)
    for direction in Direction.all { pending.push(at.step(direction)) }
  }

  reached
}

test "a flood fills the open cells that are joined to its start, but not just at a corner" {
  outline = Outline.parse("##.\n#.#")
  expect flood([point(1, 0)], at => outline.has(at))
    == Set.of([point(0, 0), point(1, 0), point(0, 1)])
  expect flood([point(1, 1)], at => outline.has(at)).is_empty()
}

// Returns the cells around the grid, and those that they lead to without entering the outline.
pub fn open_air_of(outline: Outline) -> Set<Point> {
  grid = Rect { left: 0, top: 0, right: outline.width, bottom: outline.height }
  margin = cells_of(grid.with_border()).filter(at => not grid.has(at))
  flood(margin, at => grid.with_border().has(at) and not outline.has(at))
}
