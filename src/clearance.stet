// Quick tests of unused ground, which look along a few lines and not over a whole floor. It's
// proved that they never rule out a floor that's free.

import ./geometry { Direction, Point, Rect }
import ./plan { Opening, Plan }

// Says whether the ground is unused straight ahead of an opening, and widely enough at each end of
// that line. It rules out most openings without a look at each of their floors.
internal fn is_clear_beyond(plan: Plan, opening: Opening, across: Int, depth: Int) -> Bool {
  claim every floor: Rect {
    if floor.has_size_facing(opening.direction, across, depth)
        and opening.leads_onto(floor)
        and is_unused(plan, floor) {
      result
    }
  }

  (near, far) = (opening.ahead(), opening.at.step(opening.direction, depth))
  sideways = opening.direction.clockwise()
  is_in_run(plan, far, sideways, across)
    and is_in_run(plan, near, sideways, across)
    and unused_run(plan, near, opening.direction, depth) == depth
}

// The corners come first, since they're the likeliest to be taken.
internal fn has_unused_edge(plan: Plan, floor: Rect) -> Bool {
  claim if floor.left < floor.right and floor.top < floor.bottom and is_unused(plan, floor) {
    result
  }

  (width, height) = (floor.width(), floor.height())
  north_west = Point { x: floor.left, y: floor.top }
  south_east = Point { x: floor.right - 1, y: floor.bottom - 1 }
  plan.cell(south_east) is :unused
    and plan.cell(Point { ..north_west, x: south_east.x }) is :unused
    and plan.cell(Point { ..north_west, y: south_east.y }) is :unused
    and unused_run(plan, north_west, :east, width) == width
    and unused_run(plan, north_west, :south, height) == height
    and unused_run(plan, south_east, :west, width) == width
    and unused_run(plan, south_east, :north, height) == height
}

internal spec fn is_unused(plan: Plan, floor: Rect) -> Bool {
  every at: Point {
    if floor.has(at) { plan.cell(at) is :unused }
  }
}

// Says whether a cell is one of this many unused ones in a line.
fn is_in_run(plan: Plan, at: Point, direction: Direction, length: Int) -> Bool {
  claim every floor: Rect {
    if floor.has(at)
        and is_unused(plan, floor)
        and length
          == if direction is :east | :west {
            floor.right - floor.left
          } else {
            floor.bottom - floor.top
          } {
      result
    }
  }

  ahead = unused_run(plan, at, direction, length)
  ahead > 0 and ahead - 1 + unused_run(plan, at, direction.opposite(), length - ahead + 1) == length
}

// Counts the unused cells in a line, up to a limit.
fn unused_run(plan: Plan, from: Point, direction: Direction, limit: Int) -> Int {
  claim 0 <= result <= max(limit, 0)
  claim result >= limit or any end: Point {
    from.steps_to(end, direction) == result and plan.cell(end) is not :unused
  }

  var run = 0
  while run < limit and plan.cell(from.step(direction, run)) is :unused { run += 1 }
  run
}
