// Counts the steps from each cell of a plan to the nearest way out.

import ./geometry { Direction, Point, Rect }
import ./plan { Plan }

// It's a copy of what was measured, so it can be kept without its plan.
pub type Steps { rows: List<List<Size?>>, floors: List<Rect> }

// Returns the fewest steps that lead from a floor, a door or a corridor to a way out. The gap
// itself is 0, and any other cell has no answer.
pub fn Steps.from(self, at: Point) -> Int? {
  if 0 <= at.y < @rows.size and 0 <= at.x < @rows[at.y].size { @rows[at.y][at.x] } else { none }
}

// Returns the most steps from any cell of a floor. The room is an index in the plan's rooms.
pub fn Steps.walk(self, room: Int) -> Int {
  require 0 <= room < @floors.size

  floor = @floors[room]
  var most = 0
  for y in floor.top..floor.bottom {
    for x in floor.left..floor.right { most = max(most, @from_floor(Point { x, y })) }
  }

  most
}

internal fn Steps.from_floor(self, at: Point) -> Int {
  @from(at) else panic("every room can be reached")
}

pub fn measure(plan: Plan) -> Steps {
  var steps = Steps {
    rows: List.filled(plan.height, List<Size?>.filled(plan.width, none)),
    floors: plan.rooms.map(room => room.floor),
  }

  if plan.entrance is some(gap) { steps.add_way_out(plan, gap) }
  for exit in plan.exits { steps.add_way_out(plan, exit.gap) }
  steps
}

// Searches breadth first from the gap, and only visits the cells that it brings nearer.
internal fn Steps.add_way_out(edit self, plan: Plan, gap: Point) {
  @rows[gap.y][gap.x] = 0
  var pending = Deque.of([gap])
  while pending.pop_front() is some(at) {
    further = (@from(at) else panic("a cell is counted before it's queued")) + 1
    for direction in Direction.all {
      next = at.step(direction)
      if plan.cell(next) is not :floor(_) | :door(_) | :corridor(_) { continue }
      if @from(next) is some(known) and known <= further { continue }
      @rows[next.y][next.x] = further
      pending.push_back(next)
    }
  }
}
