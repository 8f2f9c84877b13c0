// Counts the steps from each cell of a plan to the nearest way out.

part steps_proof

import ./geometry { Direction, Point, Rect }
import ./plan { Plan }

// It's a copy of what was measured, so it can be kept without its plan.
pub type Steps { rows: List<List<Size?>>, floors: List<Rect> }

// Returns the fewest steps that lead from a floor, a door or a corridor to a way out. The gap
// itself is 0, and any other cell has no answer.
pub fn Steps.from(self, at: Point) -> Int? {
  if 0 <= at.y < @rows.size and 0 <= at.x < @rows[at.y].size { @rows[at.y][at.x] } else { none }
}

// Returns the most steps from any cell of a floor. The room is an index in the plan's rooms.
pub fn Steps.walk(self, room: Int) -> Int {
  require 0 <= room < @floors.size
  claim every at: Point {
    if @floors[room].has(at) { @from(at) is some(steps) and steps <= result }
  }

  claim result == 0 or any at: Point { @floors[room].has(at) and @from(at) == result }

  floor = @floors[room]
  var most = 0
  for y in floor.top..floor.bottom {
    for x in floor.left..floor.right { most = max(most, @from_floor(Point { x, y })) }
  }

  most
}

internal fn Steps.from_floor(self, at: Point) -> Int {
  @from(at) else panic("every room can be reached")
}

pub fn measure(plan: Plan) -> Steps {
  claim result.are_those_of(plan)

  var steps = Steps {
    rows: List.filled(plan.height, List<Size?>.filled(plan.width, none)),
    floors: plan.rooms.map(room => room.floor),
  }

  if plan.entrance is some(gap) { steps.add_way_out(plan, gap) }
  for index, exit in plan.exits {
    invariant every at: Point {
      if plan.cell(at) is :entrance or (plan.cell(at) is :exit(i) and i < index) {
        steps.from(at) == 0
      }
    }

    steps.add_way_out(plan, exit.gap)
  }

  proof steps.settled_are_fewest(plan)
  steps
}

// Searches breadth first from the gap, and only visits the cells that it brings nearer.
internal fn Steps.add_way_out(edit self, plan: Plan, gap: Point) {
  spec was_settled = (old self).are_settled(plan) and is_way_out(plan, gap)

  claim if was_settled { @are_settled(plan) }
  claim every at: Point {
    if at == gap or (old self).from(at) == 0 { @from(at) == 0 }
  }

  @rows[gap.y][gap.x] = 0
  var pending = Deque.of([gap])
  while pending.pop_front() is some(at) {
    invariant every cell: Point {
      if cell == gap or (old self).from(cell) == 0 { @from(cell) == 0 }
    }

    invariant if was_settled { @can_be_walked(plan) }
    invariant every cell: Point {
      every way: Direction {
        if was_settled and not pending.has(cell) { @is_passed_on(plan, cell, way) }
      }
    }

    further = (@from(at) else panic("a cell is counted before it's queued")) + 1
    for index, direction in Direction.all {
      invariant @from(at) == further - 1 and if was_settled { @can_be_walked(plan) }
      invariant every cell: Point {
        every way: Direction {
          if was_settled and not pending.has(cell) and (cell != at or Int(way) < index) {
            @is_passed_on(plan, cell, way)
          }
        }
      }

      next = at.step(direction)
      if plan.cell(next) is not :floor(_) | :door(_) | :corridor(_) { continue }
      if @from(next) is some(known) and known <= further { continue }
      @rows[next.y][next.x] = further
      pending.push_back(next)
    }
  }
}
