// Checks by a plain search that a plan gave up no wish that one more corridor would have met.

import floorplan { Direction, Outcome, Plan, Point, Rect, Wishes }
import ./cells { cells_of, is_free, least_floors_at }
import ./samples { is_dead_end }

pub fn expect_no_corridor_overlooked(outcome: Outcome, wishes: Wishes, max_length: Int) {
  plan = outcome.plan
  starts = List.filled_by(plan.rooms.size, room => {
    if is_dead_end(plan, room, wishes) {
      List<Point>()
    } else {
      corridor_starts(plan, plan.rooms[room].floor)
    }
  })

  for missed in outcome.missed {
    reached = reach(plan, starts[missed.room], max_length, none)
    for index, room in plan.rooms {
      if index != missed.room and room.kind == missed.to {
        expect not starts[index].any(at => reached.has(at))
      }
    }
  }

  unused = cells_of(Rect { left: 0, top: 0, right: plan.width, bottom: plan.height })
    .filter(at => plan.cell(at) is :unused)
  for kind in wishes.kinds.filter(listed => outcome.left_out.has(listed.name)) {
    for floor in unused.flat_map(at => least_floors_at(kind, at)) {
      if not is_free(plan, floor) { continue }
      reached = reach(plan, starts.flat_map(cells => cells), max_length, floor.with_border())
      expect not cells_of(floor).any(at => Direction.all.any(way => reached.has(at.step(way, 2))))
    }
  }
}

// Returns the cells that a new door in a floor's walls could open onto.
fn corridor_starts(plan: Plan, floor: Rect) -> List<Point> {
  cells_of(floor).flat_map(at => Direction.all.filter_map(way => {
    door = at.step(way)
    is_solid = [-1, 0, 1].all(offset => plan.cell(door.step(way.clockwise(), offset)) is :wall)
    if is_solid { some(door.step(way)) } else { none }
  }))
}

// Returns the cells that a corridor could reach without entering the area to avoid.
fn reach(plan: Plan, starts: [Point], max_length: Int, avoid: Rect?) -> Set<Point> {
  var reached = Set<Point>(), front = copy starts
  for _ in 0..max_length {
    front = front.filter(at => {
      not reached.has(at) and avoid?.has(at) != true and is_free(plan, Rect.of_cell(at))
    })

    reached.extend(front)
    front = Set.of(front.flat_map(at => Direction.all.map(way => at.step(way)))).keys()
  }

  reached
}
