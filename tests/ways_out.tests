// Checks the steps of a finished plan against a slow, plain count.

import floorplan { Direction, Plan, Point }
import ./rules { cells_of, every_cell }

pub fn expect_steps_counted(plan: Plan) {
  expected = steps_to(plan, every_cell(plan).filter(at => plan.cell(at) is :entrance))
  steps = floorplan.steps_out(plan)
  for at in every_cell(plan) { expect steps.from(at) == expected.get(at) }
  for index, room in plan.rooms {
    expect steps.walk(index) == cells_of(room.floor).map(at => expected[at]).max()
  }
}

// Spreads from all of the gaps at once, a step at a time.
fn steps_to(plan: Plan, gaps: [Point]) -> Map<Point, Int> {
  var steps = Map<Point, Int>(), front = copy gaps, count = 0
  while not front.is_empty() {
    for at in front { steps[at] = count }
    front = Set.of(front.flat_map(at => Direction.all.map(way => at.step(way))))
      .keys()
      .filter(at => not steps.has(at) and plan.cell(at) is :floor(_) | :door(_) | :corridor(_))
    count += 1
  }

  steps
}
