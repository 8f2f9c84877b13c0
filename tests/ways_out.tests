// Checks the exits and steps of a finished plan against a slow, plain model.

import floorplan { Cell, Direction, Exit, Outcome, Outline, Plan, Point, Wishes }
import ./cells { cells_of, every_cell, flood, open_air_of }
import ./samples { is_dead_end }

pub fn expect_ways_out(outcome: Outcome, wishes: Wishes, outline: Outline) {
  plan = outcome.plan
  expect_steps_counted(outcome, wishes)
  expect_exits_labeled(plan)
  expect outcome.exits_left_out >= 0 and plan.exits.size + outcome.exits_left_out == wishes.exits
  if wishes.exits > 0 {
    expect_exits_chosen(plan, wishes, outline)
    expect_no_way_round_doors(plan)
  }
}

fn expect_steps_counted(outcome: Outcome, wishes: Wishes) {
  plan = outcome.plan
  expected = steps_to(plan, every_cell(plan).filter(at => plan.cell(at) is :entrance | :exit(_)))
  steps = floorplan.steps_out(plan)
  for at in every_cell(plan) { expect steps.from(at) == expected.get(at) }

  var too_far = List<Int>()
  for index, room in plan.rooms {
    counts = cells_of(room.floor).map(at => expected[at])
    expect steps.walk(index) == counts.max()
    if wishes.longest_walk is some(limit) and counts.any(count => count > limit) {
      too_far.push(index)
    }
  }

  expect outcome.too_far == too_far
}

// Spreads from all of the gaps at once, a step at a time.
fn steps_to(plan: Plan, gaps: [Point]) -> Map<Point, Int> {
  var steps = Map<Point, Int>(), front = copy gaps, count = 0
  while not front.is_empty() {
    for at in front { steps[at] = count }
    front = Set.of(front.flat_map(at => Direction.all.map(way => at.step(way))))
      .keys()
      .filter(at => not steps.has(at) and plan.cell(at) is :floor(_) | :door(_) | :corridor(_))
    count += 1
  }

  steps
}

fn expect_exits_labeled(plan: Plan) {
  expect every_cell(plan).count(at => plan.cell(at) is :exit(_)) == plan.exits.size
  for index, exit in plan.exits {
    expect plan.cell(exit.gap) == :exit(index) and exit.path.all(at => plan.cell(at) is :approach)
  }
}

// Someone who never goes through a door sees no floor but that of the room they began in.
fn expect_no_way_round_doors(plan: Plan) {
  for index, room in plan.rooms {
    seen = flood(cells_of(room.floor), at => {
      plan.cell(at).is_walkable() and plan.cell(at) is not :door(_)
    })

    for at in seen {
      expect not plan.cell(at).is_floor() or plan.cell(at) == :floor(index)
    }
  }
}

// Takes the exits away, and puts them back one by one.
fn expect_exits_chosen(plan: Plan, wishes: Wishes, outline: Outline) {
  open_air = open_air_of(outline)
  var cells = Map.of(every_cell(plan), at => (at, plan.cell(at)))
  for exit in plan.exits {
    cells[exit.gap] = :wall
    for at in exit.path { cells[at] = :unused }
  }

  for built in 0..min(plan.exits.size + 1, wishes.exits) {
    steps = steps_to(plan, every_cell(plan).filter(at => cells[at] is :entrance | :exit(_)))
    places = allowed_places(plan, cells, wishes, open_air)
    farthest = places.map(place => steps[behind(place)]).max()
    is_due = farthest is some(count) and count + 1 >= wishes.exit_spacing
    expect is_due == (built < plan.exits.size)
    if not is_due { return }

    exit = plan.exits[built]
    tied = places.filter(place => steps[behind(place)] == farthest)
    expect tied.has(exit) and tied.all(place => place.path.size >= exit.path.size)
    cells[exit.gap] = :exit(built)
    for at in exit.path { cells[at] = :approach }
  }
}

fn behind(exit: Exit) -> Point { exit.gap.step(exit.outward, -1) }

// Tries to walk out through every wall of every room.
fn allowed_places(
  plan: Plan,
  cells: Map<Point, Cell>,
  wishes: Wishes,
  open_air: Set<Point>,
) -> List<Exit> {
  var places = List<Exit>()
  for index, room in plan.rooms {
    if not (wishes.exit_kinds.is_empty() or wishes.exit_kinds.has(room.kind)) { continue }
    if is_dead_end(plan, index, wishes) { continue }
    for inside in cells_of(room.floor) {
      for outward in Direction.all {
        gap = inside.step(outward)
        if [-1, 0, 1].any(by => cells[gap.step(outward.clockwise(), by)] != :wall) { continue }

        var path = List<Point>(), end = gap.step(outward)
        while cells[end] is :unused {
          path.push(end)
          end = end.step(outward)
        }

        is_apart = path.all(at => Direction.all.all(way => cells[at.step(way)] != :approach))
        if is_apart and open_air.has(end) { places.push(Exit { room: index, gap, outward, path }) }
      }
    }
  }

  places
}
