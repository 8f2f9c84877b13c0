// Grows plans on a grid of a million cells, where work that's quadratic in the rooms would show.

import floorplan { Connection, Options, Outline, Plan, Point, RoomKind, Span, Wishes }
import random
import ./timing { mid_sized, timed, timed_grow }

fn expect_rooms(title: Str, wishes: Wishes, corridor_percent: floorplan.Percent, at_least: Int) {
  options = Options { corridor_percent, attempts: 1 }
  (outcome, _) = timed_grow(title, wishes, Outline.rectangle(1000, 1000), options, seed: 1)
  placed = outcome.plan.rooms.size
  if placed < at_least { panic("too few rooms were placed") }
  if placed + outcome.left_out.values().sum() != wishes.kinds.sum(asked => asked.count) {
    panic("the rooms placed and left out don't add up")
  }
}

// The ground is a diamond, with a shed in each corner of the grid.
fn expect_suites(title: Str, count: Int, is_dead_end: Bool, most_missed: Int) {
  outline = Outline.of(1000, 1000, at => {
    (across, down) = ((at.x - 500).abs(), (at.y - 500).abs())
    across + down < 500 or min(across, down) > 480
  })

  wishes = Wishes {
    kinds: [
      mid_sized("bed", count),
      RoomKind { name: "bath", width: Span(2, 2), length: Span(2, 3), count, is_dead_end },
    ],
    connections: [Connection { from: "bed", to: "bath" }],
  }

  (outcome, _) = timed_grow(title, wishes, outline, Options {}, seed: 1)
  if not outcome.left_out.is_empty() { panic("a room was left out") }
  if outcome.missed.size > most_missed { panic("too many connections were missed") }
}

fn count_cells_with_steps(plan: Plan) -> Int {
  steps = floorplan.steps_out(plan)
  var cells = 0
  for y in 0..plan.height {
    for x in 0..plan.width {
      if steps.from(Point { x, y }) is not none { cells += 1 }
    }
  }

  cells
}

// Fills the outline with rooms, and then asks for the steps of every cell.
fn expect_exits(title: Str, outline: Outline, exits: Int, exit_spacing: Int, at_least: Int) {
  rooms = RoomKind { name: "room", width: Span(4, 8), length: Span(4, 8), count: 1_000_000 }
  wishes = Wishes { kinds: [rooms], exits, exit_spacing }
  var rng = random.new(0)
  ((plan, answers), time) = timed(() => {
    grown = floorplan.grow(wishes, outline, edit rng, Options { attempts: 1 }).plan
    (grown, count_cells_with_steps(grown))
  })

  Console.print("{title}: {plan.exits.size} exits and the steps of {answers} cells in {time}")
  if plan.exits.size < at_least { panic("too few exits were built") }
  if time >= 5s { panic("the exits and steps took too long") }

  floors = plan.rooms.sum(room => room.floor.width() * room.floor.height())
  corridors = plan.links.sum(link => link.corridor.size)
  if answers != floors + corridors + plan.doors.size + plan.exits.size + 1 {
    panic("the wrong cells have steps")
  }
}

fn main() {
  expect_rooms("full of rooms", Wishes { kinds: [mid_sized("room", 1_000_000)] }, 0, 18_000)
  expect_rooms("full of corridors", Wishes { kinds: [mid_sized("room", 1_000_000)] }, 100, 14_000)

  kinds = List.filled_by(3000, index => mid_sized("{index}", 1))
  connections = List.filled_by(2999, index => Connection { from: "{index + 1}", to: "{index}" })
  expect_rooms("a chain of kinds", Wishes { kinds, connections }, 0, 3000)

  expect_suites("beds and baths", 4000, is_dead_end: false, most_missed: 0)

  // About one bed in 200 takes a nook with no space for a bath, and can't share a dead end.
  expect_suites("beds and dead ends", 4000, is_dead_end: true, most_missed: 40)

  expect_exits("a hundred exits", Outline.rectangle(1000, 1000), 100, 10, 100)

  // The long edge has many places for an exit, and each brings only a few cells nearer.
  comb = Outline.of(1000, 1000, at => at.y < 40 or at.x % 25 != 24)
  expect_exits("every exit that fits", comb, Int.max_value(), 0, 10_000)
}
