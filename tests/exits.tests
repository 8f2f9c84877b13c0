import floorplan { Outline, Wishes }
import random
import ./samples {
  complete_plans, connection, entered_at_top_left, for_100_seeds, kind, one_room, point,
}

fn tight() -> Outline { entered_at_top_left(Outline.rectangle(6, 6)) }

fn roomy() -> Outline { entered_at_top_left(Outline.rectangle(10, 9)) }

fn one_exit(exit_spacing: Int) -> Wishes {
  Wishes { ..one_room(), exits: 1, exit_spacing, longest_walk: 4 }
}

test "each exit goes where the way out is farthest, until the spacing stops them" {
  for outcome in for_100_seeds(Wishes { ..one_room(), exits: 5, exit_spacing: 5 }, tight()) {
    plan = outcome.plan
    expect plan.exits.size == 3 and outcome.exits_left_out == 2 and not outcome.is_complete()

    behind = plan.exits.map(exit => exit.gap.step(exit.outward, -1))
    expect behind[0] == point(4, 4) and Set.of(behind[1..]) == Set.of([point(1, 4), point(4, 1)])
    expect plan.exits.all(exit => exit.room == 0 and exit.path.is_empty())
    expect plan.doors.is_empty() and floorplan.steps_out(plan).walk(0) == 3
  }
}

test "a tie goes to the shortest path" {
  for outcome in for_100_seeds(one_exit(8), roomy()) {
    expect outcome.plan.exits.map(exit => exit.gap) == [point(4, 5)]
    expect outcome.plan.exits[0].path == [point(4, 6), point(4, 7), point(4, 8)]

    steps = floorplan.steps_out(outcome.plan)
    expect steps.from(point(4, 5)) == 0 and steps.from(point(4, 4)) == 1
    expect steps.from(point(4, 6)) is none
    expect steps.walk(0) == 4 and outcome.is_complete()
  }
}

test "an exit that would be too near a way out is left out" {
  for outcome in for_100_seeds(one_exit(9), roomy()) {
    expect outcome.plan.exits.is_empty() and outcome.exits_left_out == 1 and outcome.too_far == [0]
  }
}

test "an exit never leads to a closed courtyard" {
  outline = entered_at_top_left(Outline.of(10, 9, at => at != point(4, 7)))
  for outcome in for_100_seeds(one_exit(8), outline) {
    expect outcome.plan.exits.map(exit => exit.gap) == [point(5, 4)]
    expect outcome.plan.exits[0].path == [point(6, 4), point(7, 4), point(8, 4), point(9, 4)]
  }
}

test "an exit leads to the open air even if the entrance is from a courtyard" {
  var rng = random.new(0)
  outline = Outline.of(8, 3, at => at != point(1, 1)).with_entrance(point(2, 1))
  wishes = Wishes { kinds: [kind("den", (1, 1), (4, 4))], exits: 1, exit_spacing: 5 }
  exits = floorplan.grow(wishes, outline, edit rng).plan.exits
  expect exits.map(exit => exit.gap.step(exit.outward, -1)) == [point(6, 1)]
}

test "a negative number or an unknown kind is refused" {
  expect for_100_seeds(Wishes { ..one_room(), exits: -1 }, tight()) fails :bad_exit_count
  expect for_100_seeds(Wishes { ..one_room(), exit_spacing: -1 }, tight()) fails :bad_exit_spacing
  expect for_100_seeds(Wishes { ..one_room(), longest_walk: -1 }, tight()) fails :bad_longest_walk

  in_yard = Wishes { ..one_room(), exits: 2, exit_kinds: ["yard"] }
  expect for_100_seeds(in_yard, tight()) fails :unknown_exit_kind("yard")
}

test "exits are left out if no room of their kinds is placed" {
  kinds = one_room().kinds + [kind("yard", (1, 1), (1, 1), 0)]
  exit_spacing = each(0, 10)
  for outcome in for_100_seeds(
    Wishes { kinds, exits: 2, exit_kinds: ["yard"], exit_spacing },
    tight(),
  ) {
    expect outcome.plan.rooms.size == 1 and outcome.left_out.is_empty()
    expect outcome.plan.exits.is_empty() and outcome.exits_left_out == 2
  }
}

test "asking for too much is fine" {
  var rng = random.new(0)
  most = Int.max_value()
  wishes = Wishes {
    ..one_room(),
    exits: most,
    exit_spacing: each(0, most),
    longest_walk: each(0, most),
  }

  outcome = floorplan.grow(wishes, each(tight(), Outline.rectangle(0, 0)), edit rng)
  expect outcome.exits_left_out == most - outcome.plan.exits.size
}

test "a school with two exits in its hallways is usually complete" {
  set_time_limit(120s)
  wishes = Wishes {
    kinds: [
      kind("lobby", (5, 6), (6, 8)),
      kind("hallway", (3, 3), (24, 34), 2),
      kind("class", (6, 7), (7, 9), 12),
      kind("gym", (10, 12), (14, 18)),
      kind("toilet", (3, 3), (3, 4), 4),
    ],
    connections: [
      connection("hallway", "lobby"),
      connection("class", "hallway"),
      connection("gym", "hallway"),
      connection("toilet", "hallway"),
    ],
    exits: 2,
    exit_kinds: ["hallway"],
    longest_walk: 45,
  }

  outcomes = for_100_seeds(wishes, Outline.rectangle(70, 40))
  expect complete_plans(outcomes) >= 90
  for outcome in outcomes {
    expect outcome.left_out.is_empty() and outcome.missed.is_empty()
    expect outcome.plan.exits.all(exit => outcome.plan.rooms[exit.room].kind == "hallway")
  }
}
