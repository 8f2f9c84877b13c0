import floorplan { Options, Outline, Wishes }
import random
import ./samples { for_100_seeds, kind, one_room, point, entered_at_top_left }

test "steps are counted from the entrance, and a room's walk is the most of them" {
  for outcome in for_100_seeds(one_room(), entered_at_top_left(Outline.rectangle(6, 6))) {
    steps = floorplan.steps_out(outcome.plan)
    expect steps.from(point(0, 1)) == 0 and steps.from(point(1, 1)) == 1
    expect steps.from(point(4, 4)) == 7 and steps.walk(0) == 7
    expect steps.from(point(0, 0)) is none and steps.from(point(-1, 1)) is none
  }
}

test "a room whose walk is over the limit is listed, and stays in the plan" {
  outline = entered_at_top_left(Outline.rectangle(6, 6))
  for outcome in for_100_seeds(Wishes { ..one_room(), longest_walk: 7 }, outline) {
    expect outcome.is_complete() and outcome.too_far.is_empty()
  }

  for outcome in for_100_seeds(Wishes { ..one_room(), longest_walk: 6 }, outline) {
    expect not outcome.is_complete() and outcome.too_far == [0] and outcome.plan.rooms.size == 1
  }
}

// With the entrance in the middle of a wall, the walk is 7, and anywhere else it's 8 or 9.
test "the search goes on until the walks are short enough" {
  wishes = Wishes { kinds: [kind("den", (5, 5), (5, 5))], longest_walk: 7 }
  outline = Outline.rectangle(7, 7)
  expect not for_100_seeds(wishes, outline, Options { attempts: 1 }).all(one => one.is_complete())
  expect for_100_seeds(wishes, outline, Options { attempts: 100 }).all(best => best.is_complete())
}

test "an approach has no steps, and nor has a point that's far off the grid" {
  var rng = random.new(0)
  outline = Outline.parse("..###\nE####\n..###")
  plan = floorplan.grow(Wishes { kinds: [kind("den", (1, 1), (1, 1))] }, outline, edit rng).plan
  steps = floorplan.steps_out(plan)
  expect plan.cell(point(1, 1)) == :approach
  expect List.filled_by(5, x => steps.from(point(x, 1))) == [none, none, 0, 1, none]

  far = each(Int.min_value(), Int.max_value())
  expect steps.from(point(far, 1)) is none and steps.from(point(3, far)) is none
}

test "an empty plan has no steps" {
  var rng = random.new(0)
  side = each(0, 3)
  plan = floorplan.grow(one_room(), Outline.rectangle(side, side), edit rng).plan
  expect floorplan.steps_out(plan).from(point(1, 1)) is none
}
