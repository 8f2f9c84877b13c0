// Outlines that are in several pieces, or have a hole.

import floorplan { Options, Outcome, Outline, Point, Wishes }
import ./samples { for_100_seeds, kind, point }

fn rooms(count: Int) -> Wishes { Wishes { kinds: [kind("room", (4, 4), (4, 4), count)] } }

fn is_in_shed(at: Point) -> Bool { at.x < 6 and at.y < 6 }

fn shed_and_diamond() -> Outline {
  Outline.of(51, 41, at => is_in_shed(at) or (at.x - 30).abs() + (at.y - 20).abs() <= 20)
}

fn expect_one_room_in_shed(outcome: Outcome) {
  expect outcome.plan.rooms.size == 1 and outcome.plan.cell(point(1, 1)) == :floor(0)
  expect outcome.left_out == Map.of_pairs([("room", 9)])
}

test "the plan is built in a large diamond, and not in the square shed beside it" {
  for outcome in for_100_seeds(rooms(10), shed_and_diamond()) {
    expect outcome.is_complete()
    for y in 0..6 {
      for x in 0..6 { expect outcome.plan.cell(point(x, y)) == :unused }
    }
  }
}

test "even a single attempt goes into the largest piece" {
  outline = Outline.of(40, 30, at => is_in_shed(at) or at.x >= 10)
  for outcome in for_100_seeds(rooms(10), outline, Options { attempts: 1 }) {
    expect outcome.plan.entrance is some(at) and at.x >= 10
  }
}

test "a larger piece is passed over if the first room doesn't fit in it" {
  outline = Outline.of(40, 13, at => is_in_shed(at) or at.y >= 10)
  for outcome in for_100_seeds(rooms(10), outline) { expect_one_room_in_shed(outcome) }
}

test "a fixed entrance stays in a small piece" {
  for outcome in for_100_seeds(rooms(10), shed_and_diamond().with_entrance(point(0, 2))) {
    expect outcome.plan.entrance == point(0, 2)
    expect_one_room_in_shed(outcome)
  }
}

test "a fixed entrance may open onto a stairwell of one cell" {
  outline = Outline.of(21, 21, at => at != point(10, 10)).with_entrance(point(10, 9))
  for outcome in for_100_seeds(rooms(3), outline) {
    expect outcome.is_complete() and outcome.plan.entrance == point(10, 9)
  }
}
