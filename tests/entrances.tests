import floorplan { Outline, Wishes }
import random
import ./rules { expect_rules }
import ./samples { kind, point }

fn one_den() -> Wishes { Wishes { kinds: [kind("den", (1, 1), (1, 1))] } }

test "a courtyard is no way in unless it's marked, even if only a corner closes it" {
  var rng = random.new(each(0..10))

  // The den only fits in the middle, which is too far from the open air.
  outline = Outline.parse("""
    .########
    #.......#
    #.......#
    #.......#
    #..###..#
    #..######
    #..###..#
    #.......#
    #########
    """)

  expect floorplan.grow(one_den(), outline, edit rng).plan.rooms.is_empty()

  marked = outline.with_entrance(point(3, 5))
  outcome = floorplan.grow(one_den(), marked, edit rng)
  expect_rules(outcome, one_den(), marked)
  expect outcome.plan.entrance == point(3, 5)
}

test "a free entrance has an approach of up to two cells, and a fixed one of any length" {
  var rng = random.new(each(0..5))
  length = each(2..6)

  // A ring closes in the den's ground, and a path of this length leads there from the open air.
  outline = Outline.of(length + 5, 7, at => {
    is_ring = at.x == 0 or at.x == length + 4 or at.y == 0 or at.y == 6
    is_ring or (at.x < length + 3 and (at.y == 3 or (at.x >= length and 2 <= at.y <= 4)))
  })

  free = floorplan.grow(one_den(), outline, edit rng)
  expect_rules(free, one_den(), outline)
  expect free.is_complete() == (length <= 2)

  fixed = floorplan.grow(one_den(), outline.with_entrance(point(0, 3)), edit rng)
  expect fixed.plan.entrance == point(length, 3)
}
