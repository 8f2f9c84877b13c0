import floorplan { Direction, Outline, Point, Rect, Wishes }
import random
import ./cells { cells_of }
import ./rules { expect_rules }
import ./samples { for_100_seeds, kind, point }

fn one_den() -> Wishes { Wishes { kinds: [kind("den", (1, 1), (1, 1))] } }

test "a courtyard is no way in unless it's marked, even if only a corner closes it" {
  var rng = random.new(each(0..10))

  // The den only fits in the middle, which is too far from the open air.
  outline = Outline.parse("""
    .########
    #.......#
    #.......#
    #.......#
    #..###..#
    #..######
    #..###..#
    #.......#
    #########
    """)

  expect floorplan.grow(one_den(), outline, edit rng).plan.rooms.is_empty()

  marked = outline.with_entrance(point(3, 5))
  outcome = floorplan.grow(one_den(), marked, edit rng)
  expect_rules(outcome, one_den(), marked)
  expect outcome.plan.entrance == point(3, 5)
}

test "a free entrance has an approach of up to two cells, and a fixed one of any length" {
  var rng = random.new(each(0..5))
  length = each(2..6)

  // A ring closes in the den's ground, and a path of this length leads there from the open air.
  outline = Outline.of(length + 5, 7, at => {
    is_ring = at.x == 0 or at.x == length + 4 or at.y == 0 or at.y == 6
    is_ring or (at.x < length + 3 and (at.y == 3 or (at.x >= length and 2 <= at.y <= 4)))
  })

  free = floorplan.grow(one_den(), outline, edit rng)
  expect_rules(free, one_den(), outline)
  expect free.is_complete() == (length <= 2)

  fixed = floorplan.grow(one_den(), outline.with_entrance(point(0, 3)), edit rng)
  expect fixed.plan.entrance == point(length, 3)
}

test "an entrance on a corner is refused, and one beside it is accepted" {
  outline = Outline.rectangle(24, 18)
  corner = point(each(0, 23), each(0, 17))
  expect outline.with_entrance(corner) fails :entrance_leads_nowhere(corner)

  rows = List.filled_by(18, y => {
    List.filled_by(24, x => if point(x, y) == corner { "E" } else { "#" }).join("")
  })

  expect Outline.parse(rows.join("\n")) fails :entrance_leads_nowhere(corner)
  for at in [point(0, 1), point(1, 0)] { expect outline.with_entrance(at).entrance == at }
}

test "an entrance is refused if the outline is too thin for any room" {
  expect Outline.rectangle(20, 2).with_entrance(point(5, 0)) fails :entrance_leads_nowhere(_)
}

fn one_hall() -> Wishes { Wishes { kinds: [kind("hall", (3, 3), (6, 6))] } }

test "an entrance is accepted if it's just the listed rooms that are too large" {
  outline = Outline.rectangle(3, 3).with_entrance(point(0, 1))
  expect for_100_seeds(one_hall(), outline).all(outcome => outcome.plan.rooms.is_empty())
}

test "an entrance on the corner of a thin wing is accepted, and has a straight approach" {
  outline = Outline.of(30, 20, at => at.x >= 10 or at.y is 8 | 9).with_entrance(point(0, 8))
  for outcome in for_100_seeds(one_hall(), outline) {
    expect outcome.is_complete() and outcome.plan.entrance == point(10, 8)
    for x in 0..10 { expect outcome.plan.cell(point(x, 8)) == :approach }
  }
}

// Tries a floor of one cell everywhere, and walks straight out of it in each direction.
fn useful_entrances(outline: Outline, grid: Rect) -> List<Point> {
  cells_of(grid)
    .filter(floor => cells_of(Rect.of_cell(floor).with_border()).all(at => outline.has(at)))
    .flat_map(floor => Direction.all.map(outward => {
      var at = floor
      while outline.has(at.step(outward)) { at = at.step(outward) }
      at
    }))
}

test "an entrance is accepted just if a room of 1 by 1 can be entered from it, and then one is" {
  var rng = random.new(each(0..200))
  grid = Rect { left: 0, top: 0, right: rng.between(2, 9), bottom: rng.between(2, 9) }
  holes = List.filled_by(rng.below(10), _ => point(rng.below(grid.right), rng.below(grid.bottom)))
  outline = Outline.of(grid.right, grid.bottom, at => not holes.has(at))
  useful = useful_entrances(outline, grid)
  for at in cells_of(grid.with_border()) {
    if useful.has(at) {
      expect floorplan.grow(one_den(), outline.with_entrance(at), edit rng).is_complete()
    } else if outline.has(at) and Direction.all.any(way => not outline.has(at.step(way))) {
      expect outline.with_entrance(at) fails :entrance_leads_nowhere(at)
    } else {
      expect outline.with_entrance(at) fails :entrance_not_on_edge(at)
    }
  }
}
