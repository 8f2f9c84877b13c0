type Side = Int where 1 <= it <= 4

test "a rectangle has its left and top, but not its right or bottom" {
  rect = sized(2, 3, 4, 1)
  expect rect.has(Point { x: 2, y: 3 }) and rect.has(Point { x: 5, y: 3 })
  expect not rect.has(Point { x: 6, y: 3 }) and not rect.has(Point { x: 2, y: 4 })
  expect rect.with_border() == sized(1, 2, 6, 3)
}

test "across_wall lists just the rectangles that a door could lead to" (
  side: Direction,
  width: Side,
  height: Side,
) {
  host = sized(0, 0, 3, 2)
  found = host.across_wall(side, width, height)
  for left in -8..8 {
    for top in -8..8 {
      rect = sized(left, top, width, height)
      faces_host =
        host.edge(side).any(at => rect.has(at.step(side, 2)) and not rect.has(at.step(side)))
      expect found.has(rect) == faces_host
    }
  }
}

test "the outer tiles hold each cell of the edge once, and are less than twice the length" {
  area = Rect { left: -2, top: 5, right: each(-1..12), bottom: each(6..19) }
  tiles = area.outer_tiles(3)
  for side in Direction.all {
    for at in area.edge(side) { expect tiles.count(tile => tile.has(at)) == 1 }
    for tile in tiles {
      expect tile.edge(side).all(at => area.has(at)) and tile.edge(side).size < 6
    }
  }
}

test "a ring goes round a rectangle a step at a time, and holds all that face it" {
  floor = Rect { left: 2, top: -1, right: each(3, 6), bottom: each(0, 2) }
  (width, height) = (each(1, 3), each(1, 2))
  ring = floor.ring(width, height)
  for index, place in ring {
    next = ring[(index + 1) % ring.size]
    expect (place.left - next.left).abs() + (place.top - next.top).abs() <= 1
  }

  facing = Direction.all.flat_map(side => floor.across_wall(side, width, height))
  expect Set.of(ring.filter(place => floor.is_beside(place))) == Set.of(facing)
}
