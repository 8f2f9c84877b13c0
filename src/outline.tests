test "a drawing gives the shape and the entrance" {
  outline = Outline.parse("##\r\n###\n###\n#E#\n. #\n")
  expect (outline.width, outline.height) == (3, 5)
  expect outline.entrance == Point { x: 1, y: 3 }
  expect outline.has(Point { x: 1, y: 3 }) and outline.has(Point { x: 2, y: 4 })
  for (x, y) in [(2, 0), (0, 4), (1, 4), (-1, 0), (0, 5)] { expect not outline.has(Point { x, y }) }
  expect outline.gates() == [Gate { at: Point { x: 1, y: 3 }, inward: :north }]
}

test "a bad drawing is refused, with the place of its fault" {
  expect Outline.parse("##\n#é") fails :unknown_mark(Point { x: 1, y: 1 })
  expect Outline.parse("E#E") fails :second_entrance(Point { x: 2, y: 0 })
  expect Outline.parse("###\n#E#\n###") fails :entrance_not_on_edge(Point { x: 1, y: 1 })
}

test "an entrance can't be outside" {
  at = Point { x: each(-1, 3, Int.max_value(), Int.min_value()), y: 0 }
  expect Outline.rectangle(3, 3).with_entrance(at) fails :entrance_not_on_edge(_)
}

test "a courtyard is only a way in if it's marked" {
  ring = Outline.parse("###\n#.#\n###")
  courtyard = Point { x: 1, y: 1 }
  expect ring.gates().size == 12
  expect ring.gates().all(gate => gate.at.step(gate.inward, -1) != courtyard)

  // This entrance is between the courtyard and the open air, and leads east to a room.
  marked = Outline.parse("...###\n.#####\n#.E###\n.#.###")
  expect marked.gates().map(gate => gate.inward) == [:north, :east]
}

test "an empty outline has no way in" {
  expect Outline.parse("").gates().is_empty()
  expect Outline.rectangle(each(0, 5), 0).gates().is_empty()
}

test "an area is covered if each of its cells is inside" {
  outline = Outline.parse("###.\n#.##\n####")
  (left, top) = (each(-1..5), each(-1..4))
  for width in 1..5 {
    for height in 1..4 {
      area = Rect { left, top, right: left + width, bottom: top + height }
      rows = List.filled_by(height, i => Rect { ..area, top: top + i }.edge(:north))
      expect outline.covers(area) == rows.all(row => row.all(at => outline.has(at)))
    }
  }
}

test "an outline has just the cells that it was given, and a drawing of it reads back" (
  rows: [[Bool; 4]; 3],
) {
  made = Outline.of(4, 3, at => rows[at.y][at.x])
  drawing =
    rows.map(row => row.map(is_inside => if is_inside { "#" } else { "." }).join("")).join("\n")
  parsed = Outline.parse(drawing)
  for y in -1..=3 {
    for x in -1..=4 {
      is_inside = 0 <= y < 3 and 0 <= x < 4 and rows[y][x]
      expect made.has(Point { x, y }) == is_inside and parsed.has(Point { x, y }) == is_inside
    }
  }
}

test "a refusal says where the fault is" {
  at = Point { x: 1, y: 2 }
  expect "{OutlineError.unknown_mark(at)}" == "the mark at (1, 2) isn't '#', 'E', '.' or a space"
  expect "{OutlineError.second_entrance(at)}" == "there's a second entrance at (1, 2)"
  expect "{OutlineError.entrance_not_on_edge(at)}"
    == "the entrance at (1, 2) isn't on the outline's edge"
  expect "{OutlineError.entrance_leads_nowhere(at)}"
    == "the entrance at (1, 2) leads nowhere, since not even a room of 1 by 1 and its walls fit "
      + "straight in from it"
}

test "a piece is joined side to side, and not at a corner" {
  outline = Outline.parse("##.#\n.#.#\n#.##\n")
  sizes = List.filled_by(3, y => List.filled_by(4, x => outline.piece_size(Point { x, y })))
  expect sizes == [[3, 3, 0, 4], [0, 3, 0, 4], [1, 0, 4, 4]]
  expect outline.piece_size(Point { x: -1, y: 0 }) == 0
}

test "a piece's size is the number of cells that can be walked to" (rows: [[Bool; 5]; 5]) {
  outline = Outline.of(5, 5, at => rows[at.y][at.x])
  for y in 0..5 {
    for x in 0..5 {
      var reached = Set<Point>(), pending: List<Point> = [Point { x, y }]
      while pending.pop() is some(at) {
        if reached.has(at) or not outline.has(at) { continue }
        reached.add(at)
        for direction in Direction.all { pending.push(at.step(direction)) }
      }

      expect outline.piece_size(Point { x, y }) == reached.size
    }
  }
}
