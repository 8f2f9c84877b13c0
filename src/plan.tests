import ./drawing { draw }

fn room(kind: Str, left: Int, top: Int, width: Int, height: Int) -> Room {
  Room { kind, floor: Rect { left, top, right: left + width, bottom: top + height } }
}

fn opening(x: Int, y: Int, direction: Direction) -> Opening {
  Opening { at: Point { x, y }, direction }
}

fn points(pairs: [(Int, Int)]) -> List<Point> { pairs.map(((x, y)) => Point { x, y }) }

fn hall_and_den() -> Plan {
  var plan = Plan.new(Outline.rectangle(14, 8))
  plan.begin(room("hall", 2, 1, 4, 2), Entry { opening: opening(1, 1, :east), approach: 1 })
  plan.add_room(room("den", 7, 1, 5, 2), 0, Passage.shared_door(opening(6, 2, :east)))
  plan
}

fn bent_corridor() -> Passage {
  corridor = points([(3, 4), (3, 5), (4, 5), (5, 5)])
  Passage { first: opening(3, 3, :south), corridor, last: opening(6, 5, :east) }
}

test "rooms, doors and corridors are built with their walls" {
  var plan = hall_and_den()
  plan.add_room(room("kitchen", 7, 4, 5, 3), 0, bent_corridor())
  plan.connect(1, 2, Passage.shared_door(opening(9, 3, :south)))

  expect draw(plan) == """
    .############.
    =Ehall# den #.
    .#    +     #.
    .##+#####+###.
    ..#:###     #.
    ..#:::+kitch#.
    ..#####     #.
    ......#######.

    """

  expect plan.links.map(link => (link.from, link.to)) == [(0, 1), (0, 2), (1, 2)]
  expect plan.doors.map(door => door.link) == [0, 1, 1, 2]
  expect plan.cell(Point { x: 4, y: 5 }) == :corridor(1)
  expect plan.cell(Point { x: 6, y: 5 }) == :door(2)
  expect plan.cell(Point { x: 7, y: 5 }) == :floor(2)
  expect plan.cell(Point { x: each(-1, 14, Int.max_value()), y: 0 }) == :outside
}

test "a floor may share a wall, but not lie on one or leave no room for its own" {
  plan = hall_and_den()
  expect plan.has_space_for(room("", 2, 4, 11, 3).floor)
  expect not plan.has_space_for(room("", 2, 3, 3, 3).floor)
  expect not plan.has_space_for(room("", 2, 4, 12, 3).floor)
  expect not plan.has_space_for(room("", 3, 1, 1, 1).floor)
}

test "a passage with a gap, or that ends elsewhere, leads nowhere" {
  (hall, kitchen) = (room("", 2, 1, 4, 2).floor, room("", 7, 4, 5, 3).floor)
  expect bent_corridor().leads(hall, kitchen)
  expect not bent_corridor().leads(hall, hall) and not bent_corridor().leads(kitchen, kitchen)

  var broken = bent_corridor()
  _ = broken.corridor.remove(each(0..4))
  expect not broken.leads(hall, kitchen)
}

test "a door can't stand next to another" {
  plan = hall_and_den()
  expect has_wall_on_each_hand(opening(4, 3, each(Direction.south, :north)).door(1), plan.grid)

  beside_door = opening(6, each(1, 3), each(Direction.east, :west))
  expect not has_wall_on_each_hand(beside_door.door(1), plan.grid)
  expect not plan.allows_door(beside_door)
}

fn gate(x: Int, y: Int, inward: Direction) -> Gate { Gate { at: Point { x, y }, inward } }

test "an exit is built with its path, which is empty on the outline's edge" {
  var plan = hall_and_den()
  plan.add_exit(try plan.exit_through(gate(4, 7, :north)))
  plan.add_exit(try plan.exit_through(gate(8, 0, :south)))

  expect draw(plan) == """
    .#######X####.
    =Ehall# den #.
    .#    +     #.
    .###X########.
    ....=.........
    ....=.........
    ....=.........
    ....=.........

    """

  path = points([(4, 4), (4, 5), (4, 6), (4, 7)])
  expect plan.exits == [
    Exit { room: 0, gap: Point { x: 4, y: 3 }, outward: :south, path },
    Exit { room: 1, gap: Point { x: 8, y: 0 }, outward: :north, path: [] },
  ]

  expect plan.cell(Point { x: 8, y: 0 }) == :exit(1) and plan.doors.size == 1
}

test "an exit needs a room's floor behind it, and a wall on each hand" {
  var plan = hall_and_den()
  plan.add_room(room("kitchen", 7, 4, 5, 3), 0, bent_corridor())
  plan.add_exit(try plan.exit_through(gate(8, 0, :south)))

  // These lead to a corridor, the end of a wall, the far side and two ways out, or to their hands.
  expect plan.exit_through(gate(4, 7, :north)) is none
  expect plan.exit_through(gate(6, 0, :south)) is none
  expect plan.exit_through(gate(13, 0, :south)) is none
  expect plan.exit_through(gate(0, each(1, 2), :east)) is none
  expect plan.exit_through(gate(each(7, 8, 9), 0, :south)) is none
  expect plan.exit_through(gate(10, 0, :south)) is not none
}

test "a path can't cross another" {
  var plan = Plan.new(Outline.rectangle(10, 9))
  plan.begin(room("hall", 1, 1, 4, 2), Entry { opening: opening(0, 1, :east), approach: 0 })
  plan.add_room(room("den", 1, 4, 1, 3), 0, Passage.shared_door(opening(1, 3, :south)))
  expect plan.exit_through(gate(9, 5, :west)) is not none

  plan.add_exit(try plan.exit_through(gate(4, 8, :north)))
  expect plan.exit_through(gate(9, 5, :west)) is none
}

// Three rooms stand round a yard. The approach comes north from a hole at (4, 6), and the path goes
// north beside it, to another hole.
test "a path may touch the approach at a corner, but not share a side with it" {
  hole = each(4, 5)
  holes = points([(4, 6), (5, hole)])
  var plan = Plan.new(Outline.of(9, 11, at => not holes.has(at)))
  plan.begin(room("hall", 1, 1, 7, 1), Entry { opening: opening(4, 2, :north), approach: 3 })
  plan.add_room(room("wing", 1, 3, 1, 5), 0, Passage.shared_door(opening(1, 2, :south)))
  plan.add_room(room("den", 1, 9, 7, 1), 1, Passage.shared_door(opening(1, 8, :south)))
  expect (plan.exit_through(gate(5, hole + 1, :south)) is not none) == (hole == 5)
}

test "a name can't break a drawing's rows" {
  var plan = Plan.new(Outline.rectangle(7, 3))
  plan.begin(room("é\n\tb", 1, 1, 5, 1), Entry { opening: opening(0, 1, :east), approach: 0 })
  expect draw(plan) == "#######\nEé  b #\n#######\n"
}
