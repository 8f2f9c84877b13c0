import ./drawing { draw }

fn room(kind: Str, left: Int, top: Int, width: Int, height: Int) -> Room {
  Room { kind, floor: Rect { left, top, right: left + width, bottom: top + height } }
}

fn opening(x: Int, y: Int, direction: Direction) -> Opening {
  Opening { at: Point { x, y }, direction }
}

fn points(pairs: [(Int, Int)]) -> List<Point> { pairs.map(((x, y)) => Point { x, y }) }

fn hall_and_den() -> Plan {
  var plan = Plan.new(Outline.rectangle(14, 8))
  plan.begin(room("hall", 2, 1, 4, 2), Entry { opening: opening(1, 1, :east), approach: 1 })
  plan.add_room(room("den", 7, 1, 5, 2), 0, Passage.shared_door(opening(6, 2, :east)))
  plan
}

fn bent_corridor() -> Passage {
  corridor = points([(3, 4), (3, 5), (4, 5), (5, 5)])
  Passage { first: opening(3, 3, :south), corridor, last: opening(6, 5, :east) }
}

test "rooms, doors and corridors are built with their walls" {
  var plan = hall_and_den()
  plan.add_room(room("kitchen", 7, 4, 5, 3), 0, bent_corridor())
  plan.connect(1, 2, Passage.shared_door(opening(9, 3, :south)))

  expect draw(plan) == """
    .############.
    =Ehall# den #.
    .#    +     #.
    .##+#####+###.
    ..#:###     #.
    ..#:::+kitch#.
    ..#####     #.
    ......#######.

    """

  expect plan.links.map(link => (link.from, link.to)) == [(0, 1), (0, 2), (1, 2)]
  expect plan.doors.map(door => door.link) == [0, 1, 1, 2]
  expect plan.cell(Point { x: 4, y: 5 }) == :corridor(1)
  expect plan.cell(Point { x: 6, y: 5 }) == :door(2)
  expect plan.cell(Point { x: 7, y: 5 }) == :floor(2)
  expect plan.cell(Point { x: each(-1, 14, Int.max_value()), y: 0 }) == :outside
}

test "a floor may share a wall, but not lie on one or leave no room for its own" {
  plan = hall_and_den()
  expect plan.has_space_for(room("", 2, 4, 11, 3).floor)
  expect not plan.has_space_for(room("", 2, 3, 3, 3).floor)
  expect not plan.has_space_for(room("", 2, 4, 12, 3).floor)
  expect not plan.has_space_for(room("", 3, 1, 1, 1).floor)
}

test "a passage with a gap, or that ends elsewhere, leads nowhere" {
  (hall, kitchen) = (room("", 2, 1, 4, 2).floor, room("", 7, 4, 5, 3).floor)
  expect bent_corridor().leads(hall, kitchen)
  expect not bent_corridor().leads(hall, hall) and not bent_corridor().leads(kitchen, kitchen)

  var broken = bent_corridor()
  _ = broken.corridor.remove(each(0..4))
  expect not broken.leads(hall, kitchen)
}

test "a door can't stand next to another" {
  plan = hall_and_den()
  expect has_wall_on_each_hand(opening(4, 3, each(Direction.south, :north)).door(1), plan.grid)

  beside_door = opening(6, each(1, 3), each(Direction.east, :west))
  expect not has_wall_on_each_hand(beside_door.door(1), plan.grid)
  expect not plan.allows_door(beside_door)
}

test "a name can't break a drawing's rows" {
  var plan = Plan.new(Outline.rectangle(7, 3))
  plan.begin(room("é\n\tb", 1, 1, 5, 1), Entry { opening: opening(0, 1, :east), approach: 0 })
  expect draw(plan) == "#######\nEé  b #\n#######\n"
}
