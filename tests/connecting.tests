import floorplan { Missed, Options, Outline, Wishes }
import random
import ./samples { connection, kind, linked_kinds, point }

test "three rooms that all need each other form a ring" {
  var rng = random.new(each(0..20))
  wishes = Wishes {
    kinds: [kind("a", (3, 3), (7, 7)), kind("b", (3, 3), (3, 3)), kind("c", (3, 3), (3, 3))],
    connections: [connection("a", "b"), connection("b", "c"), connection("c", "a")],
  }

  outcome = floorplan.grow(wishes, Outline.rectangle(9, 9).with_entrance(point(0, 1)), edit rng)
  expect outcome.is_complete() and outcome.plan.links.size == 3
}

test "bathrooms are shared out among the bedrooms" {
  var rng = random.new(each(0..20))
  wishes = Wishes {
    kinds: [
      kind("hall", (9, 9), (9, 9)),
      kind("bath", (1, 1), (1, 1), 3),
      kind("bed", (4, 4), (4, 4), 3),
    ],
    connections: [connection("bath", "bed"), connection("bed", "hall")],
  }

  plan =
    floorplan.grow(wishes, Outline.rectangle(41, 41).with_entrance(point(20, 0)), edit rng).plan
  expect plan.rooms.size == 7
  for index, room in plan.rooms {
    if room.kind == "bed" { expect linked_kinds(plan, index) == ["hall", "bath"] }
  }
}

test "a room whose connection can't be made is still placed, and the connection is listed" {
  var rng = random.new(each(0..10))
  wishes = Wishes {
    kinds: [kind("hall", (1, 1), (3, 3)), kind("den", (1, 1), (3, 3), 3)],
    connections: [connection("den", "hall"), connection("den", "hall")],
  }

  outcome = floorplan.grow(wishes, Outline.rectangle(13, 3).with_entrance(point(0, 1)), edit rng)
  expect outcome.left_out == Map.of_pairs([("den", 1)])
  expect outcome.missed == [Missed { room: 2, to: "hall" }]
}

test "a room doesn't count as connected to itself" {
  var rng = random.new(1)
  count = each(1, 2)
  wishes = Wishes {
    kinds: [kind("den", (2, 2), (2, 2), count)],
    connections: [connection("den", "den")],
  }

  expect floorplan.grow(wishes, Outline.rectangle(12, 12), edit rng).is_complete() == (count == 2)
}

test "a hallway runs into the building, so that offices fit on both sides" {
  var rng = random.new(each(0..20))
  wishes = Wishes {
    kinds: [kind("hallway", (1, 1), (15, 15)), kind("office", (3, 3), (3, 3), 8)],
    connections: [connection("office", "hallway")],
  }

  outline = Outline.rectangle(21, 17).with_entrance(point(10, 0))
  expect floorplan.grow(wishes, outline, edit rng, Options { max_corridor_length: 0, attempts: 1 })
    .is_complete()
}
