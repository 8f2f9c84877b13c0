// Where rooms are placed, and in what order.

import floorplan { Connection, Options, Outline, Rect, Wishes }
import random
import ./choices { expect_corridors_needed, expect_earlier_kinds_first, wholly_placed }
import ./random_inputs { random_connection, random_floor }
import ./samples { connection, diamond, kind, point }

test "rooms fill a strip exactly, and the rest are left out" {
  var rng = random.new(each(0..10))
  outline = Outline.rectangle(13, 3).with_entrance(point(0, 1))
  outcome = floorplan.grow(Wishes { kinds: [kind("den", (1, 1), (3, 3), 5)] }, outline, edit rng)
  expect floorplan.draw(outcome.plan) == "#############\nEden+den+den#\n#############\n"
  expect outcome.left_out == Map.of_pairs([("den", 2)]) and not outcome.is_complete()
}

test "the entrance leads into the first kind that fits" {
  var rng = random.new(each(0..10))
  kinds = [
    kind("barn", (9, 9), (9, 9)),
    kind("shed", (2, 2), (2, 2), 0),
    kind("den", (2, 3), (2, 3)),
  ]
  outcome = floorplan.grow(Wishes { kinds }, Outline.rectangle(10, 10), edit rng)
  expect outcome.plan.rooms.map(room => room.kind) == ["den"]
  expect outcome.left_out == Map.of_pairs([("barn", 1)])
}

test "if nothing fits, there's no entrance and every room is left out" {
  var rng = random.new(1)
  outline = Outline.rectangle(each(0, 2, 9), each(0, 2))
  outcome = floorplan.grow(Wishes { kinds: [kind("den", (1, 5), (1, 5), 3)] }, outline, edit rng)
  expect outcome.plan.entrance is none and outcome.plan.rooms.is_empty()
  expect outcome.left_out == Map.of_pairs([("den", 3)])
}

test "an empty wish list is met by an empty plan, and a bad one is refused" {
  var rng = random.new(1)
  outline = Outline.rectangle(5, 5)
  expect floorplan.grow(Wishes { kinds: [] }, outline, edit rng).is_complete()

  bad = Wishes { kinds: [kind("den", (3, 2), (1, 1))] }
  expect floorplan.grow(bad, outline, edit rng) fails :bad_size("den")
}

test "sizes and counts can be as large as an Int" {
  var rng = random.new(each(0..10))
  most = Int.max_value()
  kinds = [kind("world", (most, most), (1, most), most), kind("den", (1, most), (1, most), most)]
  outcome = floorplan.grow(Wishes { kinds }, Outline.rectangle(20, 20), edit rng)
  placed = outcome.plan.rooms.size
  expect placed > 0
  expect outcome.left_out == Map.of_pairs([("world", most), ("den", most - placed)])
}

test "an approach crosses the ground where the first room doesn't fit" {
  var rng = random.new(each(0..10))
  wishes = Wishes { kinds: [kind("hall", (5, 5), (5, 5))] }
  plan = floorplan.grow(wishes, diamond(6).with_entrance(point(6, 0)), edit rng).plan
  expect plan.rooms[0].floor == Rect { left: 4, top: 4, right: 9, bottom: 9 }
  expect plan.entrance == point(6, 3)
  for y in 0..3 { expect plan.cell(point(6, y)) == :approach }

  expect floorplan.grow(wishes, diamond(6), edit rng).is_complete()
}

test "a room that didn't fit at first is placed once the plan reaches a wider part" {
  var rng = random.new(each(0..10))
  outline = Outline.parse("""
    ........#####
    #############
    E############
    #############
    ........#####
    """)

  kinds = [kind("hall", (1, 1), (3, 3)), kind("den", (3, 3), (3, 3)), kind("way", (1, 1), (3, 3))]
  plan = floorplan.grow(Wishes { kinds }, outline, edit rng, Options {
    max_corridor_length: 0,
    attempts: 1,
  }).plan

  expect plan.rooms.map(room => room.kind) == ["hall", "way", "den"]
}

test "a room stretches to line up with its neighbor and the outline" {
  var rng = random.new(each(0..20))
  kinds = [kind("hall", (5, 5), (5, 5)), kind("den", (2, 5), (2, 5))]
  outline = Outline.rectangle(13, 7).with_entrance(point(0, 1))
  plan = floorplan.grow(Wishes { kinds }, outline, edit rng).plan
  expect plan.rooms[1].floor == Rect { left: 7, top: 1, right: 12, bottom: 6 }
}

test "a lounge gets its space before later cupboards, whatever it's connected to" {
  var rng = random.new(each(0..5))
  kinds = [
    kind("hall", (2, 3), (6, 9)),
    kind("lounge", (6, 6), (6, 6)),
    kind("cupboard", (2, 2), (2, 2), 30),
    kind("lobby", (2, 2), (2, 2)),
  ]

  connections = [connection("cupboard", "hall")] + each(
    List<Connection>(),
    [connection("lounge", "lobby"), connection("lobby", "hall")],
    [connection("lounge", "cupboard")],
  )

  outcome = floorplan.grow(Wishes { kinds, connections }, Outline.rectangle(20, 14), edit rng)
  expect not outcome.left_out.has("lounge")
}

test "a lounge gets a wider part before the later cupboards that lead there" {
  var rng = random.new(each(0..5))
  outline = Outline.of(32, 8, at => at.y < 3 or at.x >= 20).with_entrance(point(0, 1))
  kinds = [
    kind("hall", (1, 1), (1, 1)),
    kind("lounge", (6, 6), (6, 6)),
    kind("cupboard", (1, 1), (1, 1), 99),
  ]

  expect not floorplan.grow(Wishes { kinds }, outline, edit rng).left_out.has("lounge")
}

// A large kind that another waits for often gets just some of its rooms.
fn expect_fair_order_for(seed: Int) {
  var rng = random.new(seed)
  var wishes = random_floor(edit rng)
  for _ in 0..rng.below(4) {
    wishes.connections.push(random_connection(wishes.kinds, edit rng))
  }

  wishes.kinds.insert(
    rng.between(1, wishes.kinds.size),
    kind("big", (10, 10), (12, 12), rng.between(1, 3)),
  )
  wishes.connections.push(connection(wishes.kinds[rng.below(wishes.kinds.size)].name, "big"))
  outcome =
    floorplan.grow(wishes, Outline.rectangle(rng.between(18, 32), rng.between(18, 32)), edit rng)
  settled = wholly_placed(outcome, wishes)
  expect_earlier_kinds_first(outcome.plan, wishes, settled)
  expect_corridors_needed(outcome.plan, wishes, settled)
}

test "where a large kind doesn't fit, only the kinds that do leave the list's order" {
  set_time_limit(120s)
  for seed in 0..50 { expect_fair_order_for(seed) }
}

test "a kind that waits for one that's short of space doesn't take it ahead of earlier kinds" {
  expect_fair_order_for(each(102_915, 111_814, 118_030))
}
