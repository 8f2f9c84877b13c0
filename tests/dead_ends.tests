// Rooms that nobody walks through.

import floorplan { Missed, Options, Outline, Plan, RoomKind, Wishes }
import random
import ./samples {
  baths, beds, complete_plans, connection, dead_end, for_100_seeds, kind, linked_kinds, point,
}

// Returns the kinds that each room of one kind is linked to.
fn links_of(plan: Plan, name: Str) -> List<List<Text>> {
  List
    .filled_by(plan.rooms.size, room => room)
    .filter(room => plan.rooms[room].kind == name)
    .map(room => linked_kinds(plan, room))
}

fn hall() -> RoomKind { kind("hall", (3, 3), (3, 3)) }

test "a room that could only be attached to a dead end is left out" {
  stores = kind("store", (3, 3), (3, 3), 3)
  outline = Outline.rectangle(17, 5).with_entrance(point(0, 2))
  for outcome in for_100_seeds(Wishes { kinds: [hall(), stores] }, outline) {
    expect outcome.plan.rooms.map(room => room.floor.left) == [1, 5, 9, 13]
  }

  for outcome in for_100_seeds(Wishes { kinds: [hall(), dead_end(stores)] }, outline) {
    expect outcome.plan.rooms.map(room => room.kind) == ["hall", "store"]
    expect outcome.left_out == Map.of_pairs([("store", 2)])
  }
}

test "a connection that would need a second link is missed" {
  wishes = Wishes { kinds: [beds(2), dead_end(baths(1))], connections: [connection("bed", "bath")] }
  for outcome in for_100_seeds(wishes, Outline.rectangle(30, 30)) {
    plan = outcome.plan
    expect plan.rooms.size == 3 and links_of(plan, "bath") == [["bed"]]

    [missed] = outcome.missed else panic("just one connection is missed")
    expect missed.to == "bath" and plan.rooms[missed.room].kind == "bed"
    expect linked_kinds(plan, missed.room) == ["bed"]
  }
}

test "two dead ends are never linked, even if they're asked to be" {
  wishes = Wishes { kinds: [hall(), dead_end(baths(2))], connections: [connection("bath", "bath")] }

  for outcome in for_100_seeds(wishes, Outline.rectangle(30, 30)) {
    expect links_of(outcome.plan, "bath") == [["hall"], ["hall"]]
    expect outcome.missed == [Missed { room: 1, to: "bath" }, Missed { room: 2, to: "bath" }]
  }
}

test "a dead end has no exit, even if it's named for one" {
  kinds = [hall(), dead_end(kind("store", (3, 3), (3, 3)))]
  wishes = Wishes { kinds, exits: 1, exit_spacing: 0 }
  outline = Outline.rectangle(9, 5).with_entrance(point(0, 1))
  for outcome in for_100_seeds(wishes, outline) {
    expect outcome.plan.exits.map(exit => (exit.room, exit.gap)) == [(0, point(3, 4))]
    expect outcome.is_complete()
  }

  for outcome in for_100_seeds(Wishes { ..wishes, exit_kinds: ["store"] }, outline) {
    expect outcome.plan.rooms.size == 2
    expect outcome.plan.exits.is_empty() and outcome.exits_left_out == 1
  }
}

fn toilet() -> RoomKind { dead_end(kind("toilet", (2, 2), (2, 2))) }

test "the entrance leads into the first kind that fits and isn't a dead end" {
  var kinds: List<RoomKind> = [toilet(), kind("hall", (3, 3), (8, 8))]
  has_barn = each(false, true)
  if has_barn { kinds.insert(1, kind("barn", (19, 19), (19, 19))) }

  for outcome in for_100_seeds(Wishes { kinds }, Outline.rectangle(20, 20)) {
    expect outcome.plan.rooms.map(room => room.kind) == ["hall", "toilet"]
    expect links_of(outcome.plan, "toilet") == [["hall"]] and outcome.is_complete() == not has_barn
  }
}

test "if only a dead end fits at the entrance, it's the only room" {
  // The hall fits behind the toilet, but not in line with the entrance.
  outline = Outline.of(5, 8, at => at.x < 4 or at.y > 2).with_entrance(point(0, 1))
  unmarked = Wishes { kinds: [RoomKind { ..toilet(), is_dead_end: false }, hall()] }
  expect for_100_seeds(unmarked, outline).all(outcome => outcome.is_complete())

  var kinds: List<RoomKind> = [RoomKind { ..toilet(), count: 2 }]
  if each(false, true) { kinds.insert(each(0, 1), hall()) }
  for outcome in for_100_seeds(Wishes { kinds }, outline) {
    expect outcome.plan.rooms.map(room => room.kind) == ["toilet"]
    expect outcome.left_out["toilet"] == 1
  }
}

test "baths wait for beds that are later in the list" {
  wishes = Wishes {
    kinds: [kind("hall", (3, 3), (12, 12)), dead_end(baths(3)), beds(3)],
    connections: [connection("bed", "bath")],
  }

  expect complete_plans(for_100_seeds(wishes, Outline.rectangle(40, 40))) >= 95
}

test "a dead end waits for a second kind if the first doesn't fit" {
  wishes = Wishes {
    kinds: [hall(), dead_end(baths(1)), kind("barn", (39, 39), (39, 39)), beds(1)],
    connections: [connection("barn", "bath"), connection("bed", "bath")],
  }

  for outcome in for_100_seeds(wishes, Outline.rectangle(40, 40), Options { attempts: 1 }) {
    expect links_of(outcome.plan, "bath") == [["bed"]]
  }
}

fn has_one_link_each(plan: Plan, name: Str) -> Bool {
  links_of(plan, name).all(linked => linked.size == 1)
}

test "on open ground, eight beds each get a bath that has one link" {
  set_time_limit(120s)
  wishes = Wishes { kinds: [beds(8), dead_end(baths(8))], connections: [connection("bed", "bath")] }
  outcomes = for_100_seeds(wishes, Outline.rectangle(100, 100))
  expect complete_plans(outcomes) >= 95
  expect outcomes.all(outcome => has_one_link_each(outcome.plan, "bath"))
}

test "in a hotel, no bath has an exit or a second link" {
  set_time_limit(120s)
  wishes = Wishes {
    kinds: [
      kind("lobby", (6, 8), (8, 12)),
      kind("hallway", (2, 2), (20, 30), 3),
      beds(20),
      dead_end(baths(20)),
    ],
    connections: [
      connection("hallway", "lobby"),
      connection("bed", "hallway"),
      connection("bath", "bed"),
      connection("bed", "bath"),
    ],
    exits: 3,
  }

  outcomes = for_100_seeds(wishes, Outline.rectangle(100, 100))
  expect complete_plans(outcomes) >= 95
  for outcome in outcomes {
    plan = outcome.plan
    expect has_one_link_each(plan, "bath")
    expect plan.exits.all(exit => plan.rooms[exit.room].kind != "bath")
  }
}

// The first attempt leaves baths out, since only the outermost beds have a wall to spare.
test "hundreds of beds each get a bath, whichever is listed first" {
  set_time_limit(120s)
  var rng = random.new(each(0..3))
  var kinds: List<RoomKind> = [beds(300), kind("barn", (198, 198), (198, 198))]
  kinds.insert(each(0, 1), dead_end(baths(300)))
  wishes = Wishes {
    kinds,
    connections: [each(connection("bed", "bath"), connection("bath", "bed"))],
  }

  outcome = floorplan.grow(wishes, Outline.rectangle(200, 200), edit rng)
  expect outcome.left_out.keys() == ["barn"] and outcome.missed.is_empty()
}
