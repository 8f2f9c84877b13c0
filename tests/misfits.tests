// Rooms that don't fit, and what that may cost the others.

import floorplan { Outcome, Outline, RoomKind, Wishes }
import ./cells { every_cell }
import ./samples { connection, for_100_seeds, kind, readme_house }

fn office_floor_with(pool: RoomKind, position: Int) -> List<Outcome> {
  var kinds: List<RoomKind> = [
    kind("hall", (3, 3), (14, 18)),
    kind("store", (3, 3), (3, 4), 10),
    kind("office", (4, 4), (5, 6), 6),
  ]

  kinds.insert(position, pool)
  wishes = Wishes { kinds, connections: [connection("office", "hall")] }
  for_100_seeds(wishes, Outline.rectangle(40, 40))
}

fn lacks_just_a_pool(outcome: Outcome) -> Bool {
  outcome.left_out == Map.of_pairs([("pool", 1)]) and outcome.missed.is_empty()
}

test "a pool that's too large for the outline costs no office its link" {
  set_time_limit(120s)
  outcomes = office_floor_with(kind("pool", (25, 25), (50, 50)), each(3, 0))
  expect outcomes.all(lacks_just_a_pool)
}

test "nor does one that fits the outline, but never beside the hall" {
  set_time_limit(120s)
  outcomes = office_floor_with(kind("pool", (36, 36), (36, 36)), each(3, 2))
  expect outcomes.count(lacks_just_a_pool) >= 95
}

test "nor does a second pool, where there's only space for one" {
  set_time_limit(120s)
  outcomes = office_floor_with(kind("pool", (19, 19), (19, 19), 2), 1)
  expect outcomes.count(lacks_just_a_pool) >= 95
}

test "a garage with a count of 0 changes no cell of a house, and a connection to it is missed" {
  var wishes = readme_house()
  wishes.kinds.push(kind("garage", (5, 5), (6, 6), 0))
  wishes.connections.push(connection("lounge", "garage"))
  outline = Outline.rectangle(24, 12)
  without = for_100_seeds(readme_house(), outline)
  for seed, outcome in for_100_seeds(wishes, outline) {
    plan = outcome.plan
    expect every_cell(plan).all(at => plan.cell(at) == without[seed].plan.cell(at))
    expect outcome.left_out.is_empty()
    expect outcome.missed.map(missed => (plan.rooms[missed.room].kind, missed.to))
      == [("lounge", "garage")]
  }
}
