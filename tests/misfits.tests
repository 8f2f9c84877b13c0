// Rooms that don't fit, and what that may cost the others.

import floorplan { Outcome, Outline, RoomKind, Wishes }
import ./samples { connection, for_100_seeds, kind }

fn office_floor_with(pool: RoomKind, position: Int) -> List<Outcome> {
  var kinds: List<RoomKind> = [
    kind("hall", (3, 3), (14, 18)),
    kind("store", (3, 3), (3, 4), 10),
    kind("office", (4, 4), (5, 6), 6),
  ]

  kinds.insert(position, pool)
  wishes = Wishes { kinds, connections: [connection("office", "hall")] }
  for_100_seeds(wishes, Outline.rectangle(40, 40))
}

fn lacks_just_a_pool(outcome: Outcome) -> Bool {
  outcome.left_out == Map.of_pairs([("pool", 1)]) and outcome.missed.is_empty()
}

test "a pool that's too large for the outline costs no office its link" {
  set_time_limit(120s)
  outcomes = office_floor_with(kind("pool", (25, 25), (50, 50)), each(3, 0))
  expect outcomes.all(lacks_just_a_pool)
}

test "nor does one that fits the outline, but never beside the hall" {
  set_time_limit(120s)
  outcomes = office_floor_with(kind("pool", (36, 36), (36, 36)), each(3, 2))
  expect outcomes.count(lacks_just_a_pool) >= 95
}

test "nor does a second pool, where there's only space for one" {
  set_time_limit(120s)
  outcomes = office_floor_with(kind("pool", (19, 19), (19, 19), 2), 1)
  expect outcomes.count(lacks_just_a_pool) >= 95
}
