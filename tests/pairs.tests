// Rooms that each need a small one of their own.

import floorplan { Outcome, Outline, RoomKind, Wishes }
import random
import ./samples { connection, kind }

fn beds(count: Int) -> RoomKind { kind("bed", (4, 4), (5, 6), count) }

fn baths(count: Int) -> RoomKind { kind("bath", (2, 2), (2, 3), count) }

fn suites(count: Int) -> Wishes {
  Wishes { kinds: [beds(count), baths(count)], connections: [connection("bed", "bath")] }
}

fn for_100_seeds(wishes: Wishes, outline: Outline) -> List<Outcome> {
  var outcomes = List<Outcome>()
  for seed in 0..100 {
    var rng = random.new(seed)
    outcomes.push(floorplan.grow(wishes, outline, edit rng))
  }

  outcomes
}

test "on open ground, eight beds each get a bath" {
  set_time_limit(120s)
  outcomes = for_100_seeds(suites(8), Outline.rectangle(100, 100))
  expect outcomes.count(outcome => outcome.is_complete()) >= 95
}

test "behind a lobby, twenty beds each get a bath, and each bath a bed" {
  set_time_limit(120s)
  wishes = Wishes {
    kinds: [kind("lobby", (6, 8), (8, 12)), beds(20), baths(20)],
    connections: [connection("bed", "bath"), connection("bath", "bed")],
  }

  outcomes = for_100_seeds(wishes, Outline.rectangle(100, 100))
  expect outcomes.count(outcome => outcome.is_complete()) >= 95
}

test "where there isn't space for all, beds come before baths" {
  set_time_limit(120s)
  for outcome in for_100_seeds(suites(8), Outline.rectangle(23, 15)) {
    expect outcome.left_out.keys() == ["bath"]
  }
}
