// Rooms that each need a small one of their own.

import floorplan { Connection, Options, Outcome, Outline, RoomKind, Wishes }
import random { Rng }
import ./samples { connection, kind }

fn beds(count: Int) -> RoomKind { kind("bed", (4, 4), (5, 6), count) }

fn baths(count: Int) -> RoomKind { kind("bath", (2, 2), (2, 3), count) }

fn suites(count: Int) -> Wishes {
  Wishes { kinds: [beds(count), baths(count)], connections: [connection("bed", "bath")] }
}

fn for_100_seeds(wishes: Wishes, outline: Outline) -> List<Outcome> {
  var outcomes = List<Outcome>()
  for seed in 0..100 {
    var rng = random.new(seed)
    outcomes.push(floorplan.grow(wishes, outline, edit rng))
  }

  outcomes
}

test "on open ground, eight beds each get a bath" {
  set_time_limit(120s)
  outcomes = for_100_seeds(suites(8), Outline.rectangle(100, 100))
  expect outcomes.count(outcome => outcome.is_complete()) >= 95
}

test "behind a lobby, twenty beds each get a bath, and each bath a bed" {
  set_time_limit(120s)
  wishes = Wishes {
    kinds: [kind("lobby", (6, 8), (8, 12)), beds(20), baths(20)],
    connections: [connection("bed", "bath"), connection("bath", "bed")],
  }

  outcomes = for_100_seeds(wishes, Outline.rectangle(100, 100))
  expect outcomes.count(outcome => outcome.is_complete()) >= 95
}

test "where there isn't space for all, beds come before baths" {
  set_time_limit(120s)
  for outcome in for_100_seeds(suites(8), Outline.rectangle(23, 15)) {
    expect outcome.left_out.keys() == ["bath"]
  }
}

fn random_kind(name: Str, least: Int, most: Int, count: Int, edit rng: Rng) -> RoomKind {
  (width, length) = (rng.between(least, most), rng.between(least, most))
  kind(name, (width, width + rng.below(2)), (length, length + rng.below(3)), count)
}

// Large rooms have one or two small ones each, which may be wished for from either end. There may
// be other rooms anywhere in the list, and a lobby, which may need a spare small room of its own.
fn random_suites(edit rng: Rng) -> Wishes {
  count = rng.between(2, 30)
  var kinds: List<RoomKind> = [random_kind("large", 4, 6, count, edit rng)]
  var connections = List<Connection>()
  for index in 0..rng.between(1, 2) {
    (owner, name) = (copy kinds[rng.below(kinds.size)].name, "small {index}")
    kinds.push(random_kind(name, 1, 3, count, edit rng))
    ends = rng.below(3)
    if ends != 0 { connections.push(connection(owner, name)) }
    if ends != 1 { connections.push(connection(name, owner)) }
  }

  if rng.below(2) == 0 {
    kinds.insert(rng.below(kinds.size + 1), random_kind("other", 2, 5, rng.below(20), edit rng))
  }

  if rng.below(2) == 0 {
    kinds.insert(0, random_kind("lobby", 6, 8, 1, edit rng))
    if rng.below(2) == 0 and not connections.has(connection("small 0", "large")) {
      connections.push(connection("lobby", "small 0"))
      for edit listed in kinds {
        if listed.name == "small 0" { listed.count += 1 }
      }
    }
  }

  Wishes { kinds, connections }
}

test "on open ground, any rooms that each want small ones of their own get them" {
  set_time_limit(120s)
  for seed in 0..300 {
    var rng = random.new(seed)
    wishes = random_suites(edit rng)
    options = Options { corridor_percent: 30 * rng.below(2) }
    expect floorplan.grow(wishes, Outline.rectangle(120, 120), edit rng, options).is_complete()
  }
}
