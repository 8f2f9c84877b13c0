// Rooms that don't fit, and what that may cost the others.

import floorplan { Options, Outcome, Outline, RoomKind, Wishes }
import random
import ./cells { every_cell }
import ./random_inputs { random_floor, random_outline, random_wishes }
import ./rules { expect_rules }
import ./samples { connection, for_100_seeds, kind, rank_on_rooms, readme_house }

fn office_floor_with(pool: RoomKind, position: Int) -> List<Outcome> {
  var kinds: List<RoomKind> = [
    kind("hall", (3, 3), (14, 18)),
    kind("store", (3, 3), (3, 4), 10),
    kind("office", (4, 4), (5, 6), 6),
  ]

  kinds.insert(position, pool)
  wishes = Wishes { kinds, connections: [connection("office", "hall")] }
  for_100_seeds(wishes, Outline.rectangle(40, 40))
}

fn lacks_just_a_pool(outcome: Outcome) -> Bool {
  outcome.left_out == Map.of_pairs([("pool", 1)]) and outcome.missed.is_empty()
}

test "a pool that's too large for the outline costs no office its link" {
  set_time_limit(120s)
  outcomes = office_floor_with(kind("pool", (25, 25), (50, 50)), each(3, 0))
  expect outcomes.all(lacks_just_a_pool)
}

test "nor does one that fits the outline, but never beside the hall" {
  set_time_limit(120s)
  outcomes = office_floor_with(kind("pool", (36, 36), (36, 36)), each(3, 2))
  expect outcomes.count(lacks_just_a_pool) >= 95
}

test "nor does a second pool, where there's only space for one" {
  set_time_limit(120s)
  outcomes = office_floor_with(kind("pool", (19, 19), (19, 19), 2), 1)
  expect outcomes.count(lacks_just_a_pool) >= 95
}

test "a garage with a count of 0 changes no cell of a house, and a connection to it is missed" {
  var wishes = readme_house()
  wishes.kinds.push(kind("garage", (5, 5), (6, 6), 0))
  wishes.connections.push(connection("lounge", "garage"))
  outline = Outline.rectangle(24, 12)
  without = for_100_seeds(readme_house(), outline)
  for seed, outcome in for_100_seeds(wishes, outline) {
    plan = outcome.plan
    expect every_cell(plan).all(at => plan.cell(at) == without[seed].plan.cell(at))
    expect outcome.left_out.is_empty()
    expect outcome.missed.map(missed => (plan.rooms[missed.room].kind, missed.to))
      == [("lounge", "garage")]
  }
}

// The giant may be anywhere in the list, be a dead end, and be at either end of connections.
fn expect_giant_harmless_for(seed: Int) {
  var rng = random.new(seed)
  var without = random_wishes(edit rng)
  for edit listed in without.kinds { listed.is_dead_end = rng.below(5) == 0 }
  outline = random_outline(edit rng)
  options = Options { corridor_percent: 50 * rng.below(2), attempts: [1, 2, 5, 12][rng.below(4)] }

  // It's either too long, or would fill the grid and leave no space for its walls.
  (width, length) = if rng.below(2) == 0 { (1, 40) } else { (outline.width, outline.height) }
  giant = kind("giant", (width, 99), (length, 99), 0)
  position = rng.below(without.kinds.size + 1)
  without.kinds.insert(position, RoomKind { ..giant, is_dead_end: rng.below(4) == 0 })
  for _ in 0..rng.below(3) {
    other = copy without.kinds[rng.below(without.kinds.size)].name
    is_from = rng.below(2) == 0
    without.connections.push(
      if is_from { connection("giant", other) } else { connection(other, "giant") }
    )
  }

  var wishes = copy without
  wishes.kinds[position].count = rng.between(1, 5)
  var twin = copy rng
  outcome = floorplan.grow(wishes, outline, edit rng, options)
  expect_rules(outcome, wishes, outline)
  others = Wishes { kinds: wishes.kinds.filter(listed => listed.name != "giant") }
  with_none = floorplan.grow(without, outline, edit twin, options)
  expect rank_on_rooms(outcome, others) <= rank_on_rooms(with_none, others)
  expect every_cell(outcome.plan).all(at => outcome.plan.cell(at) == with_none.plan.cell(at))
}

test "a kind that's too large for the outline costs the others nothing, for any seed" (seed: Int) {
  set_time_limit(120s)
  expect_giant_harmless_for(seed)
}

test "a kind that's too large for the outline costs the others nothing, for the first seeds" {
  set_time_limit(120s)
  for seed in 0..300 { expect_giant_harmless_for(seed) }
}

// The barn fits the outline, but not along with the hall.
test "wherever it's listed, a kind that never gets a place costs no connection that's easy" {
  set_time_limit(120s)
  (outline, twice) = (Outline.rectangle(40, 40), Options { attempts: 2 })
  var easy_cases = 0
  for seed in 0..100 {
    var rng = random.new(seed)
    var wishes = random_floor(edit rng)
    samples = List.filled_by(3, _ => floorplan.grow(wishes, outline, edit rng, twice))
    if not samples.all(sample => sample.is_complete()) { continue }

    easy_cases += 1
    wishes.kinds.insert(rng.between(1, wishes.kinds.size), kind("barn", (37, 37), (37, 37)))
    outcome = floorplan.grow(wishes, outline, edit rng)
    expect outcome.left_out.keys() == ["barn"] and outcome.missed.is_empty()
  }

  expect easy_cases > 20
}
