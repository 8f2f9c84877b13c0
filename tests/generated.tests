// Grows plans from random wishes within random outlines, and checks every rule on each.

import floorplan { Options, Outcome, Outline, Wishes }
import random
import ./choices {
  expect_corridors_needed, expect_dead_ends_connected, expect_earlier_kinds_first, wholly_placed,
}
import ./random_inputs { random_outline, random_pieces, random_wishes, with_random_exits }
import ./reach { expect_no_corridor_overlooked }
import ./rules { expect_rules }
import ./samples { connection, is_dead_end, kind, point, rank_on_rooms }

fn expect_rules_for(seed: Int) {
  var rng = random.new(seed)
  wishes = random_wishes(edit rng)
  outline = random_outline(edit rng)
  options = Options {
    max_corridor_length: rng.below(16),
    corridor_percent: 50 * rng.below(3),
    attempts: rng.between(1, 4),
  }

  outcome = floorplan.grow(wishes, outline, edit rng, options)
  expect_rules(outcome, wishes, outline)
  expect outcome.plan.links.all(link => link.corridor.size <= options.max_corridor_length)
  settled = if options.attempts == 1 { List<Text>() } else { wholly_placed(outcome, wishes) }
  expect_earlier_kinds_first(outcome.plan, wishes, settled)
  if options.corridor_percent == 0 { expect_corridors_needed(outcome.plan, wishes, settled) }
}

test "the rules hold for any seed" (seed: Int) {
  set_time_limit(120s)
  expect_rules_for(seed)
}

test "the rules hold for the first few hundred seeds" {
  set_time_limit(120s)
  for seed in 0..400 { expect_rules_for(seed) }
}

test "no wish is given up that one more corridor would meet" {
  set_time_limit(120s)
  for seed in 0..1000 {
    var rng = random.new(seed)
    wishes = random_wishes(edit rng)
    options = Options { max_corridor_length: rng.below(40), attempts: 1 }
    outcome = floorplan.grow(wishes, random_outline(edit rng), edit rng, options)
    expect_no_corridor_overlooked(outcome, wishes, options.max_corridor_length)
  }
}

// Some rooms are walled in and others have a pocket of ground, so searches are cut short.
test "among dozens of rooms, no connection is missed that a long corridor would make" {
  set_time_limit(120s)
  var rng = random.new(each(0..40))
  var wishes = random_wishes(edit rng)
  for edit listed in wishes.kinds { listed.count *= 3 }
  outline = Outline.of(48, 40, at => at.x % 16 != 15 or at.y % 13 < 5)
  options = Options {
    max_corridor_length: [8, 25, 200][rng.below(3)],
    corridor_percent: 50 * rng.below(3),
    attempts: 1,
  }

  outcome = floorplan.grow(wishes, outline, edit rng, options)
  expect_no_corridor_overlooked(outcome, wishes, options.max_corridor_length)
}

// The hallway is searched in tiles, and more rooms want it than it has space for.
test "the rules hold along a long hallway" {
  set_time_limit(120s)
  var rng = random.new(each(0..30))
  length = rng.between(64, 130)
  var wishes = random_wishes(edit rng)
  wishes.kinds[0].count = rng.between(17, 70)
  wishes.kinds.insert(0, kind("hall", (1, 3), (length, length)))
  wishes.connections.push(connection("kind 0", "hall"))
  outline = Outline.rectangle(length + rng.between(2, 9), rng.between(6, 18))
  options = Options { corridor_percent: 50 * rng.below(2), attempts: 1 }

  outcome = floorplan.grow(wishes, outline, edit rng, options)
  expect_rules(outcome, wishes, outline)
  expect_no_corridor_overlooked(outcome, wishes, options.max_corridor_length)
  if options.corridor_percent == 0 { expect_corridors_needed(outcome.plan, wishes, []) }
}

// On a small, ragged outline, the first room often has one place or none, and courtyards are
// common.
test "the rules hold where there's hardly space for a first room" {
  set_time_limit(120s)
  var empty_plans = 0
  for seed in 0..600 {
    var rng = random.new(seed)
    wishes = random_wishes(edit rng)
    (width, height) = (rng.between(3, 11), rng.between(3, 11))
    holes = List.filled_by(rng.below(12), _ => point(rng.below(width), rng.below(height)))
    free = Outline.of(width, height, at => not holes.has(at))
    outline = free.with_entrance(point(rng.below(width), rng.below(height))) catch _ { free }

    outcome = floorplan.grow(wishes, outline, edit rng, Options { attempts: rng.between(1, 4) })
    expect_rules(outcome, wishes, outline)
    if outcome.plan.rooms.is_empty() { empty_plans += 1 }
  }

  // Both sides of the rule were tried.
  expect 100 < empty_plans < 500
}

test "the rules hold for an outline in several pieces" {
  set_time_limit(120s)
  for seed in 0..600 {
    var rng = random.new(seed)
    wishes = random_wishes(edit rng)
    outline = random_pieces(edit rng)
    outcome = floorplan.grow(wishes, outline, edit rng, Options { attempts: rng.between(1, 6) })
    expect_rules(outcome, wishes, outline)
  }
}

// Grows a plan with exits, and another without them from the same random numbers.
fn expect_exit_rules_for(seed: Int) -> Outcome {
  var rng = random.new(seed)
  plain = random_wishes(edit rng)
  wishes = with_random_exits(plain, edit rng)
  outline = if rng.below(4) == 0 { random_pieces(edit rng) } else { random_outline(edit rng) }
  options = Options { corridor_percent: 50 * rng.below(3), attempts: [1, 2, 5, 12][rng.below(4)] }

  var twin = copy rng
  without = floorplan.grow(plain, outline, edit twin, options)
  outcome = floorplan.grow(wishes, outline, edit rng, options)
  expect_rules(outcome, wishes, outline)
  expect rank_on_rooms(outcome, wishes) <= rank_on_rooms(without, wishes)
  if options.attempts == 1 {
    expect outcome.plan.rooms == without.plan.rooms and outcome.plan.links == without.plan.links
    expect outcome.plan.doors == without.plan.doors
      and outcome.plan.entrance == without.plan.entrance
  }

  outcome
}

test "the rules hold with exits, for any seed" (seed: Int) {
  set_time_limit(120s)
  _ = expect_exit_rules_for(seed)
}

test "the rules hold with exits, for the first few hundred seeds" {
  set_time_limit(120s)
  outcomes = List.filled_by(600, seed => expect_exit_rules_for(seed))

  // Both sides of each rule were tried.
  exits = outcomes.flat_map(outcome => outcome.plan.exits)
  expect exits.count(exit => exit.path.is_empty()) > 100
  expect exits.count(exit => exit.path.size > 2) > 100
  expect 100 < outcomes.count(outcome => outcome.exits_left_out > 0) < 500
  expect 100 < outcomes.count(outcome => outcome.too_far.is_empty()) < 500
}

fn expect_dead_end_rules_for(seed: Int) -> (Outcome, Wishes) {
  var rng = random.new(seed)
  var plain = random_wishes(edit rng)
  for edit listed in plain.kinds { listed.is_dead_end = rng.below(5) < 2 }
  outline = if rng.below(6) == 0 { random_pieces(edit rng) } else { random_outline(edit rng) }
  options = Options {
    max_corridor_length: rng.below(16),
    corridor_percent: 50 * rng.below(3),
    attempts: [1, 2, 5, 12][rng.below(4)],
  }

  wishes = with_random_exits(plain, edit rng)
  var twin = copy rng
  outcome = floorplan.grow(wishes, outline, edit rng, options)
  expect_rules(outcome, wishes, outline)
  expect_no_corridor_overlooked(outcome, wishes, options.max_corridor_length)

  // The replays don't know of exits.
  without = floorplan.grow(plain, outline, edit twin, options)
  expect rank_on_rooms(outcome, wishes) <= rank_on_rooms(without, wishes)
  expect_dead_ends_connected(without.plan, plain)
  settled = if options.attempts == 1 { List<Text>() } else { wholly_placed(without, plain) }
  expect_earlier_kinds_first(without.plan, plain, settled, may_wait: options.attempts > 1)
  if options.corridor_percent == 0 { expect_corridors_needed(without.plan, plain, settled) }
  (outcome, wishes)
}

test "the rules hold with dead ends, for any seed" (seed: Int) {
  set_time_limit(120s)
  _ = expect_dead_end_rules_for(seed)
}

test "the rules hold with dead ends, for the first few hundred seeds" {
  set_time_limit(120s)
  var among_others = 0, alone = 0
  for seed in 0..600 {
    (outcome, wishes) = expect_dead_end_rules_for(seed)
    rooms = outcome.plan.rooms.size
    if rooms == 1 and is_dead_end(outcome.plan, 0, wishes) { alone += 1 }
    if rooms > 1 and is_dead_end(outcome.plan, rooms - 1, wishes) { among_others += 1 }
  }

  // Both sides of the entrance's rule were tried.
  expect among_others > 100 and alone > 20
}

test "a dead end that has run out of space may be paired ahead of a kind that all fits" {
  _ = expect_dead_end_rules_for(3194)
}

test "the same random numbers give the same plan, and later ones give others" {
  wishes = Wishes { kinds: [kind("den", (2, 5), (3, 6), 8)] }
  outline = Outline.rectangle(30, 20)
  var rng = random.new(each(0..5))
  var twin = copy rng
  var drawings = Set<Text>()
  for _ in 0..10 {
    drawing = floorplan.draw(floorplan.grow(wishes, outline, edit rng).plan)
    expect drawing == floorplan.draw(floorplan.grow(wishes, outline, edit twin).plan)
    drawings.add(drawing)
  }

  expect drawings.size == 10
}
