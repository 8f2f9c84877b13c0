// Rooms that each need a small one of their own.

import floorplan { Connection, Options, Outline, RoomKind, Span, Wishes }
import random { Rng }
import ./choices { expect_corridors_needed, expect_earlier_kinds_first, wholly_placed }
import ./random_inputs { Sizes, random_kind }
import ./reach { expect_no_corridor_overlooked }
import ./rules { expect_rules }
import ./samples { baths, beds, complete_plans, connection, for_100_seeds, kind, linked_kinds }

fn suites(count: Int) -> Wishes {
  Wishes { kinds: [beds(count), baths(count)], connections: [connection("bed", "bath")] }
}

test "on open ground, eight beds each get a bath" {
  set_time_limit(120s)
  outcomes = for_100_seeds(suites(8), Outline.rectangle(100, 100))
  expect complete_plans(outcomes) >= 95
}

test "behind a lobby, twenty beds each get a bath, and each bath a bed" {
  set_time_limit(120s)
  wishes = Wishes {
    kinds: [kind("lobby", (6, 8), (8, 12)), beds(20), baths(20)],
    connections: [connection("bed", "bath"), connection("bath", "bed")],
  }

  outcomes = for_100_seeds(wishes, Outline.rectangle(100, 100))
  expect complete_plans(outcomes) >= 95
}

test "where there isn't space for all, beds come before baths" {
  set_time_limit(120s)
  for outcome in for_100_seeds(suites(8), Outline.rectangle(23, 15)) {
    expect outcome.left_out.keys() == ["bath"]
  }
}

fn sides(least: Int, most: Int) -> Sizes {
  Sizes { widths: Span(least, most), lengths: Span(least, most) }
}

// Large rooms have one or two small ones each, which may be wished for from either end. There may
// be other rooms anywhere in the list, and a lobby, which may need a spare small room of its own.
fn random_suites(edit rng: Rng) -> Wishes {
  count = rng.between(2, 30)
  var kinds: List<RoomKind> = [RoomKind { ..random_kind("large", sides(4, 6), edit rng), count }]
  var connections = List<Connection>()
  for index in 0..rng.between(1, 2) {
    (owner, name) = (copy kinds[rng.below(kinds.size)].name, "small {index}")
    kinds.push(RoomKind { ..random_kind(name, sides(1, 3), edit rng), count })
    ends = rng.below(3)
    if ends != 0 { connections.push(connection(owner, name)) }
    if ends != 1 { connections.push(connection(name, owner)) }
  }

  if rng.below(2) == 0 {
    (position, others) = (rng.below(kinds.size + 1), rng.below(20))
    other = random_kind("other", sides(2, 5), edit rng)
    kinds.insert(position, RoomKind { ..other, count: others })
  }

  if rng.below(2) == 0 {
    kinds.insert(0, random_kind("lobby", sides(6, 8), edit rng))
    if rng.below(2) == 0 and not connections.has(connection("small 0", "large")) {
      connections.push(connection("lobby", "small 0"))
      for edit listed in kinds {
        if listed.name == "small 0" { listed.count += 1 }
      }
    }
  }

  Wishes { kinds, connections }
}

test "on open ground, any rooms that each want small ones of their own get them" {
  set_time_limit(120s)
  for seed in 0..300 {
    var rng = random.new(seed)
    wishes = random_suites(edit rng)
    options = Options { corridor_percent: 30 * rng.below(2) }
    expect floorplan.grow(wishes, Outline.rectangle(120, 120), edit rng, options).is_complete()
  }
}

// The search doesn't look ahead, so now and then a room takes a nook with no space for its dead
// end.
test "on open ground, they nearly always get them if those are dead ends" {
  set_time_limit(120s)
  var missed = 0
  for seed in 0..300 {
    var rng = random.new(seed)
    var wishes = random_suites(edit rng)
    mark_innermost(edit wishes, edit rng)
    options = Options { corridor_percent: 30 * rng.below(2) }
    outcome = floorplan.grow(wishes, Outline.rectangle(120, 120), edit rng, options)
    expect outcome.left_out.is_empty()
    missed += outcome.missed.size
  }

  expect missed <= 3
}

// Marks the small kinds that need just one link, with one for each owner, and may move one of them
// up the list.
fn mark_innermost(edit wishes: Wishes, edit rng: Rng) {
  is_nested =
    wishes.connections.any(wish => wish.from.starts_with("small") and wish.to.starts_with("small"))
  most = wishes.kinds
      .filter(listed => listed.name.starts_with("small"))
      .map(listed => listed.count)
      .max()
    else panic("there's a small kind")
  for edit listed in wishes.kinds {
    listed.is_dead_end = listed.name == "small 1" or (listed.name == "small 0" and not is_nested)
    if is_nested and listed.is_dead_end { listed.count = most }
  }

  if rng.below(2) == 0 and wishes.kinds.find_where(listed => listed.is_dead_end) is some(index) {
    moved = wishes.kinds.remove(index)
    wishes.kinds.insert(rng.below(index + 1), moved)
  }
}

test "when there's a bath for each bed, none is put elsewhere" {
  var rng = random.new(each(0..20))
  plan = floorplan.grow(suites(8), Outline.rectangle(100, 100), edit rng).plan
  for index, room in plan.rooms {
    if room.kind == "bath" { expect linked_kinds(plan, index).has("bed") }
  }
}

test "fewer baths than beds are spread among them" {
  var rng = random.new(each(0..10))
  wishes = Wishes { ..suites(20), kinds: [beds(20), baths(10)] }
  expect floorplan.grow(wishes, Outline.rectangle(100, 100), edit rng).is_complete()
}

test "beds get their baths even if a later kind is left out" {
  var rng = random.new(each(0..10))
  wishes = Wishes { ..suites(8), kinds: [beds(8), baths(8), kind("barn", (98, 98), (98, 98))] }
  outcome = floorplan.grow(wishes, Outline.rectangle(100, 100), edit rng)
  expect outcome.left_out.keys() == ["barn"] and outcome.missed.is_empty()
}

test "beds get their baths even if an earlier kind is too large for the outline" {
  var rng = random.new(each(0..10))
  var wishes = suites(8)
  wishes.kinds.insert(each(0, 1), kind("barn", (99, 99), (5, 5)))
  outcome = floorplan.grow(wishes, Outline.rectangle(100, 100), edit rng)
  expect outcome.left_out.keys() == ["barn"] and outcome.missed.is_empty()
}

// The outlines hold about as much as is asked for, so any of the kinds may run out of space.
test "in a tight outline, pairs keep every rule and cost no room of an earlier kind" {
  set_time_limit(120s)
  var tight_cases = 0
  for seed in 0..150 {
    var rng = random.new(seed)
    var wishes = random_suites(edit rng)
    if rng.below(2) == 0 {
      wishes.kinds.insert(0, kind("hall", (2, 3), (8, 20)))
      wishes.connections.push(connection("large", "hall"))
    }

    area =
      wishes.kinds.sum(listed => listed.count * (listed.width.min + 1) * (listed.length.min + 1))
    side = (area * rng.between(90, 170) / 100).isqrt() + 1
    outline = Outline.rectangle(side, side)
    options = Options { attempts: rng.between(2, 6) }
    outcome = floorplan.grow(wishes, outline, edit rng, options)
    expect_rules(outcome, wishes, outline)
    settled = wholly_placed(outcome, wishes)
    expect_earlier_kinds_first(outcome.plan, wishes, settled)
    expect_corridors_needed(outcome.plan, wishes, settled)
    expect_no_corridor_overlooked(outcome, wishes, options.max_corridor_length)
    if not outcome.left_out.is_empty() { tight_cases += 1 }
  }

  expect 30 < tight_cases < 120
}
