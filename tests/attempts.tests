// What more attempts gain, how they shrink rooms, and which of them is kept.

import floorplan { Options, Outcome, Outline, RoomKind, Span, Wishes }
import random { Rng }
import ./rules { expect_rules }
import ./samples { complete_plans, connection, for_100_seeds, kind, point, rank_on_rooms }

fn everyday_house() -> Wishes {
  Wishes {
    kinds: [
      kind("hall", (2, 3), (8, 12)),
      kind("lounge", (5, 7), (6, 9)),
      kind("kitchen", (4, 5), (5, 7)),
      kind("bedroom", (4, 5), (4, 7), 3),
      kind("bath", (2, 3), (3, 4), 2),
    ],
    connections: [
      connection("lounge", "hall"),
      connection("kitchen", "hall"),
      connection("kitchen", "lounge"),
      connection("bedroom", "hall"),
      connection("bath", "bedroom"),
    ],
  }
}

fn office() -> Wishes {
  Wishes {
    kinds: [
      kind("lobby", (6, 8), (8, 12)),
      kind("hallway", (2, 2), (16, 26), 3),
      kind("meeting", (5, 6), (7, 9), 2),
      kind("office", (3, 4), (4, 6), 18),
    ],
    connections: [
      connection("hallway", "lobby"),
      connection("meeting", "hallway"),
      connection("office", "hallway"),
    ],
  }
}

test "an everyday house or office has every wish met" {
  var rng = random.new(each(0..30))
  (wishes, outline) = each(
    (everyday_house(), Outline.rectangle(30, 20)),
    (office(), Outline.of(64, 30, at => at.x < 40 or at.y >= 12)),
  )

  outcome = floorplan.grow(wishes, outline, edit rng)
  expect_rules(outcome, wishes, outline)
  expect outcome.is_complete()
}

test "rooms shrink when that's the only way to fit them all" {
  var rng = random.new(each(0..10))
  outline = Outline.rectangle(13, 13).with_entrance(point(0, 1))
  wishes = Wishes { kinds: [kind("den", (3, 9), (3, 9), 9)] }
  expect floorplan.grow(wishes, outline, edit rng).is_complete()
}

test "rooms go on shrinking until their connections are made too" {
  var rng = random.new(each(0..10))
  wishes = Wishes {
    ..everyday_house(),
    kinds: [
      kind("hall", (2, 3), (8, 12)),
      kind("lounge", (5, 9), (6, 12)),
      kind("kitchen", (4, 8), (5, 9)),
      kind("bedroom", (3, 7), (4, 9), 3),
      kind("bath", (2, 4), (3, 5), 2),
    ],
  }

  outcome = floorplan.grow(wishes, Outline.rectangle(20, 16), edit rng, Options { attempts: 200 })
  expect outcome.is_complete()
}

// Each kind has a wide range of sizes, and needs one or two of those before it.
fn random_house(edit rng: Rng) -> Wishes {
  kinds = List.filled_by(rng.between(3, 6), index => {
    (width, length) = (rng.between(2, 4), rng.between(3, 7))
    count = if index < 2 { 1 } else { rng.between(1, 3) }
    kind("kind {index}", (width, 2 * width), (length, 2 * length), count)
  })

  connections = List.filled_by(2 * kinds.size - 2, index => {
    from = 1 + index / 2
    connection(kinds[from].name, kinds[rng.below(from)].name)
  })

  Wishes { kinds, connections }
}

fn at_least_sizes(wishes: Wishes) -> Wishes {
  kinds = wishes.kinds.map(listed => RoomKind {
    ..listed,
    width: Span(listed.width.min, listed.width.min),
    length: Span(listed.length.min, listed.length.min),
  })

  Wishes { ..wishes, kinds }
}

test "in a tight outline, allowing larger rooms never costs a wish that's easy with small ones" {
  set_time_limit(120s)
  var tight_cases = 0
  for seed in 0..600 {
    var rng = random.new(seed)
    wishes = random_house(edit rng)
    outline = Outline.rectangle(rng.between(14, 22), rng.between(14, 22))
    once = Options { attempts: 1 }
    small = List.filled_by(10, _ => floorplan.grow(at_least_sizes(wishes), outline, edit rng, once))
    if complete_plans(small) < 6 { continue }

    mixed = List.filled_by(10, _ => floorplan.grow(wishes, outline, edit rng, once))
    if mixed.count(outcome => outcome.left_out.is_empty()) > 5 { continue }

    tight_cases += 1
    expect floorplan.grow(wishes, outline, edit rng, Options { attempts: 100 }).is_complete()
  }

  expect tight_cases > 20
}

test "more attempts never give up an earlier kind for later ones" {
  seed = each(0..20)
  outline = Outline.rectangle(14, 12)
  kinds = [
    kind("hall", (2, 4), (4, 6)),
    kind("lounge", (7, 7), (8, 8)),
    kind("cupboard", (1, 1), (1, 1), 99),
  ]
  var rng = random.new(seed)
  var twin = copy rng
  first = floorplan.grow(Wishes { kinds }, outline, edit rng, Options { attempts: 1 })
  best = floorplan.grow(Wishes { kinds }, outline, edit twin)
  expect first.left_out.has("lounge") or not best.left_out.has("lounge")
}

// The sizes are fixed, so nothing shrinks, and the list already follows the connections. So each
// attempt is the same as a call with just one.
fn dens_and_wcs() -> Wishes {
  Wishes {
    kinds: [
      kind("hall", (2, 2), (5, 5)),
      kind("den", (4, 4), (5, 5), 2),
      kind("wc", (2, 2), (3, 3), 3),
    ],
    connections: [connection("den", "hall"), connection("wc", "hall")],
  }
}

// Replays a search as calls with one attempt each, and expects it to stop where they do, and to
// keep their best.
fn expect_best_attempt_kept(seed: Int, wishes: Wishes, outline: Outline) {
  var rng = random.new(seed)
  var twin = copy rng
  var singles = List<Outcome>()
  while singles.size < 6 and not singles.any(single => single.is_complete()) {
    singles.push(floorplan.grow(wishes, outline, edit twin, Options { attempts: 1 }))
  }

  expected = singles.min_by(single => {
    (rank_on_rooms(single, wishes), single.exits_left_out, single.too_far.size)
  }) else panic("there's a first attempt")

  best = floorplan.grow(wishes, outline, edit rng, Options { attempts: 6 })
  expect floorplan.draw(best.plan) == floorplan.draw(expected.plan)
  expect rng.next() == twin.next()
}

test "the best attempt is kept, and none is made after one that's complete" {
  expect_best_attempt_kept(each(0..20), dens_and_wcs(), Outline.rectangle(each(12, 14, 17), 12))
}

test "ties on rooms go to the fewest exits left out, and then to the fewest rooms too far" {
  wishes = Wishes { ..dens_and_wcs(), exits: each(1, 4), longest_walk: 9 }
  expect_best_attempt_kept(each(0..40), wishes, Outline.rectangle(each(12, 17), 12))
}

test "where there's space for all, rooms that need no hall leave its walls to those that do" {
  var rng = random.new(each(0..10))
  wishes = Wishes {
    kinds: [
      kind("hall", (2, 2), (6, 6)),
      kind("store", (4, 4), (4, 4), 12),
      kind("bedroom", (4, 4), (4, 4), 3),
    ],
    connections: [connection("bedroom", "hall")],
  }

  expect floorplan.grow(wishes, Outline.rectangle(60, 60), edit rng).is_complete()
}

// The same house, but each bedroom needs a bath, and there are enough.
fn en_suite_house() -> Wishes {
  Wishes {
    kinds: everyday_house().kinds[..4] + [kind("bath", (2, 2), (2, 3), 3)],
    connections: everyday_house().connections[..4] + [connection("bedroom", "bath")],
  }
}

// A new way of placing rooms takes attempts from the others, and mustn't bring these rates down.
test "in a close outline, an everyday house or office is usually complete" {
  set_time_limit(120s)
  expect complete_plans(for_100_seeds(everyday_house(), Outline.rectangle(20, 16))) >= 78
  expect complete_plans(for_100_seeds(en_suite_house(), Outline.rectangle(24, 18))) >= 91
  expect complete_plans(for_100_seeds(office(), Outline.rectangle(44, 28))) >= 95
}
