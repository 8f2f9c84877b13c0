// Checks that thousands of rooms are quick, whatever they're attached or connected to. Each list is
// timed against filling a grid of a million cells, so that the limit suits any machine.

import floorplan { Connection, Options, Outline, RoomKind, Span, Wishes }
import random { Rng }
import ./timing { grow_within, kind, mid_sized, time_to_fill }

fn stores() -> RoomKind { mid_sized("store", 20_000) }

fn hotel(halls: Int, length: Span, beds: Int) -> Wishes {
  Wishes {
    kinds: [kind("hall", Span(3, 3), length, halls), kind("bed", Span(4, 4), Span(5, 6), beds)],
    connections: [Connection { from: "bed", to: "hall" }],
  }
}

fn expect_quick_hotels(fill: Duration) {
  wing = hotel(1, Span(1980, 1980), 660)
  one = grow_within(fill * 2, "one long hall", wing, Outline.rectangle(1990, 30))
  if not one.left_out.is_empty() { panic("a room was left out") }

  resort = Wishes { ..hotel(10, Span(500, 900), 2000), exits: 4, longest_walk: 100 }
  ten = grow_within(fill * 3, "ten long halls", resort, Outline.rectangle(1000, 1000))
  if not ten.left_out.is_empty() { panic("a room was left out") }
  if not ten.missed.is_empty() { panic("a connection was missed") }
}

fn random_span(least: Int, most: Int, edit rng: Rng) -> Span {
  min = rng.between(least, most)
  Span(min, min + rng.below(3))
}

// Small rooms line hosts that are thousands of cells around. There are far fewer rooms than fill
// the grid, so they should take no longer, however they're connected and joined.
fn expect_quick_along_hosts(seed: Int, fill: Duration) {
  var rng = random.new(seed)
  length = [500, 2000, 8000][seed % 3]
  depth = 1_000_000 / (length + 20)
  kinds = [
    kind("host", random_span(1, depth / 8, edit rng), Span(length, length), rng.between(1, 2)),
    RoomKind {
      ..kind("small", random_span(1, 4, edit rng), random_span(2, 6, edit rng), length / 3),
      is_dead_end: rng.below(3) == 0,
    },
  ]

  wishes = Wishes {
    kinds,
    connections: List.filled(min(rng.below(4), 1), Connection { from: "small", to: "host" }),
  }

  options = Options { corridor_percent: [0, 0, 50, 100][rng.below(4)], attempts: 1 }
  _ = grow_within(
    fill * 4,
    "hosts, seed {seed}",
    wishes,
    Outline.rectangle(length + 20, depth),
    options,
  )
}

fn offices(count: Int) -> RoomKind { kind("office", Span(4, 6), Span(4, 6), count) }

// One of the offices is walled in by the others before there's any store.
fn expect_quick_with_one_missed(fill: Duration) {
  wishes = Wishes {
    kinds: [offices(5), stores()],
    connections: [Connection { from: "office", to: "store" }],
  }

  options = Options { max_corridor_length: 200, attempts: 1 }
  outcome = grow_within(fill * 4, "one missed", wishes, Outline.rectangle(1000, 1000), options)
  if outcome.missed.size != 1 { panic("just one connection should be missed") }
  if outcome.left_out.has("office") or outcome.plan.rooms.size < 5 + 17_500 {
    panic("too few rooms were placed")
  }
}

// A few offices or thousands come before the stores, and either kind may want the other. However
// many connections are missed, and however long a corridor may be, they cost little.
fn expect_quick_with_any_missed(seed: Int, fill: Duration) {
  var rng = random.new(seed)
  (from, to) = if seed % 2 == 0 { ("office", "store") } else { ("store", "office") }
  wishes = Wishes {
    kinds: [offices([20, 300, 3000][seed % 3]), stores()],
    connections: [Connection { from, to }],
  }

  pillars = rng.between(20, 200)
  outline = Outline.of(1000, 1000, at => at.x % pillars > 0 or at.y % pillars > 0)
  options = Options { max_corridor_length: [50, 200, 1_000_000][rng.below(3)], attempts: 1 }
  outcome = grow_within(fill * 10, "offices, seed {seed}", wishes, outline, options)
  if outcome.missed.is_empty() { panic("the list should miss a connection") }
}

// The first attempt is walled in at once. In the second, each dead end looks at what it would shut
// out, so it takes longer than a plain fill.
fn expect_quick_with_early_dead_ends(fill: Duration) {
  closets = RoomKind { ..kind("closet", Span(3, 3), Span(3, 3), 100_000), is_dead_end: true }
  wishes = Wishes { kinds: [offices(1), closets, stores()] }
  options = Options { attempts: 2 }
  plan =
    grow_within(fill * 15, "early dead ends", wishes, Outline.rectangle(1000, 1000), options).plan
  for name in ["closet", "store"] {
    if plan.rooms.count(room => room.kind == name) < 10_000 { panic("too few rooms were placed") }
  }
}

// The barn only fits on an island, which no corridor from a dead end can reach.
fn expect_quick_with_ground_out_of_reach(fill: Duration) {
  closets = RoomKind { ..kind("closet", Span(3, 3), Span(3, 3), 3000), is_dead_end: true }
  wishes = Wishes {
    kinds: [offices(300), closets, kind("barn", Span(290, 290), Span(290, 290), 1)],
  }

  outline = Outline.of(1000, 1000, at => at.x < 280 or (at.x > 600 and at.y < 300))
  options = Options { max_corridor_length: 1_000_000, attempts: 1 }
  _ = grow_within(fill * 10, "ground out of reach", wishes, outline, options)
}

fn main() {
  fill = time_to_fill()
  for seed in 0..12 { expect_quick_along_hosts(seed, fill) }
  expect_quick_hotels(fill)
  for seed in 0..6 { expect_quick_with_any_missed(seed, fill) }
  expect_quick_with_one_missed(fill)
  expect_quick_with_early_dead_ends(fill)
  expect_quick_with_ground_out_of_reach(fill)
}
