// Checks that a plan of a few rooms is quick, whatever its options. Each is timed against filling a
// grid of a million cells, so that the limit suits any machine.

import floorplan { Connection, Options, Outline, RoomKind, Span, Wishes }
import random { Rng }
import ./timing { grow_within, kind, mid_sized, time_to_fill }

fn dens(count: Int) -> RoomKind { mid_sized("den", count) }

fn expect_quick(title: Str, limit: Duration, wishes: Wishes, outline: Outline, options: Options) {
  outcome = grow_within(limit, title, wishes, outline, Options { ..options, attempts: 1 }, seed: 1)
  if outcome.plan.rooms.is_empty() { panic("no room was placed") }
}

// A kind may be small, large, or long and thin.
fn random_kind(name: Str, edit rng: Rng) -> RoomKind {
  sides = List.filled_by(2, _ => {
    least = rng.between(1, 4) * [1, 5, 20][rng.below(3)]
    Span(least, least + rng.below(least))
  })

  kind(name, sides[0], sides[1], rng.between(1, 20))
}

fn expect_quick_for(seed: Int, limit: Duration) {
  var rng = random.new(seed)
  kinds = List.filled_by(rng.between(1, 4), index => random_kind("{index}", edit rng))
  connections = List.filled_by(rng.below(4), _ => Connection {
    from: kinds[rng.below(kinds.size)].name,
    to: kinds[rng.below(kinds.size)].name,
  })

  side = [200, 400, 1000][rng.below(3)]
  options = Options {
    max_corridor_length: [12, 100, 1_000_000][rng.below(3)],
    corridor_percent: 50 * rng.below(3),
  }

  expect_quick(
    "seed {seed}",
    limit,
    Wishes { kinds, connections },
    Outline.rectangle(side, side),
    options,
  )
}

fn main() {
  ground = Outline.rectangle(1000, 1000)
  limit = time_to_fill() * 10

  for seed in 0..60 { expect_quick_for(seed, limit) }

  endless = Options { max_corridor_length: 1_000_000 }
  dungeon = Wishes { kinds: [dens(100)] }
  expect_quick("endless corridors", limit, dungeon, ground, Options {
    ..endless,
    corridor_percent: 80,
  })

  hotel = Wishes {
    kinds: [kind("hall", Span(3, 3), Span(30, 30), 1), dens(100)],
    connections: [Connection { from: "den", to: "hall" }],
  }

  expect_quick("a hall that gets walled in", limit, hotel, ground, endless)

  giant = Wishes { kinds: [dens(300), kind("giant", Span(990, 990), Span(990, 990), 1)] }
  expect_quick("a room that fits nowhere", limit, giant, ground, endless)

  warehouse = Wishes {
    kinds: [
      kind("aisle", Span(2, 2), Span(100, 100), 6),
      kind("bay", Span(33, 50), Span(33, 50), 30),
    ],
    connections: [Connection { from: "bay", to: "aisle" }],
  }

  expect_quick(
    "large rooms by thin ones",
    limit,
    warehouse,
    Outline.rectangle(200, 200),
    Options {},
  )
}
