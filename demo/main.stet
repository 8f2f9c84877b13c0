// Draws a house, an office and a dungeon. Give it a number to see other plans.

import floorplan { Connection, Options, Outcome, Outline, Point, RoomKind, Span, Wishes }
import random

fn house() -> Wishes {
  Wishes {
    kinds: [
      RoomKind { name: "hall", width: Span(2, 3), length: Span(8, 12) },
      RoomKind { name: "lounge", width: Span(5, 7), length: Span(6, 9) },
      RoomKind { name: "kitchen", width: Span(4, 5), length: Span(5, 7) },
      RoomKind { name: "bed", width: Span(4, 5), length: Span(4, 7), count: 3 },
      RoomKind { name: "bath", width: Span(2, 3), length: Span(3, 4), count: 2 },
    ],
    connections: [
      Connection { from: "lounge", to: "hall" },
      Connection { from: "kitchen", to: "hall" },
      Connection { from: "kitchen", to: "lounge" },
      Connection { from: "bed", to: "hall" },
      Connection { from: "bath", to: "bed" },
    ],
  }
}

fn office() -> Wishes {
  Wishes {
    kinds: [
      RoomKind { name: "lobby", width: Span(6, 8), length: Span(8, 12) },
      RoomKind { name: "hallway", width: Span(2, 2), length: Span(16, 26), count: 3 },
      RoomKind { name: "meeting", width: Span(5, 6), length: Span(7, 9), count: 2 },
      RoomKind { name: "desk", width: Span(3, 4), length: Span(4, 6), count: 18 },
      RoomKind { name: "wc", width: Span(2, 2), length: Span(2, 3), count: 3 },
    ],
    connections: [
      Connection { from: "hallway", to: "lobby" },
      Connection { from: "meeting", to: "hallway" },
      Connection { from: "desk", to: "hallway" },
      Connection { from: "wc", to: "hallway" },
    ],
  }
}

// The dragon's den is too large for the island, to show how a room is left out.
fn dungeon() -> Wishes {
  Wishes {
    kinds: [
      RoomKind { name: "gate", width: Span(3, 4), length: Span(4, 6) },
      RoomKind { name: "cave", width: Span(3, 6), length: Span(5, 9), count: 12 },
      RoomKind { name: "lair", width: Span(5, 7), length: Span(7, 9) },
      RoomKind { name: "gold", width: Span(2, 3), length: Span(4, 4), count: 2 },
      RoomKind { name: "den", width: Span(40, 50), length: Span(40, 50) },
    ],
    connections: [Connection { from: "lair", to: "cave" }, Connection { from: "gold", to: "lair" }],
  }
}

fn show(title: Str, outcome: Outcome) {
  plan = outcome.plan
  Console.print("{title}: {plan.rooms.size} rooms, {plan.doors.size} doors")
  for kind, count in outcome.left_out { Console.print("Left out: {count} of kind {kind}") }
  for missed in outcome.missed {
    Console.print("Missed: a {plan.rooms[missed.room].kind} has no link to a {missed.to}")
  }

  Console.print(floorplan.draw(plan))
}

fn main() -> u8 {
  seed = match Env.args() {
    [] => some(1)
    [word] => word.to_int()
    else => none
  }

  if seed is not some(number) {
    Log.line("the only argument is a whole number, which seeds the plans")
    return 2
  }

  var rng = random.new(number)
  show("A house", floorplan.grow(house(), Outline.rectangle(24, 18), edit rng))

  corner_lot =
    Outline.of(60, 28, at => at.x < 38 or at.y >= 10).with_entrance(Point { x: 30, y: 27 })
  show("An office", floorplan.grow(office(), corner_lot, edit rng))

  island = Outline.of(72, 32, at => (at.x - 36).pow(2) + 5 * (at.y - 16).pow(2) < 36 * 36)
  show("A dungeon", floorplan.grow(dungeon(), island, edit rng, Options { corridor_percent: 80 }))
  0
}
