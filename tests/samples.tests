// Wish lists and outlines that several tests use.

import floorplan { Connection, Options, Outcome, Outline, Plan, Point, RoomKind, Span, Wishes }
import random

pub fn kind(name: Str, width: (Int, Int), length: (Int, Int), count: Int = 1) -> RoomKind {
  RoomKind { name, width: Span(width.0, width.1), length: Span(length.0, length.1), count }
}

pub fn dead_end(listed: RoomKind) -> RoomKind { RoomKind { ..listed, is_dead_end: true } }

pub fn beds(count: Int) -> RoomKind { kind("bed", (4, 4), (5, 6), count) }

pub fn baths(count: Int) -> RoomKind { kind("bath", (2, 2), (2, 3), count) }

pub fn diamond(radius: Size) -> Outline {
  Outline.of(2 * radius + 1, 2 * radius + 1, at => {
    (at.x - radius).abs() + (at.y - radius).abs() <= radius
  })
}

pub fn readme_house() -> Wishes {
  Wishes {
    kinds: [
      kind("hall", (2, 3), (6, 9)),
      kind("lounge", (4, 6), (6, 8)),
      kind("bed", (3, 4), (4, 6), 3),
    ],
    connections: [connection("lounge", "hall"), connection("bed", "hall")],
  }
}

pub fn one_room() -> Wishes { Wishes { kinds: [kind("den", (4, 4), (4, 4))] } }

// The floor of `one_room` then runs from (1, 1) to (4, 4).
pub fn entered_at_top_left(outline: Outline) -> Outline { outline.with_entrance(point(0, 1)) }

pub fn point(x: Int, y: Int) -> Point { Point { x, y } }

pub fn connection(from: Str, to: Str) -> Connection { Connection { from, to } }

pub fn linked_kinds(plan: Plan, room: Int) -> List<Text> {
  plan.links
    .filter(link => link.from == room or link.to == room)
    .map(link => plan.rooms[link.from + link.to - room].kind)
}

pub fn for_100_seeds(
  wishes: Wishes,
  outline: Outline,
  options: Options = Options {},
) -> List<Outcome> {
  var outcomes = List<Outcome>()
  for seed in 0..100 {
    var rng = random.new(seed)
    outcomes.push(floorplan.grow(wishes, outline, edit rng, options))
  }

  outcomes
}

pub fn is_dead_end(plan: Plan, room: Int, wishes: Wishes) -> Bool {
  wishes.kinds.any(listed => listed.name == plan.rooms[room].kind and listed.is_dead_end)
}

// The lower, the better.
pub fn rank_on_rooms(outcome: Outcome, wishes: Wishes) -> (List<Int>, Int) {
  (wishes.kinds.map(listed => outcome.left_out.get(listed.name) else 0), outcome.missed.size)
}

pub fn complete_plans(outcomes: [Outcome]) -> Int {
  outcomes.count(outcome => outcome.is_complete())
}
