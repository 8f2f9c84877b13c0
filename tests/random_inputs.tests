// Draws the wish lists and outlines that several tests use. Some tests name a seed that once showed
// a bug, so a change to what's drawn here, or in what order, would lose those cases.

import floorplan { Connection, Outline, Rect, RoomKind, Span, Wishes }
import random { Rng }
import ./samples { connection, diamond, kind, point }

// The ranges of a kind's least width and length, and by how much its greatest may be over those.
pub data Sizes { widths: Span, lengths: Span, spare_width: Int = 1, spare_length: Int = 2 }

// Draws a kind that has one room.
pub fn random_kind(name: Str, sizes: Sizes, edit rng: Rng) -> RoomKind {
  width = rng.between(sizes.widths.min, sizes.widths.max)
  length = rng.between(sizes.lengths.min, sizes.lengths.max)
  widest = width + rng.below(sizes.spare_width + 1)
  longest = length + rng.below(sizes.spare_length + 1)
  kind(name, (width, widest), (length, longest))
}

pub fn random_connection(kinds: [RoomKind], edit rng: Rng) -> Connection {
  connection(kinds[rng.below(kinds.size)].name, kinds[rng.below(kinds.size)].name)
}

pub fn random_wishes(edit rng: Rng) -> Wishes {
  sizes = Sizes { widths: Span(1, 4), lengths: Span(1, 6), spare_width: 2, spare_length: 3 }
  kinds = List.filled_by(rng.between(1, 6), index => {
    RoomKind { ..random_kind("kind {index}", sizes, edit rng), count: rng.below(6) }
  })

  Wishes {
    kinds,
    connections: List.filled_by(rng.below(8), _ => random_connection(kinds, edit rng)),
  }
}

// The last kind needs the hall, whose walls the others would take if they went first.
pub fn random_floor(edit rng: Rng) -> Wishes {
  var wishes = random_wishes(edit rng)
  wishes.connections.truncate(rng.below(3))
  wishes.kinds[0].count = rng.between(6, 14)
  wishes.kinds.insert(0, kind("hall", (2, 3), (8, 16)))
  wishes.kinds.push(kind("office", (3, 4), (4, 6), rng.between(2, 5)))
  wishes.connections.push(connection("office", "hall"))
  wishes
}

pub fn with_random_exits(wishes: Wishes, edit rng: Rng) -> Wishes {
  Wishes {
    ..wishes,
    exits: [0, 1, 2, 3, 6, 1000][rng.below(6)],
    exit_kinds: List.filled_by(rng.below(3), _ => wishes.kinds[rng.below(wishes.kinds.size)].name),
    exit_spacing: rng.below(16),
    longest_walk: if rng.below(3) == 0 { none } else { rng.below(20) },
  }
}

// The holes make notches, courtyards, pillars and islands.
pub fn random_outline(edit rng: Rng) -> Outline {
  if rng.below(8) == 0 { return diamond(rng.below(14)) }

  (width, height) = (rng.between(3, 32), rng.between(3, 24))
  holes = List.filled_by(rng.below(6), _ => {
    (left, top) = (rng.between(-3, width), rng.between(-3, height))
    Rect { left, top, right: left + rng.between(1, 9), bottom: top + rng.between(1, 9) }
  })

  outline = Outline.of(width, height, at => not holes.any(hole => hole.has(at)))

  // If the point is refused, the plan picks its own entrance.
  entrance = point(rng.below(width), if rng.below(2) == 0 { 0 } else { rng.below(height) })
  outline.with_entrance(entrance) catch _ { outline }
}

// Each tile of a coarse grid is bare, or holds a square that fills it, a smaller block, a diamond
// or a ring with an island. So pieces often tie in size, join, or just touch at a corner.
pub fn random_pieces(edit rng: Rng) -> Outline {
  side = rng.between(5, 11)
  tiles = List.filled_by(6, _ => (rng.below(7), rng.between(2, side - 1), rng.between(2, side - 1)))
  Outline.of(3 * side, 2 * side, at => {
    (shape, width, height) = tiles[at.y / side * 3 + at.x / side]
    (x, y) = (at.x % side, at.y % side)
    match shape {
      0 => true
      1 | 2 => x < width and y < height
      3 => (x - side / 2).abs() + (y - side / 2).abs() < side / 2
      4 => min(min(x, y), side - 1 - max(x, y)) != 1
      else => false
    }
  })
}
