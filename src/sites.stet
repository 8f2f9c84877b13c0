// Searches for places where a room could go. Nothing here changes the plan.

import random { Rng }
import ./geometry { Direction, Point, Rect }
import ./grid { Cell }
import ./outline { Outline }
import ./plan { Opening, Passage, Plan }
import ./wishes { RoomKind, Span }

// How far in from the edge an entrance may be, if the user didn't fix it. Two cells are enough for
// a room's square corner to meet a slanted or curved edge.
const longest_free_approach = 2

// A floor's size, once it's settled which way the room is turned.
internal data Footprint { width: Int, height: Int }

internal data Site { floor: Rect, passage: Passage }

// A place for the entrance, and how many cells lie between it and the outside.
internal data Entry { opening: Opening, approach: Size }

// Draws a size at random, and returns it followed by ever smaller ones to fall back on, down to the
// kind's least. Each comes turned both ways.
internal fn draw_footprints(kind: RoomKind, plan: Plan, edit rng: Rng) -> List<Footprint> {
  longest = max(plan.width, plan.height)
  if kind.width.min > longest or kind.length.min > longest { return [] }

  var width = rng.between(kind.width.min, min(kind.width.max, longest))
  var length = rng.between(kind.length.min, min(kind.length.max, longest))
  is_turned = rng.below(2) == 0
  var footprints = List<Footprint>()
  loop {
    (first, second) = if is_turned { (length, width) } else { (width, length) }
    footprints.push(Footprint { width: first, height: second })
    if first != second { footprints.push(Footprint { width: second, height: first }) }
    if width == kind.width.min and length == kind.length.min { return footprints }

    width = halfway_to_min(kind.width, width)
    length = halfway_to_min(kind.length, length)
  }
}

fn halfway_to_min(span: Span, cells: Int) -> Int { span.min + (cells - span.min) / 2 }

// Returns every place for the entrance.
internal fn entries_of(outline: Outline) -> List<Entry> {
  var entries = List<Entry>()
  for gate in outline.gates() {
    var approach: Size = 0
    while outline.has(gate.at.step(gate.inward, approach))
        and (outline.entrance is not none or approach <= longest_free_approach) {
      opening = Opening { at: gate.at.step(gate.inward, approach), direction: gate.inward }
      entries.push(Entry { opening, approach })
      approach += 1
    }
  }

  entries
}

// Finds a floor for the first room, with its entrance as near to the edge as it can be.
internal fn at_entrance(
  plan: Plan,
  entries: [Entry],
  footprints: [Footprint],
  edit rng: Rng,
) -> (Rect, Entry)? {
  var shuffled = copy entries
  rng.shuffle(edit shuffled)
  shuffled.sort_by_int(entry => entry.approach)
  for equally_near in shuffled.chunks_by(entry => entry.approach) {
    for footprint in footprints {
      for entry in equally_near {
        floors = floors_beyond(plan, entry.opening, footprint)
        if best_floor(plan, floors, edit rng, _ => 0) is some(floor) { return (floor, entry) }
      }
    }
  }

  none
}

// Finds a floor that can share a door with the host, preferring those of more worth.
internal fn beside(
  plan: Plan,
  host: Rect,
  footprints: [Footprint],
  edit rng: Rng,
  worth: fn(Rect) -> Int,
) -> Site? {
  sides = Direction.all.filter(side => not exits(plan, host, side).is_empty())
  for footprint in footprints {
    floors = sides
      .flat_map(side => host.across_wall(side, footprint.width, footprint.height))
      .filter(
        floor => has_free_corners(plan, floor) and not doors_between(plan, host, floor).is_empty()
      )

    floor = best_floor(plan, floors, edit rng, worth) else continue
    door =
      rng.choice(doors_between(plan, host, floor)) else panic("each floor has a place for a door")
    return Site { floor, passage: Passage.shared_door(door) }
  }

  none
}

// Returns the rooms that a floor could share a door with.
internal fn neighbors(plan: Plan, floor: Rect) -> List<Int> {
  var rooms = List<Int>()
  for side in Direction.all {
    for opening in openings(floor, side) {
      if plan.cell(opening.ahead()) is :floor(room) and plan.allows_door(opening) {
        _ = rooms.push_unique(room)
      }
    }
  }

  rooms
}

fn openings(floor: Rect, side: Direction) -> List<Opening> {
  floor.edge(side).map(at => Opening { at: at.step(side), direction: side })
}

// Returns the places in one of a room's walls where a door would open onto free ground.
internal fn exits(plan: Plan, floor: Rect, side: Direction) -> List<Opening> {
  openings(floor, side).filter(opening => {
    plan.has_space_for(Rect.of_cell(opening.ahead())) and plan.allows_door(opening)
  })
}

// Returns the places for a door in the wall that two floors share, if they share one.
internal fn doors_between(plan: Plan, from: Rect, to: Rect) -> List<Opening> {
  side = from.side_facing(to) else return []
  openings(from, side).filter(opening => to.has(opening.ahead()) and plan.allows_door(opening))
}

// Returns the floors that an opening could lead onto, leaving out some that plainly don't fit.
internal fn floors_beyond(plan: Plan, opening: Opening, footprint: Footprint) -> List<Rect> {
  Rect.of_cell(opening.behind())
    .across_wall(opening.direction, footprint.width, footprint.height)
    .filter(floor => has_free_corners(plan, floor))
}

// A quick test that rules out most floors that don't fit, however large they are.
fn has_free_corners(plan: Plan, floor: Rect) -> Bool {
  [floor.left, floor.right - 1].all(x => {
    [floor.top, floor.bottom - 1].all(y => plan.has_space_for(Rect.of_cell(Point { x, y })))
  })
}

// Of the floors that fit, returns the one of most worth, and then the snuggest. Ties are settled at
// random.
internal fn best_floor(plan: Plan, floors: [Rect], edit rng: Rng, worth: fn(Rect) -> Int) -> Rect? {
  var scored = floors.map(floor => ((-worth(floor), -snugness(plan, floor)), floor))
  rng.shuffle(edit scored)
  scored.sort_by(((rank, _)) => rank)
  scored.first_where(((_, floor)) => plan.has_space_for(floor))?.1
}

// Scores a floor for using walls that already stand, and against leaving double walls or slivers of
// ground. That's what makes a plan look like a building and not a heap of boxes.
fn snugness(plan: Plan, floor: Rect) -> Int {
  Direction.all.sum(side => floor.edge(side).sum(at => {
    wall_score(
      plan.cell(at.step(side)) is :wall,
      plan.cell(at.step(side, 2)),
      plan.cell(at.step(side, 3)) is :unused,
    )
  }))
}

table wall_score(is_shared: Bool, beyond: Cell, is_open_further_on: Bool) -> Int {
  true  | _        | _     => 2
  false | :outside | _     => 1
  false | :wall    | _     => -3
  false | _        | false => -1
  false | _        | true  => 0
}
