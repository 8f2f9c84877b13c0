// Searches for places where a room could go. Nothing here changes the plan.

import random { Rng }
import ./clearance
import ./geometry { Direction, Point, Rect }
import ./needs { Needs }
import ./outline { Outline }
import ./plan { Entry, Opening, Passage, Plan }
import ./scoring
import ./wishes { RoomKind, Span }

// How far a wall may move to meet another.
const longest_stretch = 3

// A floor's size, whichever way it's turned.
internal data Footprint { width: Int, length: Int }

// A search for one room's site. It settles for a later footprint only if an earlier one doesn't
// fit.
internal data Search {
  outline: read Outline,
  plan: read Plan,
  needs: read Needs,
  kind: Int,
  footprints: [Footprint],
}

internal data Site { floor: Rect, passage: Passage }

internal fn Footprint.least_of(kind: RoomKind) -> Footprint {
  Footprint { width: kind.width.min, length: kind.length.min }
}

// Says whether this floor would fit wherever the other does.
internal fn Footprint.fits_in(self, other: Footprint) -> Bool {
  (@width <= other.width and @length <= other.length)
    or (@length <= other.width and @width <= other.length)
}

internal spec fn Footprint.is_size_of(self, floor: Rect) -> Bool {
  floor.has_size(@width, @length) or floor.has_size(@length, @width)
}

internal fn Footprint.orientations(self) -> List<(Int, Int)> {
  if @width == @length { [(@width, @length)] } else { [(@width, @length), (@length, @width)] }
}

// Draws a size at random, and returns it followed by ever smaller ones to fall back on, down to the
// kind's least.
internal fn draw_footprints(kind: RoomKind, plan: Plan, edit rng: Rng) -> List<Footprint> {
  claim max(kind.width.min, kind.length.min) > max(plan.width, plan.height)
    or result.has(Footprint { width: kind.width.min, length: kind.length.min })

  longest = max(plan.width, plan.height)
  if kind.width.min > longest or kind.length.min > longest { return [] }

  var width = rng.between(kind.width.min, min(kind.width.max, longest))
  var length = rng.between(kind.length.min, min(kind.length.max, longest))
  var footprints = List<Footprint>()
  loop {
    footprints.push(Footprint { width, length })
    if width == kind.width.min and length == kind.length.min { return footprints }

    width = halfway_to_min(kind.width, width)
    length = halfway_to_min(kind.length, length)
  }
}

fn halfway_to_min(span: Span, cells: Int) -> Int { span.min + (cells - span.min) / 2 }

// Finds a floor for the first room, in the largest piece of the outline that has one.
internal fn Search.at_entrance(self, entries: [Entry], edit rng: Rng) -> (Rect, Entry)? {
  claim if result is some((_, entry)) { entries.has(entry) }
  claim match result {
    some((_, entry)) => @are_pieces_blocked(entries, @piece_size(entry) + 1)
    none => @are_pieces_blocked(entries, 0)
  }

  var ranked = copy entries, start: Size = 0
  ranked.sort_by_int(entry => -@piece_size(entry))
  while start < ranked.size {
    invariant start <= ranked.size and @are_blocked(ranked[..start], @footprints)

    rest = ranked[start..]
    equally_large =
      rest[..rest.find_where(entry => @piece_size(entry) < @piece_size(rest[0])) else rest.size]
    if @at_nearest_of(equally_large, edit rng) is some(found) { return found }
    start += equally_large.size
  }

  none
}

internal fn Search.piece_size(self, entry: Entry) -> Size { @outline.piece_size(entry.opening.at) }

// Finds a floor whose entrance is as near to the edge as it can be.
fn Search.at_nearest_of(self, entries: [Entry], edit rng: Rng) -> (Rect, Entry)? {
  claim if result is some((_, entry)) { entries.has(entry) }
  claim if result is none { @are_blocked(entries, @footprints) }

  var shuffled = copy entries
  rng.shuffle(edit shuffled)
  shuffled.sort_by_int(entry => entry.approach)
  groups = shuffled.chunks_by(entry => entry.approach)
  prove every entry in shuffled {
    any group in groups { group.has(entry) }
  }

  for index, equally_near in groups {
    invariant every group in groups[..index] { @are_blocked(group, @footprints) }

    if @at_any_of(equally_near, edit rng) is some(found) { return found }
  }

  none
}

fn Search.at_any_of(self, entries: [Entry], edit rng: Rng) -> (Rect, Entry)? {
  claim if result is some((_, entry)) { entries.has(entry) }
  claim if result is none { @are_blocked(entries, @footprints) }

  for footprint in @footprints {
    for index, entry in entries {
      invariant every earlier in entries[..index] { @is_blocked(earlier.opening, footprint) }

      floors = @floors_beyond(entry.opening, footprint)
      if @best_floor(floors, none, edit rng) is some(floor) { return (floor, entry) }
    }
  }

  none
}

internal spec fn Search.are_blocked(self, entries: [Entry], footprints: [Footprint]) -> Bool {
  every entry in entries {
    every footprint in footprints { @is_blocked(entry.opening, footprint) }
  }
}

// The same, for just the entries in pieces of at least this many cells.
internal spec fn Search.are_pieces_blocked(self, entries: [Entry], cells: Int) -> Bool {
  every entry in entries {
    if @piece_size(entry) >= cells {
      every footprint in @footprints { @is_blocked(entry.opening, footprint) }
    }
  }
}

// No floor of this size fits beyond the opening.
internal spec fn Search.is_blocked(self, opening: Opening, footprint: Footprint) -> Bool {
  opaque
  every floor: Rect {
    not (footprint.is_size_of(floor) and opening.leads_onto(floor) and @fits(floor))
  }
}

internal spec fn Search.fits(self, floor: Rect) -> Bool {
  @outline.holds_room(floor) and @plan.is_free(floor)
}

// Finds a floor that can share a door with this part of the host's floor.
internal fn Search.beside(self, host: Int, from: Rect, edit rng: Rng) -> Site? {
  sides = Direction.all.filter(side => not free_openings(@plan, from, side).is_empty())
  for footprint in @footprints {
    var floors = sides.flat_map(side => {
      footprint.orientations()
        .flat_map(((across, depth)) => @floors_facing(from, side, across, depth))
    })

    floors.retain(floor => not doors_between(@plan, from, floor).is_empty())
    floor = @best_floor(floors, host, edit rng) else continue
    return Site { floor, passage: shared_door(@plan, from, floor, edit rng) }
  }

  none
}

// Of the floors that fit, returns the one that meets the most needs, and then has the best score.
// Ties are settled at random.
internal fn Search.best_floor(self, floors: [Rect], host: Int?, edit rng: Rng) -> Rect? {
  claim (result is none) == every floor in floors { not @plan.is_free(floor) }

  var ranked = floors.map(floor => {
    var linked = if @needs.may_want_neighbors(@kind) {
      neighbors(@plan, floor)
    } else {
      List<Int>()
    }

    if host is some(room) { _ = linked.push_unique(room) }
    (@needs.met_by(@kind, linked), scoring.score(@plan, @needs, @kind, floor), floor)
  })

  prove ranked.size == floors.size and every i, floor in floors { ranked[i].2 == floor }
  spec unsorted = ranked
  rng.shuffle(edit ranked)
  ranked.sort_by(((needs_met, score, _)) => (needs_met, score))
  prove every item in unsorted { ranked.has(item) }
  ranked.last_where(((_, _, floor)) => @plan.has_space_for(floor))?.2
}

// Moves a site's walls outward where that closes a gap or lines them up with others, as far as the
// kind's sizes allow. A hub is left alone, since its score would rise with any growth.
internal fn Search.tidy(self, take site: Site, sizes: RoomKind) -> Site {
  if @needs.is_hub(@kind) { return site }

  var floor = site.floor
  for side in Direction.all {
    choices = List
      .filled_by(longest_stretch + 1, distance => floor.stretched(side, distance))
      .filter(
        choice => sizes.allows(choice)
          and @plan.has_space_for(choice)
          and site.passage.avoids(choice)
      )

    floor = choices.max_by(choice => scoring.score(@plan, @needs, @kind, choice))
      else panic("the floor itself is a choice")
  }

  Site { ..site, floor }
}

// Returns the rooms that a floor could share a door with.
internal fn neighbors(plan: Plan, floor: Rect) -> List<Int> {
  var rooms = List<Int>()
  for side in Direction.all {
    for opening in openings(floor, side) {
      if plan.cell(opening.ahead()) is :floor(room) and plan.allows_door(opening) {
        _ = rooms.push_unique(room)
      }
    }
  }

  rooms
}

fn openings(floor: Rect, side: Direction) -> List<Opening> {
  floor.edge(side).map(at => Opening { at: at.step(side), direction: side })
}

// Returns the places in one of a room's walls where a door would open onto free ground.
internal fn free_openings(plan: Plan, floor: Rect, side: Direction) -> List<Opening> {
  openings(floor, side).filter(opening => {
    plan.has_space_for(Rect.of_cell(opening.ahead())) and plan.allows_door(opening)
  })
}

// Picks a door between two floors that have a place for one.
internal fn shared_door(plan: Plan, from: Rect, to: Rect, edit rng: Rng) -> Passage {
  door = rng.choice(doors_between(plan, from, to)) else panic("the floors have a place for a door")
  Passage.shared_door(door)
}

// Returns the places for a door in the wall that two floors share, if they share one.
fn doors_between(plan: Plan, from: Rect, to: Rect) -> List<Opening> {
  side = from.side_facing(to) else return []
  facing = if side is :north | :south {
    Rect { ..from, left: max(from.left, to.left), right: min(from.right, to.right) }
  } else {
    Rect { ..from, top: max(from.top, to.top), bottom: min(from.bottom, to.bottom) }
  }

  if facing.width() <= 0 or facing.height() <= 0 { return [] }
  openings(facing, side).filter(opening => plan.allows_door(opening))
}

// Returns the floors that an opening could lead onto, leaving out some that plainly don't fit.
internal fn Search.floors_beyond(self, opening: Opening, footprint: Footprint) -> List<Rect> {
  claim every floor: Rect {
    if footprint.is_size_of(floor) and opening.leads_onto(floor) and @fits(floor) {
      result.has(floor)
    }
  }

  var floors = List<Rect>()
  for (across, depth) in footprint.orientations() {
    if not clearance.is_clear_beyond(@plan, opening, across, depth) { continue }
    floors.append(@floors_facing(Rect.of_cell(opening.behind()), opening.direction, across, depth))
  }

  floors
}

fn Search.floors_facing(self, from: Rect, side: Direction, across: Int, depth: Int) -> List<Rect> {
  claim every floor: Rect {
    if floor.has_size_facing(side, across, depth) and from.faces(floor, side) and @fits(floor) {
      result.has(floor)
    }
  }

  (width, height) = if side is :north | :south { (across, depth) } else { (depth, across) }
  facing = from.across_wall(side, width, height)
  var floors = List<Rect>()
  for floor in facing {
    if @may_fit(floor) { floors.push(floor) }
  }

  floors
}

// A quick test that rules out nearly all floors that don't fit. What's built is all of a piece, so
// it can't be inside a floor without crossing its edge.
internal fn Search.may_fit(self, floor: Rect) -> Bool {
  claim if @fits(floor) { result }

  @outline.covers(floor.with_border()) and clearance.has_unused_edge(@plan, floor)
}
