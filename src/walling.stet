// Tells when a dead end shuts a later room out of unused ground. Nothing can be attached to one, so
// the ground behind it is lost, unless a room could get there round the side.

import ./corridors
import ./draft { Draft }
import ./geometry { Point, Rect }
import ./plan { Opening }
import ./sites { Footprint, Search }

// For each kind, counts the dead ends that shut a later room out of the finished plan.
internal fn blame(draft: Draft) -> List<Int> {
  later = List.filled_by(draft.wishes.kinds.size, kind => kinds_after(draft, kind))
  var blamed = List.filled(draft.wishes.kinds.size, 0), reaches = Map<Footprint, Size?>()
  for index, room in draft.plan.rooms {
    kind = draft.needs.kind_of(index)
    for least, other in later[kind] {
      search = draft.search_for(other, [])
      reach = reaches.get_or_insert_by(least, () => {
        reach_worth_searching(search, least, draft.options.max_corridor_length)
      }) else continue

      if shuts_out(search, least, room.floor, [], reach) {
        blamed[kind] += 1
        break
      }
    }
  }

  blamed
}

// Spares each dead end a search of its own. It's none if there's no ground for a room of this size,
// and 0 if there's none that a corridor from any dead end could lead to.
fn reach_worth_searching(search: Search, size: Footprint, longest: Size) -> Size? {
  plan = search.plan
  if not corridors.has_space_anywhere(plan, size) { return none }

  var starts = List<Opening>()
  for index, room in plan.rooms {
    if not search.needs.takes_links(index) {
      starts.append(corridors.starts_around(plan, room.floor))
    }
  }

  if corridors.lead_to_space(search, size, starts, longest) { longest } else { 0 }
}

// For a dead end, returns the kinds that it mustn't wall in, by their least sizes. Those come after
// it, still have rooms to place, and aren't dead ends. One kind stands for all of its size.
internal fn kinds_after(draft: Draft, kind: Int) -> Map<Footprint, Int> {
  kinds = draft.wishes.kinds
  var later = Map<Footprint, Int>()
  if not kinds[kind].is_dead_end { return later }

  for other in kind + 1..kinds.size {
    if kinds[other].is_dead_end or draft.is_done(other) { continue }
    later[Footprint.least_of(kinds[other])] = other
  }

  later
}

// The dead end has this floor, and is reached by this corridor, which needn't be built yet. Ground
// for a room of this size counts if it's beside the floor, or if a corridor of up to `reach` cells
// could lead there from it.
internal fn shuts_out(
  search: Search,
  size: Footprint,
  floor: Rect,
  corridor: [Point],
  reach: Size,
) -> Bool {
  for (width, height) in size.orientations() {
    if not cut_off(search, floor, corridor, width, height).is_empty() { return true }
  }

  reach > 0
    and corridors.lead_to_space(search, size, cut_off_starts(search, floor, corridor), reach, floor)
}

// Slides a room of this size all the way round the floor. Returns the places beside it that are in
// a part of the way where the room fits, but can't share a door with any host.
fn cut_off(search: Search, floor: Rect, corridor: [Point], width: Int, height: Int) -> List<Rect> {
  ring = floor.ring(width, height).map(place => {
    (place, search.may_fit(place) and not corridor.any(at => place.with_border().has(at)))
  })

  // The ring has no ends, so it's opened where the room doesn't fit.
  start = ring.find_where(((_, fits)) => not fits) else 0
  var places = List<Rect>()
  for run in (ring[start..] + ring[..start]).chunks_by(((_, fits)) => fits) {
    if run.any(((place, fits)) => not fits or has_host(search, place)) { continue }
    places.append(run.map(((place, _)) => place).filter(place => floor.is_beside(place)))
  }

  places
}

// Returns the places in the floor's walls that open onto ground where no host could have a
// corridor.
fn cut_off_starts(search: Search, floor: Rect, corridor: [Point]) -> List<Opening> {
  cut_off(search, floor, corridor, 1, 1).map(cell => {
    side = floor.side_facing(cell) else panic("the cell is beside the floor")
    Opening { at: Point { x: cell.left, y: cell.top }.step(side, -1), direction: side }
  })
}

fn has_host(search: Search, floor: Rect) -> Bool {
  sites.neighbors(search.plan, floor).any(room => search.needs.takes_links(room))
}
