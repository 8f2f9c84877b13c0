// Tells when a dead end shuts a later room out of unused ground. Nothing can be attached to one, so
// the ground behind it is lost, unless a room could get there round the side.

import ./corridors
import ./geometry { Point, Rect }
import ./plan { Opening }
import ./sites { Footprint, Search }

// The dead end has this floor, and is reached by this corridor, which needn't be built yet. Ground
// for a room of this size counts if it's beside the floor, or if a corridor of up to `reach` cells
// could lead there from it.
internal fn shuts_out(
  search: Search,
  size: Footprint,
  floor: Rect,
  corridor: [Point],
  reach: Size,
) -> Bool {
  for (width, height) in size.orientations() {
    if not cut_off(search, floor, corridor, width, height).is_empty() { return true }
  }

  reach > 0
    and corridors.lead_to_space(search, size, cut_off_starts(search, floor, corridor), reach, floor)
}

// Slides a room of this size all the way round the floor. Returns the places beside it that are in
// a part of the way where the room fits, but can't share a door with any host.
fn cut_off(search: Search, floor: Rect, corridor: [Point], width: Int, height: Int) -> List<Rect> {
  ring = floor.ring(width, height).map(place => {
    (place, search.may_fit(place) and not corridor.any(at => place.with_border().has(at)))
  })

  // The ring has no ends, so it's opened where the room doesn't fit.
  start = ring.find_where(((_, fits)) => not fits) else 0
  var places = List<Rect>()
  for run in (ring[start..] + ring[..start]).chunks_by(((_, fits)) => fits) {
    if run.any(((place, fits)) => not fits or has_host(search, place)) { continue }
    places.append(run.map(((place, _)) => place).filter(place => floor.is_beside(place)))
  }

  places
}

// Returns the places in the floor's walls that open onto ground where no host could have a
// corridor.
fn cut_off_starts(search: Search, floor: Rect, corridor: [Point]) -> List<Opening> {
  cut_off(search, floor, corridor, 1, 1).map(cell => {
    side = floor.side_facing(cell) else panic("the cell is beside the floor")
    Opening { at: Point { x: cell.left, y: cell.top }.step(side, -1), direction: side }
  })
}

fn has_host(search: Search, floor: Rect) -> Bool {
  sites.neighbors(search.plan, floor).any(room => search.needs.takes_links(room))
}
