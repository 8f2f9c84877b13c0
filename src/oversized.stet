// Takes what no plan could have out of a wish list, so that the search doesn't strive for it.

import ./entrances { fits_at_entrance }
import ./geometry { Point, Rect }
import ./outline { Outline }
import ./sites { Footprint }
import ./wishes { RoomKind, Wishes }

// Asks for none of each kind that's too large for the outline, and for no connection to or from a
// kind that has no rooms.
internal fn left_aside(wishes: Wishes, outline: Outline) -> Wishes {
  proved require wishes.makes_sense()
  claim result.makes_sense() and result.kinds.size == wishes.kinds.size
  claim every i, kind in wishes.kinds { is_kept_if_it_fits(kind, result.kinds[i], outline) }
  claim result.exits == wishes.exits and result.exit_kinds == wishes.exit_kinds

  var kinds = copy wishes.kinds, fitting = List<Footprint>()
  for index, kind in wishes.kinds {
    // This spares thousands of kinds a pass over the outline each.
    least = Footprint.least_of(kind)
    if kind.count == 0 or fitting.any(larger => least.fits_in(larger)) { continue }
    if fits_anywhere(kind, outline) { fitting.push(least) } else { kinds[index].count = 0 }
  }

  absent = Set.of(kinds.filter(kind => kind.count == 0).map(kind => kind.name))
  connections =
    wishes.connections.filter(wish => not absent.has(wish.from) and not absent.has(wish.to))
  Wishes { ..wishes, kinds, connections }
}

spec fn is_kept_if_it_fits(before: RoomKind, after: RoomKind, outline: Outline) -> Bool {
  after == before
    or (after == RoomKind { ..before, count: 0 }
      and not fits_at_entrance(before.width.min, before.length.min, outline, 0))
}

fn fits_anywhere(kind: RoomKind, outline: Outline) -> Bool {
  claim result or not fits_at_entrance(kind.width.min, kind.length.min, outline, 0)

  (width, length) = (kind.width.min, kind.length.min)
  holds(outline, width, length) or holds(outline, length, width)
}

fn holds(outline: Outline, width: Int, height: Int) -> Bool {
  claim result or every floor: Rect {
    not (floor.has_size(width, height) and outline.holds_room(floor))
  }

  prove every floor: Rect {
    if outline.holds_room(floor) {
      1 <= floor.left
        and floor.right < outline.width
        and 1 <= floor.top
        and floor.bottom < outline.height
    }
  } by {
    prove outline.has(Point { x: floor.left, y: floor.top })
    prove outline.has(Point { x: floor.left - 1, y: floor.top - 1 })
    prove outline.has(Point { x: floor.right, y: floor.bottom })
  }

  for top in 1..outline.height - height {
    invariant every floor: Rect {
      not (floor.top < top and floor.has_size(width, height) and outline.holds_room(floor))
    }

    for left in 1..outline.width - width {
      invariant every floor: Rect {
        not (floor.top == top
          and floor.left < left
          and floor.has_size(width, height)
          and outline.holds_room(floor))
      }

      floor = Rect { left, top, right: left + width, bottom: top + height }
      if outline.covers(floor.with_border()) { return true }
    }
  }

  false
}
