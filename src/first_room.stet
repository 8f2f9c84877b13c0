// Places the room that the entrance leads into.

import random { Rng }
import ./draft { Draft }
import ./entrances {
  are_all_entries, begins_in_largest_piece, begins_with_first_fit, fits_at_entrance,
}
import ./geometry { Point, Rect }
import ./outline { Outline }
import ./plan { Entry }
import ./sites { Footprint, Search }
import ./wishes { RoomKind }

// Builds a room of the first kind that fits at an entrance, and returns that kind. A dead end only
// gets the entrance if the plan would be empty otherwise.
internal fn place(edit draft: Draft, entries: [Entry], edit rng: Rng) -> Int? {
  proved require are_all_entries(entries, draft.outline) and draft.plan.rooms.is_empty()
  claim (result is none) == draft.plan.rooms.is_empty()
  claim begins_with_first_fit(draft.plan, draft.wishes, draft.outline)
  claim begins_in_largest_piece(draft.plan, draft.wishes, draft.outline)

  place_one_of(edit draft, entries, edit rng, of_dead_ends: false)
    else place_one_of(edit draft, entries, edit rng, of_dead_ends: true)
}

// Tries either the dead ends or the other kinds.
fn place_one_of(edit draft: Draft, entries: [Entry], edit rng: Rng, of_dead_ends: Bool) -> Int? {
  proved require are_all_entries(entries, draft.outline) and draft.plan.rooms.is_empty()
  proved require if of_dead_ends { none_fit(draft.wishes.kinds, false, draft.outline) }
  claim (result is none) == draft.plan.rooms.is_empty()
  claim if result is none {
    none_fit(draft.wishes.kinds, of_dead_ends, draft.outline)
  } else {
    begins_with_first_fit(draft.plan, draft.wishes, draft.outline)
  }

  claim begins_in_largest_piece(draft.plan, draft.wishes, draft.outline)

  for kind in 0..draft.wishes.kinds.size {
    invariant none_fit(draft.wishes.kinds[..kind], of_dead_ends, draft.outline)

    if draft.is_done(kind) or draft.wishes.kinds[kind].is_dead_end != of_dead_ends { continue }
    footprints = draft.draw_footprints(kind, edit rng)
    search = draft.search_for(kind, footprints)
    spec width = draft.wishes.kinds[kind].width.min
    spec length = draft.wishes.kinds[kind].length.min
    (floor, entry) = search.at_entrance(entries, edit rng) else {
      proof nothing_fits(search, entries, width, length, 0)
      continue
    }

    proof nothing_fits(search, entries, width, length, search.piece_size(entry) + 1)
    draft.add_first_room(kind, floor, entry)
    return kind
  }

  none
}

// Each of the dead ends, or each of the other kinds, either isn't wanted or fits at no entrance.
spec fn none_fit(kinds: [RoomKind], of_dead_ends: Bool, outline: Outline) -> Bool {
  every kind in kinds {
    kind.is_dead_end != of_dead_ends
      or kind.count == 0
      or not fits_at_entrance(kind.width.min, kind.length.min, outline, 0)
  }
}

// On bare ground, only the outline can block a room.
proof fn nothing_fits(search: Search, entries: [Entry], width: Int, length: Int, cells: Int) {
  require search.plan.keeps_to(search.outline), search.plan.rooms.is_empty()
  require are_all_entries(entries, search.outline), search.are_pieces_blocked(entries, cells)
  require search.footprints.has(Footprint { width, length })
    or max(width, length) > max(search.plan.width, search.plan.height)
  claim not fits_at_entrance(width, length, search.outline, cells)

  prove every floor: Rect {
    if search.outline.holds_room(floor) {
      search.fits(floor)
        and 0 <= floor.left
        and floor.right <= search.plan.width
        and 0 <= floor.top
        and floor.bottom <= search.plan.height
    }
  } by {
    prove search.outline.has(Point { x: floor.left, y: floor.top })
    prove search.outline.has(Point { x: floor.right - 1, y: floor.bottom - 1 })
  }
}
