// Where a plan's entrance may be.

import ./geometry { Point, Rect }
import ./outline { Gate, Outline }
import ./plan { Entry, Opening, Plan }
import ./wishes { Wishes }

// How far in from the edge an entrance may be, if the user didn't fix it. Two cells are enough for
// a room's square corner to meet a slanted or curved edge.
const longest_free_approach = 2

// If a requested room fits at an entrance, the plan isn't empty, and begins with that kind or an
// earlier one. For this, the dead ends come after all the other kinds.
pub spec fn begins_with_first_fit(plan: Plan, wishes: Wishes, outline: Outline) -> Bool {
  every i, kind in wishes.kinds {
    if kind.count > 0 and fits_at_entrance(kind.width.min, kind.length.min, outline, 0) {
      not plan.rooms.is_empty() and any j, first in wishes.kinds {
        plan.rooms[0].kind == first.name
          and if first.is_dead_end == kind.is_dead_end { j <= i } else { kind.is_dead_end }
      }
    }
  }
}

// The first room's kind fits at no entrance of a larger piece than the one that was built on.
pub spec fn begins_in_largest_piece(plan: Plan, wishes: Wishes, outline: Outline) -> Bool {
  gap = plan.entrance else return true
  every kind in wishes.kinds {
    if kind.name == plan.rooms[0].kind {
      not fits_at_entrance(kind.width.min, kind.length.min, outline, outline.piece_size(gap) + 1)
    }
  }
}

// Says whether the outline holds a room of this size, turned either way, with a place for the
// entrance in its wall, in a piece of at least this many cells.
internal spec fn fits_at_entrance(width: Int, length: Int, outline: Outline, cells: Int) -> Bool {
  opaque
  any floor: Rect {
    (floor.has_size(width, length) or floor.has_size(length, width))
      and outline.holds_room(floor)
      and any entry: Entry {
        entry.suits(outline)
          and entry.opening.leads_onto(floor)
          and outline.piece_size(entry.opening.at) >= cells
      }
  }
}

internal spec fn are_all_entries(entries: [Entry], outline: Outline) -> Bool {
  (every entry in entries { entry.suits(outline) }) and every entry: Entry {
    if entry.suits(outline) { entries.has(entry) }
  }
}

// Returns every place for the entrance.
internal fn entries_of(outline: Outline) -> List<Entry> {
  claim are_all_entries(result, outline)

  gates = outline.gates()
  var entries = List<Entry>()
  for index, gate in gates {
    invariant every earlier in gates[..index] { has_all_behind(entries, earlier, outline) }

    entries.append(entries_behind(gate, outline))
  }

  prove every entry: Entry {
    if entry.suits(outline) { entries.has(entry) }
  } by {
    inward = entry.opening.direction
    prove entry.crosses(entry.opening.at)
    gate = Gate { at: entry.opening.at.step(inward, -entry.approach), inward }
    prove begins_at(entry, gate) and gates.has(gate)
  }

  entries
}

// Returns the places that lie straight in from one gate.
fn entries_behind(gate: Gate, outline: Outline) -> List<Entry> {
  proved require outline.opens_at(gate.at, gate.inward)
  claim every entry in result { entry.suits(outline) }
  claim has_all_behind(result, gate, outline)

  var entries = List<Entry>(), approach: Size = 0
  while outline.has(gate.at.step(gate.inward, approach))
      and (outline.entrance is not none or approach <= longest_free_approach) {
    invariant every entry: Entry {
      if begins_at(entry, gate) and entry.approach < approach { entries.has(entry) }
    }

    invariant every at: Point {
      if gate.at.steps_to(at, gate.inward) is some(steps) and 0 <= steps < approach {
        outline.has(at)
      }
    }

    opening = Opening { at: gate.at.step(gate.inward, approach), direction: gate.inward }
    entries.push(Entry { opening, approach })
    approach += 1
  }

  entries
}

spec fn has_all_behind(entries: [Entry], gate: Gate, outline: Outline) -> Bool {
  every entry: Entry {
    if begins_at(entry, gate) and entry.suits(outline) { entries.has(entry) }
  }
}

spec fn begins_at(entry: Entry, gate: Gate) -> Bool {
  entry.opening.direction == gate.inward and entry.steps_from(gate.at) == entry.approach
}
