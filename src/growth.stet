// Grows a plan outward from its entrance, one room at a time.

import random { Rng }
import ./outcome { Outcome }
import ./outline { Outline }
import ./plan { Plan, Room }
import ./sites { Entry }
import ./wishes { RoomKind, Wishes }

// How far one kind of room has got. Free ground only ever shrinks, so a room that had no space
// beside it for this kind never will, and isn't tried again.
type Progress { placed: Int = 0, next_host: Size = 0 }

pub fn grow(wishes: Wishes, outline: Outline, edit rng: Rng) -> Outcome {
  wishes.check()
  Outcome.of(grow_plan(wishes, outline, edit rng), wishes)
}

fn grow_plan(wishes: Wishes, outline: Outline, edit rng: Rng) -> Plan {
  var plan = Plan.new(outline)
  kinds = wishes.kinds.filter(kind => kind.count > 0)
  var progress = List.filled(kinds.size, Progress {})
  first = begin(edit plan, kinds, sites.entries_of(outline), edit rng) else return plan
  progress[first].placed = 1

  // A kind that ran out of space may find more beside the rooms that came after it.
  loop {
    before = plan.rooms.size
    for index, kind in kinds {
      edit so_far = progress[index]
      while so_far.placed < kind.count and place(edit plan, kind, edit so_far, edit rng) {
        so_far.placed += 1
      }
    }

    if plan.rooms.size == before { return plan }
  }
}

// Builds a room of the first kind that fits at an entrance, and returns that kind's index.
fn begin(edit plan: Plan, kinds: [RoomKind], entries: [Entry], edit rng: Rng) -> Int? {
  for index, kind in kinds {
    footprints = sites.draw_footprints(kind, plan, edit rng)
    (floor, entry) = sites.at_entrance(plan, entries, footprints, edit rng) else continue
    plan.begin(Room { kind: kind.name, floor }, entry.opening, entry.approach)
    return index
  }

  none
}

// Adds one room, or returns false if there's no space for it.
fn place(edit plan: Plan, kind: RoomKind, edit progress: Progress, edit rng: Rng) -> Bool {
  footprints = sites.draw_footprints(kind, plan, edit rng)
  while progress.next_host < plan.rooms.size {
    host = progress.next_host
    if sites.beside(plan, plan.rooms[host].floor, footprints, edit rng) is some(site) {
      plan.add_room(Room { kind: kind.name, floor: site.floor }, host, site.passage)
      return true
    }

    progress.next_host += 1
  }

  false
}
