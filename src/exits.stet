// Chooses the exits of a plan whose rooms and links are built. It draws no random numbers, so the
// next attempt has the same rooms as it would without exits.

import ./geometry { Point }
import ./outline { Gate, Outline }
import ./plan { Exit, Plan }
import ./steps
import ./wishes { Wishes }

// A place for an exit, by the index of the gate where its path ends. The steps are those of the
// floor cell behind it, when they were last looked up.
type Place { gate: Int, behind: Point, steps: Int, path_length: Size }

internal fn add(edit plan: Plan, wishes: Wishes, outline: Outline) {
  proved require plan.keeps_to(outline) and plan.exits.is_empty() and wishes.exits >= 0
  claim plan.has_only_exits_of(wishes) and plan.has_exits_to_open_air(outline)
  claim plan.keeps_to(outline)
  claim if (old plan).is_entered_as_allowed(outline) { plan.is_entered_as_allowed(outline) }
  claim plan.rooms == old plan.rooms
    and plan.links == old plan.links
    and plan.entrance == old plan.entrance

  if wishes.exits == 0 { return }

  gates = outline.gates_from_open_air()
  var measured = steps.measure(plan), places = Heap<Place>()
  for index, gate in gates {
    exit = allowed_exit(plan, wishes, gate) else continue
    behind = exit.gap.step(gate.inward)
    place = Place {
      gate: index,
      behind,
      steps: measured.from_floor(behind),
      path_length: exit.path.size,
    }

    places.push(place, is_better)
  }

  while plan.exits.size < wishes.exits and places.pop(is_better) is some(place) {
    // Steps only ever fall, so if the first place's haven't, it's still the best.
    now = measured.from_floor(place.behind)
    if now < place.steps {
      places.push(Place { ..place, steps: now }, is_better)
      continue
    }

    if now + 1 < wishes.exit_spacing { return }

    // An earlier exit may have taken one of its walls, or the ground for its path.
    exit = allowed_exit(plan, wishes, gates[place.gate]) else continue
    gap = exit.gap
    plan.add_exit(exit)
    measured.add_way_out(plan, gap)
  }
}

inline fn allowed_exit(plan: Plan, wishes: Wishes, gate: Gate) -> Exit? {
  exit = try plan.exit_through(gate)
  if wishes.allows_exit_from(plan.rooms[exit.room].kind) { exit } else { none }
}

// The gate settles a tie, so that plans don't depend on how a Heap orders equals.
fn is_better(a: Place, b: Place) -> Bool {
  (-a.steps, a.path_length, a.gate) < (-b.steps, b.path_length, b.gate)
}
