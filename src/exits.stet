// Chooses the exits of a plan whose rooms and links are built. It draws no random numbers, so the
// next attempt has the same rooms as it would without exits.

import ./geometry { Point }
import ./outline { Gate }
import ./plan { Plan }
import ./steps
import ./wishes { Wishes }

// A place for an exit, by the index of the gate where its path ends. The steps are those of the
// floor cell behind it, when they were last looked up.
type Place { gate: Int, behind: Point, steps: Int, path_length: Size }

// The gates are those that face the open air.
internal fn add(edit plan: Plan, wishes: Wishes, gates: [Gate]) {
  if wishes.exits == 0 { return }

  var measured = steps.measure(plan), places = Heap<Place>()
  for index, gate in gates {
    exit = plan.exit_through(gate) else continue
    if not wishes.allows_exit_from(plan.rooms[exit.room].kind) { continue }

    behind = exit.gap.step(gate.inward)
    place = Place {
      gate: index,
      behind,
      steps: measured.from_floor(behind),
      path_length: exit.path.size,
    }

    places.push(place, is_better)
  }

  while plan.exits.size < wishes.exits and places.pop(is_better) is some(place) {
    // Steps only ever fall, so if the first place's haven't, it's still the best.
    now = measured.from_floor(place.behind)
    if now < place.steps {
      places.push(Place { ..place, steps: now }, is_better)
      continue
    }

    if now + 1 < wishes.exit_spacing { return }

    // An earlier exit may have taken one of its walls, or the ground for its path.
    exit = plan.exit_through(gates[place.gate]) else continue
    gap = exit.gap
    plan.add_exit(exit)
    measured.add_way_out(plan, gap)
  }
}

// The gate settles a tie, so that plans don't depend on how a Heap orders equals.
fn is_better(a: Place, b: Place) -> Bool {
  (-a.steps, a.path_length, a.gate) < (-b.steps, b.path_length, b.gate)
}
