// Compares a finished plan with the wishes. It goes by the plan alone, and not by what the search
// believed that it had done.

import ./plan { Plan }
import ./wishes { Wishes }

pub data Outcome {
  plan: Plan,

  // How many rooms of each kind didn't fit, by the kind's name. It has no zeros.
  left_out: Map<Text, Int>,
}

// Says whether every wish was met.
pub fn Outcome.is_complete(self) -> Bool { @left_out.is_empty() }

internal fn Outcome.of(take plan: Plan, wishes: Wishes) -> Outcome {
  var placed = Map<Text, Int>(), left_out = Map<Text, Int>()
  for room in plan.rooms { placed.increment(room.kind) }
  for kind in wishes.kinds {
    shortfall = kind.count - (placed.get(kind.name) else 0)
    if shortfall > 0 { left_out[kind.name] = shortfall }
  }

  Outcome { plan, left_out }
}
