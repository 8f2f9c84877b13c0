// Compares a finished plan with the wishes. It goes by the plan alone, and not by what the search
// believed that it had done.

import ./plan { Plan }
import ./wishes { Wishes }

pub data Outcome {
  plan: Plan,

  // How many rooms of each kind didn't fit, by the kind's name. It has no zeros.
  left_out: Map<Text, Int>,

  // The required connections that placed rooms lack. A room that was left out has none here.
  missed: List<Missed>,
}

// The room at this index in the plan's rooms has no link to a room of the kind that's named.
pub data Missed { room: Int, to: Text }

// Says whether every wish was met.
pub fn Outcome.is_complete(self) -> Bool { @left_out.is_empty() and @missed.is_empty() }

internal fn Outcome.of(take plan: Plan, wishes: Wishes) -> Outcome {
  left_out = rooms_left_out(plan, wishes)
  missed = missed_connections(plan, wishes)
  Outcome { plan, left_out, missed }
}

fn rooms_left_out(plan: Plan, wishes: Wishes) -> Map<Text, Int> {
  var placed = Map<Text, Int>(), left_out = Map<Text, Int>()
  for room in plan.rooms { placed.increment(room.kind) }
  for kind in wishes.kinds {
    shortfall = kind.count - (placed.get(kind.name) else 0)
    if shortfall > 0 { left_out[kind.name] = shortfall }
  }

  left_out
}

fn missed_connections(plan: Plan, wishes: Wishes) -> List<Missed> {
  var unmet = Set<Missed>()
  for index, room in plan.rooms {
    for connection in wishes.connections {
      if connection.from == room.kind { unmet.add(Missed { room: index, to: connection.to }) }
    }
  }

  for link in plan.links {
    _ = unmet.swap_remove(Missed { room: link.from, to: plan.rooms[link.to].kind })
    _ = unmet.swap_remove(Missed { room: link.to, to: plan.rooms[link.from].kind })
  }

  unmet.keys().sorted_by(missed => missed.room)
}
