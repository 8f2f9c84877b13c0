// Says which of two attempts is the better.

import ./outcome { Outcome }
import ./wishes { Wishes }

// What an attempt falls short by. The rooms that it left out are counted for each kind in turn.
internal data Rank { left_out: List<Int>, missed: Int, exits_left_out: Int, too_far: Int }

internal fn Rank.of(outcome: Outcome, wishes: Wishes) -> Rank {
  Rank {
    left_out: wishes.kinds.map(kind => outcome.left_out.get(kind.name) else 0),
    missed: outcome.missed.size,
    exits_left_out: outcome.exits_left_out,
    too_far: outcome.too_far.size,
  }
}

internal fn Rank.has_every_room(self) -> Bool { @left_out.all(count => count == 0) }

// A room of an earlier kind outweighs any number of later ones, so that a lounge is never given up
// for two cupboards, and rooms outweigh connections. Exits and walks only break ties, so they never
// cost a room or a connection.
internal fn Rank.is_better_than(self, other: Rank) -> Bool {
  (@left_out, @missed, @exits_left_out, @too_far)
    < (other.left_out, other.missed, other.exits_left_out, other.too_far)
}
