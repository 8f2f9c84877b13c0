// Says which of two attempts is the better.

import ./outcome { Outcome }
import ./wishes { Wishes }

// What an attempt falls short by. Each list has a count for each kind.
internal data Rank {
  left_out: List<Int>,

  // The same, with no credit for a dead end that walls later rooms in.
  owed: List<Int>,

  // Just the counts of the kinds that aren't dead ends.
  others_left_out: List<Int>,

  missed: Int,
  exits_left_out: Int,
  too_far: Int,
}

internal fn Rank.of(outcome: Outcome, wishes: Wishes, blamed: [Int]) -> Rank {
  left_out = wishes.kinds.map(kind => outcome.left_out.get(kind.name) else 0)
  Rank {
    owed: List.filled_by(left_out.size, kind => left_out[kind] + blamed[kind]),
    others_left_out: wishes.kinds
      .filter(kind => not kind.is_dead_end)
      .map(kind => outcome.left_out.get(kind.name) else 0),
    left_out,
    missed: outcome.missed.size,
    exits_left_out: outcome.exits_left_out,
    too_far: outcome.too_far.size,
  }
}

internal fn Rank.lacks_other_rooms(self) -> Bool { @others_left_out.any(count => count > 0) }

internal fn Rank.is_walled_in(self) -> Bool { @owed != @left_out }

internal fn Rank.has_every_room(self) -> Bool { @left_out.all(count => count == 0) }

// A room of an earlier kind outweighs any number of later ones, so that a lounge is never given up
// for two cupboards, and rooms outweigh connections. Exits and walks only break ties, so they never
// cost a room or a connection. What's owed steers later attempts, so they can't sway that either.
internal fn Rank.is_better_than(self, other: Rank) -> Bool {
  if @frees_rooms_of(other) { return true }
  if other.frees_rooms_of(self) { return false }
  (@left_out, @missed, @owed, @exits_left_out, @too_far)
    < (other.left_out, other.missed, other.owed, other.exits_left_out, other.too_far)
}

// The exception is a plan that has more of the other rooms, and only gives up dead ends that wall
// those in.
fn Rank.frees_rooms_of(self, other: Rank) -> Bool {
  @others_left_out < other.others_left_out and @owed < other.owed
}
