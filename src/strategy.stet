// Decides how each attempt is grown, from what the earlier ones have shown.

import ./ranking { Rank }
import ./wishes { RoomKind, Wishes }

// The order of the list gives earlier kinds their space first. Following the connections makes more
// of them, since a room that needs no host can't take the walls of one that others need. Putting
// the dead ends last keeps them from walling in the rooms that the others have to grow from.
internal type Order = as_listed | by_connection | dead_ends_last

// How many of a kind's rooms a plan has.
internal type Share = whole | partial | nothing

internal data Strategy {
  order: Order = :as_listed,

  // The kinds that may be placed along with the rooms of another.
  paired: Set<Int> = Set(),

  // An attempt may bet on each kind's share. One that's whole can give up its place in the order,
  // since that costs it nothing. It's only fair if the bet is won, so a lost bet is dropped.
  bet: List<Share> = [],
}

internal type History {
  kinds: [RoomKind],
  best: Rank,

  // Some attempt has left a room out.
  internal readonly is_tight: Bool,

  // The latest attempt left out the same rooms as the best one before it.
  is_steady: Bool = false,
}

internal fn History.new(kinds: [RoomKind], take first: Rank) -> History {
  History { kinds, is_tight: not first.has_every_room(), best: first }
}

// The attempts after the first are numbered from 1. The early ones are at full size.
internal fn History.next_strategy(self, attempt: Int, is_early: Bool) -> Strategy {
  // Dead ends may have walled the plan in, with ground to spare. Some attempts bet that every room
  // fits if those go last.
  has_dead_ends = @kinds.any(kind => kind.is_dead_end and kind.count > 0)
  if @is_tight and has_dead_ends and is_early and attempt % 4 == 1 {
    every_kind = Set.of(List.filled_by(@kinds.size, kind => kind))
    return Strategy {
      order: :dead_ends_last,
      paired: every_kind,
      bet: List.filled(@kinds.size, Share.whole),
    }
  }

  // Rooms outrank connections, so attempts only go to those once there seem to be no more rooms to
  // gain. They bet on the rooms of the best plan.
  is_for_connections = @best.has_every_room() or (@is_steady and @best.missed > 0)
  bet = if is_for_connections and attempt % 4 != 0 { @shares_in(@best) } else { List<Share>() }
  order: Order = if is_for_connections and attempt % 2 == 1 { :by_connection } else { :as_listed }

  // Half of the attempts in each order place rooms in pairs.
  var paired = Set<Int>()
  if attempt % 4 is 1 | 2 {
    for kind in 0..@pairable_kinds() { paired.add(kind) }
    for kind, share in bet {
      if share is :whole { paired.add(kind) }
    }
  }

  Strategy { order, paired, bet }
}

// Counts the kinds before the first that has a room left out. A better plan has all of their rooms
// too, so whichever of them goes first, it costs no room of an earlier kind.
fn History.pairable_kinds(self) -> Int {
  short = @best.left_out.find_where(count => count > 0) else return @kinds.size

  // Dead ends can't host each other, so they run out of walls even on open ground, unless they're
  // paired. They lead no other kind, so only earlier kinds could lose by that, and those are
  // settled.
  if @kinds[short].is_dead_end { short + 1 } else { short }
}

// Returns true if this attempt is now the best.
internal fn History.record(edit self, strategy: Strategy, take rank: Rank) -> Bool {
  @is_steady = rank.left_out == @best.left_out
  if not rank.has_every_room() { @is_tight = true }

  // A kind that gave up its place, or was moved ahead, has to have all its rooms or the same share.
  shares = @shares_in(rank)
  for kind, share in strategy.bet {
    if shares[kind] != share and shares[kind] is not :whole and share is not :partial {
      return false
    }
  }

  if not rank.is_better_than(@best) { return false }
  @best = rank
  true
}

fn History.shares_in(self, rank: Rank) -> List<Share> {
  List.filled_by(@kinds.size, kind => {
    left_out = rank.left_out[kind]
    if left_out == 0 {
      Share.whole
    } else if left_out < @kinds[kind].count {
      Share.partial
    } else {
      Share.nothing
    }
  })
}
