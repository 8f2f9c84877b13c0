// Decides how each attempt is grown, from what the earlier ones have shown.

import ./outline { Outline }
import ./ranking { Rank }
import ./wishes { RoomKind }

// The order of the list gives earlier kinds their space first. Following the connections makes more
// of them, since a room that needs no host can't take the walls of one that others need. Putting
// the dead ends last keeps them from walling in the rooms that the others have to grow from.
internal type Order = as_listed | by_connection | dead_ends_last

// How many of a kind's rooms a plan has.
internal type Share = whole | partial | nothing

// The ways on that a dead end has to leave open for later rooms. If it can't, it waits for them.
internal type KeptOpen = nothing | doors | doors_and_corridors

internal data Strategy {
  order: Order = :as_listed,

  // The kinds that may be placed along with the rooms of another.
  paired: Set<Int> = Set(),

  // An attempt may bet on each kind's share. One that's whole can give up its place in the order,
  // since that costs it nothing. It's only fair if the bet is won, so a lost bet is dropped.
  bet: List<Share> = [],

  kept_open: KeptOpen = :nothing,
}

internal type History {
  kinds: [RoomKind],
  best: Rank,

  // The least that any attempt has owed. A plan that leaves out more would have given up a dead end
  // that needn't wall anything in.
  least_owed: List<Int>,

  // The rooms at their least sizes take no more cells than the grid has.
  could_all_fit: Bool,

  // Some attempt has left a room out.
  internal readonly is_tight: Bool,

  // In some attempt, a dead end has walled a later room in.
  was_walled_in: Bool,

  // The latest attempt left out the same rooms as the best one before it.
  is_steady: Bool = false,
}

internal fn History.new(kinds: [RoomKind], outline: Outline, take first: Rank) -> History {
  History {
    kinds,
    could_all_fit: kinds.sum(kind => least_cells(kind)) <= outline.width * outline.height,
    is_tight: not first.has_every_room(),
    was_walled_in: first.is_walled_in(),
    least_owed: first.owed,
    best: first,
  }
}

// Each room has two walls to itself, and may share the others.
fn least_cells(kind: RoomKind) -> i128 {
  i128(kind.count) * (i128(kind.width.min) + 1) * (i128(kind.length.min) + 1)
}

// The attempts after the first are numbered from 1. The early ones are at full size.
internal fn History.next_strategy(self, attempt: Int, is_early: Bool) -> Strategy {
  if @puts_dead_ends_last(attempt, is_early) {
    return Strategy {
      order: :dead_ends_last,
      paired: Set.of(List.filled_by(@kinds.size, kind => kind)),
      bet: List.filled(@kinds.size, Share.whole),
    }
  }

  // Rooms outrank connections, so attempts only go to those once there seem to be no more rooms to
  // gain. They bet on the rooms of the best plan.
  is_for_connections = @best.has_every_room() or (@is_steady and @best.missed > 0)
  bet = if is_for_connections and attempt % 4 != 0 { @shares_in(@best) } else { List<Share>() }
  order: Order = if is_for_connections and attempt % 2 == 1 { :by_connection } else { :as_listed }

  // Half of the attempts in each order place rooms in pairs.
  var paired = Set<Int>()
  if attempt % 4 is 1 | 2 {
    for kind in 0..@pairable_kinds() { paired.add(kind) }
    for kind, share in bet {
      if share is :whole { paired.add(kind) }
    }
  }

  Strategy { order, paired, bet, kept_open: @kept_open(attempt) }
}

// Some attempts bet that every room fits if the dead ends go last, into what the others leave over.
// The later attempts only do while there's reason to think that it's dead ends that are in the way.
fn History.puts_dead_ends_last(self, attempt: Int, is_early: Bool) -> Bool {
  if is_early {
    @is_tight and attempt % 4 == 1 and @kinds.any(kind => kind.is_dead_end and kind.count > 0)
  } else {
    @was_walled_in and attempt % 2 == 0 and @could_all_fit and @best.lacks_other_rooms()
  }
}

// A dead end that waits can lose its place, so none does until a plan has been walled in, and once
// that's mended, some attempts try without again. A corridor is a room's last resort, so the wait
// for one is long, and few attempts have it.
fn History.kept_open(self, attempt: Int) -> KeptOpen {
  is_wary = @best.is_walled_in() or (@was_walled_in and attempt % 3 != 0)
  if not is_wary { :nothing } else if attempt % 4 == 3 { :doors_and_corridors } else { :doors }
}

// Counts the kinds before the first that's owed a room. A better plan has all of their rooms too,
// so whichever of them goes first, it costs no room of an earlier kind.
fn History.pairable_kinds(self) -> Int {
  short = @best.owed.find_where(count => count > 0) else return @kinds.size

  // Dead ends can't host each other, so they run out of walls even on open ground, unless they're
  // paired. They lead no other kind, so only earlier kinds could lose by that, and those are
  // settled.
  if @kinds[short].is_dead_end { short + 1 } else { short }
}

// Returns true if this attempt is now the best.
internal fn History.record(edit self, strategy: Strategy, take rank: Rank) -> Bool {
  @is_steady = rank.left_out == @best.left_out
  if not rank.has_every_room() { @is_tight = true }
  if rank.is_walled_in() { @was_walled_in = true }

  // A kind that gave up its place, or was moved ahead, has to have all its rooms or the same share.
  shares = @shares_in(rank)
  for kind, share in strategy.bet {
    if shares[kind] != share and shares[kind] is not :whole and share is not :partial {
      return false
    }
  }

  if rank.owed < @least_owed { @least_owed = rank.owed }
  if rank.left_out > @least_owed or not rank.is_better_than(@best) { return false }
  @best = rank
  true
}

fn History.shares_in(self, rank: Rank) -> List<Share> {
  List.filled_by(@kinds.size, kind => {
    left_out = rank.left_out[kind]
    if left_out == 0 {
      Share.whole
    } else if left_out < @kinds[kind].count {
      Share.partial
    } else {
      Share.nothing
    }
  })
}
