// Decides how each attempt is grown, from what the earlier ones have shown.

import ./history { History }

// The order of the list gives earlier kinds their space first. Following the connections makes more
// of them, since a room that needs no host can't take the walls of one that others need. Putting
// the dead ends last keeps them from walling in the rooms that the others have to grow from.
internal type Order = as_listed | by_connection | dead_ends_last

// How many of a kind's rooms a plan has.
internal type Share = whole | partial | nothing

// The ways on that a dead end has to leave open for later rooms. If it can't, it waits for them.
internal type KeptOpen = nothing | doors | doors_and_corridors

internal data Strategy {
  order: Order = :as_listed,

  // The kinds that may be placed along with the rooms of another.
  paired: Set<Int> = Set(),

  // An attempt may bet on each kind's share. One that's whole can give up its place in the order,
  // since that costs it nothing. It's only fair if the bet is won, so a lost bet is dropped.
  bet: List<Share> = [],

  kept_open: KeptOpen = :nothing,
}

// A kind that gave up its place, or was moved ahead, has to have all its rooms or the same share.
// One that had just some of its rooms did neither.
internal fn Strategy.wins_bet(self, shares: [Share]) -> Bool {
  for kind, staked in @bet {
    if staked is not :partial and shares[kind] != staked and shares[kind] is not :whole {
      return false
    }
  }

  true
}

// The attempts after the first are numbered from 1. The early ones are at full size.
internal fn next_strategy(history: History, attempt: Int, is_early: Bool) -> Strategy {
  if puts_dead_ends_last(history, attempt, is_early) {
    return Strategy {
      order: :dead_ends_last,
      paired: Set.of(List.filled_by(history.kinds.size, kind => kind)),
      bet: List.filled(history.kinds.size, Share.whole),
    }
  }

  // Rooms outrank connections, so attempts only go to those once there seem to be no more rooms to
  // gain. They bet on the rooms of the best plan.
  is_for_connections =
    history.best.has_every_room() or (history.is_steady and history.best.missed > 0)
  bet = if is_for_connections and attempt % 4 != 0 {
    history.shares_in(history.best)
  } else {
    List<Share>()
  }

  order: Order = if is_for_connections and attempt % 2 == 1 { :by_connection } else { :as_listed }

  // Half of the attempts in each order place rooms in pairs.
  var paired = Set<Int>()
  if attempt % 4 is 1 | 2 {
    for kind in 0..pairable_kinds(history) { paired.add(kind) }
    for kind, share in bet {
      if share is :whole { paired.add(kind) }
    }
  }

  Strategy { order, paired, bet, kept_open: kept_open(history, attempt) }
}

// Some attempts bet that every room fits if the dead ends go last, into what the others leave over.
// The later attempts only do while there's reason to think that it's dead ends that are in the way.
fn puts_dead_ends_last(history: History, attempt: Int, is_early: Bool) -> Bool {
  if is_early {
    history.is_tight
      and attempt % 4 == 1
      and history.kinds.any(kind => kind.is_dead_end and kind.count > 0)
  } else {
    history.was_walled_in
      and attempt % 2 == 0
      and history.could_all_fit
      and history.best.lacks_other_rooms()
  }
}

// A dead end that waits can lose its place, so none does until a plan has been walled in, and once
// that's mended, some attempts try without again. A corridor is a room's last resort, so the wait
// for one is long, and few attempts have it.
fn kept_open(history: History, attempt: Int) -> KeptOpen {
  is_wary = history.best.is_walled_in() or (history.was_walled_in and attempt % 3 != 0)
  if not is_wary { :nothing } else if attempt % 4 == 3 { :doors_and_corridors } else { :doors }
}

// Counts the kinds before the first that's owed a room. A better plan has all of their rooms too,
// so whichever of them goes first, it costs no room of an earlier kind.
fn pairable_kinds(history: History) -> Int {
  short = history.best.owed.find_where(count => count > 0) else return history.kinds.size

  // Dead ends can't host each other, so they run out of walls even on open ground, unless they're
  // paired. They lead no other kind, so only earlier kinds could lose by that, and those are
  // settled.
  if history.kinds[short].is_dead_end { short + 1 } else { short }
}
