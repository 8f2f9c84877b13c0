// How one attempt is grown. The first has the defaults, and schedule.stet chooses for the rest.

// The order of the list gives earlier kinds their space first. Following the connections makes more
// of them, since a room that needs no host can't take the walls of one that others need. Putting
// the dead ends last keeps them from walling in the rooms that the others have to grow from.
internal type Order = as_listed | by_connection | dead_ends_last

// How many of a kind's rooms a plan has.
internal type Share = whole | partial | nothing

// The ways on that a dead end has to leave open for later rooms. If it can't, it waits for them.
internal type KeptOpen = nothing | doors | doors_and_corridors

// The fraction of each range of sizes that's kept, from its low end. With a part of 0, rooms have
// their least sizes.
internal data Shrinkage { part: Int, whole: Int }

internal data Strategy {
  shrinkage: Shrinkage? = none,
  order: Order = :as_listed,

  // The kinds that may be placed along with the rooms of another.
  paired: Set<Int> = Set(),

  // An attempt may bet on each kind's share. One that's whole can give up its place in the order,
  // since that costs it nothing. It's only fair if the bet is won, so a lost bet is dropped.
  bet: List<Share> = [],

  kept_open: KeptOpen = :nothing,
}

// A kind that gave up its place, or was moved ahead, has to have all its rooms or the same share.
// One that had just some of its rooms did neither.
internal fn Strategy.wins_bet(self, shares: [Share]) -> Bool {
  for kind, staked in @bet {
    if staked is not :partial and shares[kind] != staked and shares[kind] is not :whole {
      return false
    }
  }

  true
}
