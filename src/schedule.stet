// Chooses the strategy of each attempt after the first. The table says what an attempt is willing
// to try, and it only does so if the history gives it a reason.

import ./history { History }
import ./strategy { KeptOpen, Order, Share, Shrinkage, Strategy }

// If the number of attempts is odd, the early half has one more.
type Half = early | late

// What each attempt may try. The fourteenth starts again from the top.
// - order, bets: Once the rooms have settled, it takes this order, and bets on getting the rooms of
//   the best plan.
// - pairs: It places rooms in pairs, where that can cost no earlier kind a room.
// - keeps_open: While the best plan is walled in, dead ends wait to leave these ways open. A
//   corridor is a room's last resort, so the wait for one is long, and few attempts have it.
// - wary: They still wait once that's been mended. A dead end that waits can lose its place, so
//   some attempts try without again.
// - defers: If it's in this half, it may put the dead ends last, in place of all the above.
//
// So it takes 2 attempts to have pairs, or dead ends that wait, and 4 to have them wait for a
// corridor. Rooms that are left out don't settle before the second attempt has agreed with the
// first, so it takes 4 to follow the connections then, too.
table Tactics | order: Order | bets: Bool | pairs: Bool | keeps_open: KeptOpen | wary: Bool
    | defers: Half? {
  second     | :by_connection | true  | true  | :doors               | true  | :early
  third      | :as_listed     | true  | true  | :doors               | true  | :late
  fourth     | :by_connection | true  | false | :doors_and_corridors | false | none
  fifth      | :as_listed     | false | false | :doors               | true  | :late
  sixth      | :by_connection | true  | true  | :doors               | true  | :early
  seventh    | :as_listed     | true  | true  | :doors               | false | :late
  eighth     | :by_connection | true  | false | :doors_and_corridors | true  | none
  ninth      | :as_listed     | false | false | :doors               | true  | :late
  tenth      | :by_connection | true  | true  | :doors               | false | :early
  eleventh   | :as_listed     | true  | true  | :doors               | true  | :late
  twelfth    | :by_connection | true  | false | :doors_and_corridors | true  | none
  thirteenth | :as_listed     | false | false | :doors               | false | :late
}

// Returns the strategy for the next attempt, when this many have been made out of those allowed.
internal fn next_strategy(history: History, made: Int, allowed: Int) -> Strategy {
  tactics = Tactics.all[(made - 1) % Tactics.all.size]
  (still_to_come, late_attempts) = (allowed - made - 1, allowed / 2)
  half: Half = if still_to_come < late_attempts { :late } else { :early }

  // Once any attempt has left a room out, the sizes fall toward their least over the late half.
  // They go on falling after the rooms all fit, since connections need space too.
  shrinkage: Shrinkage? = if history.is_tight and half is :late {
    Shrinkage { part: still_to_come, whole: late_attempts }
  } else {
    none
  }

  if tactics.defers == half and may_gain_by_dead_ends_last(history, half) {
    return with_dead_ends_last(history.kinds.size, shrinkage)
  }

  is_settled = have_rooms_settled(history)
  bet = if is_settled and tactics.bets { history.shares_in(history.best) } else { List<Share>() }
  dead_ends_wait = history.best.is_walled_in() or (history.was_walled_in and tactics.wary)
  Strategy {
    shrinkage,
    order: if is_settled { tactics.order } else { :as_listed },
    paired: if tactics.pairs { safe_to_pair(history, bet) } else { Set() },
    bet,
    kept_open: if dead_ends_wait { tactics.keeps_open } else { :nothing },
  }
}

// The late attempts only try it while there's reason to think that dead ends are what's in the way.
fn may_gain_by_dead_ends_last(history: History, half: Half) -> Bool {
  match half {
    :early => history.is_tight and history.kinds.any(kind => kind.is_dead_end and kind.count > 0)
    :late => history.was_walled_in and history.could_all_fit and history.best.lacks_other_rooms()
  }
}

// Bets that every room fits if the dead ends go last, into what the others leave over.
fn with_dead_ends_last(kinds: Size, shrinkage: Shrinkage?) -> Strategy {
  Strategy {
    shrinkage,
    order: :dead_ends_last,
    paired: Set.of(List.filled_by(kinds, kind => kind)),
    bet: List.filled(kinds, Share.whole),
  }
}

// Rooms outrank connections, so attempts only go to those once there seem to be no more rooms to
// gain.
fn have_rooms_settled(history: History) -> Bool {
  history.best.has_every_room() or (history.is_steady and history.best.missed > 0)
}

// A kind that's bet to be whole may be paired wherever it's listed, since a lost bet is dropped.
fn safe_to_pair(history: History, bet: [Share]) -> Set<Int> {
  var paired = Set.of(List.filled_by(pairable_kinds(history), kind => kind))
  for kind, share in bet {
    if share is :whole { paired.add(kind) }
  }

  paired
}

// Counts the kinds before the first that's owed a room. A better plan has all of their rooms too,
// so whichever of them goes first, it costs no room of an earlier kind.
fn pairable_kinds(history: History) -> Int {
  short = history.best.owed.find_where(count => count > 0) else return history.kinds.size

  // Dead ends can't host each other, so they run out of walls even on open ground, unless they're
  // paired. They lead no other kind, so only earlier kinds could lose by that, and those are
  // settled.
  if history.kinds[short].is_dead_end { short + 1 } else { short }
}
