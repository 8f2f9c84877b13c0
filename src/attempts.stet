// A plan never takes a room back, so an early one can block a later one. This grows several plans,
// and keeps the best.

import random { Rng }
import ./entrances
import ./exits
import ./growth
import ./needs { Order }
import ./outcome { Outcome }
import ./outline { Outline }
import ./oversized
import ./plan { Plan }
import ./wishes { Options, RoomKind, Span, Wishes }

pub fn best(wishes: Wishes, outline: Outline, edit rng: Rng, options: Options) -> Outcome {
  claim succeeds == wishes.makes_sense()
  claim if succeeds {
    result.plan.keeps_to(outline)
      and result.plan.has_only_rooms_of(wishes)
      and result.plan.keeps_dead_ends_of(wishes)
      and result.plan.has_no_corridor_over(options.max_corridor_length)
      and result.plan.is_entered_as_allowed(outline)
      and entrances.begins_with_first_fit(result.plan, wishes, outline)
      and entrances.begins_in_largest_piece(result.plan, wishes, outline)
      and result.plan.has_only_exits_of(wishes)
      and result.plan.has_exits_to_open_air(outline)
  }

  claim if succeeds {
    result.accounts_for_rooms(wishes)
      and result.accounts_for_connections(wishes)
      and result.accounts_for_exits(wishes)
      and result.accounts_for_walks(wishes)
  }

  wishes.check()
  possible = oversized.left_aside(wishes, outline)
  outcome = search(possible, outline, edit rng, options)
  prove outcome.plan.has_only_rooms_of(wishes)
  prove outcome.plan.keeps_dead_ends_of(wishes)
  prove outcome.plan.has_only_exits_of(wishes)
  prove entrances.begins_with_first_fit(outcome.plan, wishes, outline)
  prove entrances.begins_in_largest_piece(outcome.plan, wishes, outline)
  if possible == wishes { outcome } else { Outcome.of(outcome.plan, wishes) }
}

inline fn search(wishes: Wishes, outline: Outline, edit rng: Rng, options: Options) -> Outcome {
  entries = entrances.entries_of(outline)
  first = growth.grow(wishes, outline, entries, options, :as_listed, 0, edit rng)
  var outcome = finish(first, wishes, outline)
  var is_tight = not outcome.left_out.is_empty()
  has_dead_ends = wishes.kinds.any(kind => kind.is_dead_end and kind.count > 0)
  for attempt in 1..options.attempts {
    if outcome.is_complete() { break }

    // Once any attempt has left a room out, the sizes fall toward their least over the second half.
    // They go on falling after the rooms all fit, since connections need space too.
    remaining = options.attempts - 1 - attempt
    half = options.attempts / 2
    asked = if is_tight and remaining < half { shrunk(wishes, remaining, half) } else { wishes }

    // Dead ends may have walled the plan in, with ground to spare. Some attempts bet that every
    // room fits if those go last. That's only fair to earlier kinds if it does, so a lost bet is
    // dropped.
    is_bet = is_tight and has_dead_ends and remaining >= half and attempt % 4 == 1

    // Once every room has fitted, no plan that leaves one out will be kept, so any order is fair.
    is_any_order_fair = outcome.left_out.is_empty()
    order: Order = if is_bet {
      :dead_ends_last
    } else if is_any_order_fair and attempt % 2 == 1 {
      :by_connection
    } else {
      :as_listed
    }

    // Half of the attempts in each order place rooms in pairs.
    paired = if is_bet {
      wishes.kinds.size
    } else if attempt % 4 is 1 | 2 {
      pairable_kinds(outcome, wishes)
    } else {
      0
    }

    grown = growth.grow(asked, outline, entries, options, order, paired, edit rng)
    next = finish(grown, wishes, outline)
    if not next.left_out.is_empty() { is_tight = true }
    if is_bet and first_short_kind(next, wishes) is not none { continue }
    if shortfall(next, wishes) < shortfall(outcome, wishes) { outcome = next }
  }

  outcome
}

inline fn finish(take plan: Plan, wishes: Wishes, outline: Outline) -> Outcome {
  exits.add(edit plan, wishes, outline)
  Outcome.of(plan, wishes)
}

// Counts the kinds before the first that has a room left out. A better plan has all of their rooms
// too, so whichever of them goes first, it costs no room of an earlier kind.
fn pairable_kinds(outcome: Outcome, wishes: Wishes) -> Int {
  short = first_short_kind(outcome, wishes) else return wishes.kinds.size

  // Dead ends can't host each other, so they run out of walls even on open ground, unless they're
  // paired. They lead no other kind, so only earlier kinds could lose by that, and those are
  // settled.
  if wishes.kinds[short].is_dead_end { short + 1 } else { short }
}

fn first_short_kind(outcome: Outcome, wishes: Wishes) -> Int? {
  wishes.kinds.find_where(kind => outcome.left_out.has(kind.name))
}

// Less is better. A room of an earlier kind outweighs any number of later ones, so that a lounge is
// never given up for two cupboards, and rooms outweigh connections. Exits and walks only break
// ties, so they never cost a room or a connection.
fn shortfall(outcome: Outcome, wishes: Wishes) -> (List<Int>, Int, Int, Int) {
  rooms = wishes.kinds.map(kind => outcome.left_out.get(kind.name) else 0)
  (rooms, outcome.missed.size, outcome.exits_left_out, outcome.too_far.size)
}

// Keeps just the lowest part of each range of sizes.
fn shrunk(wishes: Wishes, part: Int, whole: Int) -> Wishes {
  proved require wishes.makes_sense()
  claim result.makes_sense() and result.kinds.size == wishes.kinds.size
  claim every i, kind in wishes.kinds { is_narrowed(kind, result.kinds[i]) }

  kinds = wishes.kinds.map(kind => RoomKind {
    ..kind,
    width: lowest_part(kind.width, part, whole),
    length: lowest_part(kind.length, part, whole),
  })

  Wishes { ..wishes, kinds }
}

// Only the greatest sizes have changed, and they're no greater.
spec fn is_narrowed(before: RoomKind, after: RoomKind) -> Bool {
  after.name == before.name
    and after.count == before.count
    and after.is_dead_end == before.is_dead_end
    and before.width.min == after.width.min <= after.width.max <= before.width.max
    and before.length.min == after.length.min <= after.length.max <= before.length.max
}

fn lowest_part(span: Span, part: Int, whole: Int) -> Span {
  require 0 <= part < whole

  Span(span.min, span.min + Int(i128(span.max - span.min) * part / whole))
}
