// A plan never takes a room back, so an early one can block a later one. This grows several plans,
// and keeps the best.

import random { Rng }
import ./entrances
import ./exits
import ./growth { Grown }
import ./history { History }
import ./outcome { Outcome }
import ./outline { Outline }
import ./oversized
import ./ranking { Rank }
import ./schedule
import ./strategy { Shrinkage, Strategy }
import ./wishes { Options, RoomKind, Span, Wishes }

pub fn best(wishes: Wishes, outline: Outline, edit rng: Rng, options: Options) -> Outcome {
  claim succeeds == wishes.makes_sense()
  claim if succeeds {
    result.plan.keeps_to(outline)
      and result.plan.has_only_rooms_of(wishes)
      and result.plan.keeps_dead_ends_of(wishes)
      and result.plan.has_no_corridor_over(options.max_corridor_length)
      and result.plan.is_entered_as_allowed(outline)
      and entrances.begins_with_first_fit(result.plan, wishes, outline)
      and entrances.begins_in_largest_piece(result.plan, wishes, outline)
      and result.plan.has_only_exits_of(wishes)
      and result.plan.has_exits_to_open_air(outline)
  }

  claim if succeeds {
    result.accounts_for_rooms(wishes)
      and result.accounts_for_connections(wishes)
      and result.accounts_for_exits(wishes)
      and result.accounts_for_walks(wishes)
  }

  wishes.check()
  possible = oversized.left_aside(wishes, outline)
  outcome = search(possible, outline, edit rng, options)
  prove outcome.plan.keeps_dead_ends_of(wishes)
  prove outcome.plan.has_only_exits_of(wishes)
  prove entrances.begins_with_first_fit(outcome.plan, wishes, outline)
  if possible == wishes { outcome } else { Outcome.of(outcome.plan, wishes) }
}

inline fn search(wishes: Wishes, outline: Outline, edit rng: Rng, options: Options) -> Outcome {
  entries = entrances.entries_of(outline)
  first = growth.grow(wishes, outline, entries, options, Strategy {}, edit rng)
  (first_outcome, first_rank) = add_exits_and_rank(first, wishes, outline)
  var outcome = first_outcome, history = History.new(wishes.kinds, outline, first_rank)
  for made in 1..options.attempts {
    if outcome.is_complete() { break }

    strategy = schedule.next_strategy(history, made, options.attempts)
    asked = if strategy.shrinkage is some(shrinkage) { shrunk(wishes, shrinkage) } else { wishes }
    grown = growth.grow(asked, outline, entries, options, strategy, edit rng)
    (next, rank) = add_exits_and_rank(grown, wishes, outline)
    if history.record(strategy, rank) { outcome = next }
  }

  outcome
}

inline fn add_exits_and_rank(
  take grown: Grown,
  wishes: Wishes,
  outline: Outline,
) -> (Outcome, Rank) {
  var plan = take grown.plan
  exits.add(edit plan, wishes, outline)
  outcome = Outcome.of(plan, wishes)
  rank = Rank.of(outcome, wishes, grown.blamed)
  (outcome, rank)
}

// Keeps just the lowest part of each range of sizes.
fn shrunk(wishes: Wishes, shrinkage: Shrinkage) -> Wishes {
  proved require wishes.makes_sense()
  claim result.makes_sense() and result.kinds.size == wishes.kinds.size
  claim every i, kind in wishes.kinds { is_narrowed(kind, result.kinds[i]) }

  Shrinkage { part, whole } = shrinkage
  kinds = wishes.kinds.map(kind => RoomKind {
    ..kind,
    width: lowest_part(kind.width, part, whole),
    length: lowest_part(kind.length, part, whole),
  })

  Wishes { ..wishes, kinds }
}

// Only the greatest sizes have changed, and they're no greater.
spec fn is_narrowed(before: RoomKind, after: RoomKind) -> Bool {
  after.name == before.name
    and after.count == before.count
    and after.is_dead_end == before.is_dead_end
    and before.width.min == after.width.min <= after.width.max <= before.width.max
    and before.length.min == after.length.min <= after.length.max <= before.length.max
}

fn lowest_part(span: Span, part: Int, whole: Int) -> Span {
  require 0 <= part < whole

  Span(span.min, span.min + Int(i128(span.max - span.min) * part / whole))
}
