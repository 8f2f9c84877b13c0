// What the attempts so far have shown, and which of them is the best.

import ./outline { Outline }
import ./ranking { Rank }
import ./strategy { Share, Strategy }
import ./wishes { RoomKind }

internal type History {
  internal readonly kinds: [RoomKind],
  internal readonly best: Rank,

  // The least that any attempt has owed. A plan that leaves out more would have given up a dead end
  // that needn't wall anything in.
  least_owed: List<Int>,

  // The rooms at their least sizes take no more cells than the grid has.
  internal readonly could_all_fit: Bool,

  // Some attempt has left a room out.
  internal readonly is_tight: Bool,

  // In some attempt, a dead end has walled a later room in.
  internal readonly was_walled_in: Bool,

  // The latest attempt left out the same rooms as the best one before it.
  internal readonly is_steady: Bool = false,
}

internal fn History.new(kinds: [RoomKind], outline: Outline, take first: Rank) -> History {
  History {
    kinds,
    could_all_fit: kinds.sum(kind => least_cells(kind)) <= outline.width * outline.height,
    is_tight: not first.has_every_room(),
    was_walled_in: first.is_walled_in(),
    least_owed: first.owed,
    best: first,
  }
}

// Each room has two walls to itself, and may share the others.
fn least_cells(kind: RoomKind) -> i128 {
  i128(kind.count) * (i128(kind.width.min) + 1) * (i128(kind.length.min) + 1)
}

// Returns true if this attempt is now the best. One that lost its bet only serves as a lesson.
internal fn History.record(edit self, strategy: Strategy, take rank: Rank) -> Bool {
  @learn_from(rank)
  strategy.wins_bet(@shares_in(rank)) and @keep_if_best(rank)
}

fn History.learn_from(edit self, rank: Rank) {
  @is_steady = rank.left_out == @best.left_out
  if not rank.has_every_room() { @is_tight = true }
  if rank.is_walled_in() { @was_walled_in = true }
}

fn History.keep_if_best(edit self, take rank: Rank) -> Bool {
  if rank.owed < @least_owed { @least_owed = rank.owed }
  if rank.left_out > @least_owed or not rank.is_better_than(@best) { return false }
  @best = rank
  true
}

internal fn History.shares_in(self, rank: Rank) -> List<Share> {
  List.filled_by(@kinds.size, kind => {
    left_out = rank.left_out[kind]
    if left_out == 0 {
      Share.whole
    } else if left_out < @kinds[kind].count {
      Share.partial
    } else {
      Share.nothing
    }
  })
}
