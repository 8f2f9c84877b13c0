import ./wishes { Span }

const stores_and_beds: List<RoomKind> = [
  RoomKind { name: "store", width: Span(1, 1), length: Span(1, 1), count: 9, is_dead_end: true },
  RoomKind { name: "bed", width: Span(1, 1), length: Span(1, 1), count: 9 },
]

// Takes how many rooms were placed, and how many of those dead ends wall the beds in.
fn rank(dead_ends: Int, blamed: Int, beds: Int) -> Rank {
  Rank {
    left_out: [9 - dead_ends, 9 - beds],
    owed: [9 - dead_ends + blamed, 9 - beds],
    others_left_out: [9 - beds],
    missed: 0,
    exits_left_out: 0,
    too_far: 0,
  }
}

// Returns the index of the attempt that's kept.
fn best_of(ranks: [Rank]) -> Int {
  var history = History.new(stores_and_beds, Outline.rectangle(9, 9), ranks[0]), best = 0
  for index in 1..ranks.size {
    if history.record(Strategy {}, ranks[index]) { best = index }
  }

  best
}

test "a plan gives up dead ends for later rooms, but only those that wall them in" {
  walled_in = rank(6, 2, 1)
  expect best_of([walled_in, rank(4, 0, 5)]) == 1 and best_of([rank(4, 0, 5), walled_in]) == 0
  expect best_of([walled_in, rank(3, 0, 9)]) == 0 and best_of([rank(3, 0, 9), walled_in]) == 1
  expect best_of([walled_in, rank(5, 0, 1)]) == 0
}

test "a plan that's walled in is no step toward fewer dead ends than one that wasn't" {
  expect best_of([rank(5, 0, 1), rank(6, 3, 1), rank(4, 0, 9)]) == 1
}

test "an attempt that loses its bet is dropped, though it's better, and is still learned from" {
  var history = History.new(stores_and_beds, Outline.rectangle(9, 9), rank(5, 0, 9))
  expect not history.record(Strategy { bet: [:partial, :whole] }, rank(7, 1, 8))
  expect history.best == rank(5, 0, 9) and history.was_walled_in
  expect history.record(Strategy {}, rank(7, 1, 8))
}
