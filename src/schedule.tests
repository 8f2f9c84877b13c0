import ./outline { Outline }
import ./ranking { Rank }
import ./wishes { RoomKind, Span }

const beds_and_baths: List<RoomKind> = [
  RoomKind { name: "bed", width: Span(1, 1), length: Span(1, 1), count: 9 },
  RoomKind { name: "bath", width: Span(1, 1), length: Span(1, 1), count: 9 },
]

fn missing_a_link(baths_left_out: Int) -> Rank {
  left_out: List<Int> = [0, baths_left_out]
  Rank {
    left_out,
    owed: left_out,
    others_left_out: left_out,
    missed: 1,
    exits_left_out: 0,
    too_far: 0,
  }
}

// Returns the strategies from the second attempt on, if every attempt has this rank.
fn strategies(rank: Rank, allowed: Int) -> List<Strategy> {
  var history = History.new(beds_and_baths, Outline.rectangle(9, 9), rank)
  var chosen = List<Strategy>()
  for made in 1..allowed {
    strategy = next_strategy(history, made, allowed)
    _ = history.record(strategy, rank)
    chosen.push(strategy)
  }

  chosen
}

test "if every room fits, the second attempt has pairs and follows the connections" {
  second = strategies(missing_a_link(0), 2)[0]
  expect second.paired == Set.of([0, 1]) and second.order == :by_connection
}

test "if a room is left out, the fourth attempt is the first to follow the connections" {
  expect strategies(missing_a_link(1), 4).map(strategy => strategy.order)
    == [:as_listed, :as_listed, :by_connection]
}

test "once a plan is walled in, the second attempt keeps doors open, and the fourth corridors too" {
  walled_in = Rank { ..missing_a_link(9), owed: [1, 9] }
  expect strategies(walled_in, 2)[0].kept_open == :doors
  expect strategies(walled_in, 4)[2].kept_open == :doors_and_corridors
  expect strategies(missing_a_link(9), 20).all(strategy => strategy.kept_open == :nothing)
}

test "sizes fall to their least over the late half, but only if a room was left out" {
  expect strategies(missing_a_link(1), 7).map(strategy => strategy.shrinkage?.part)
    == [none, none, none, 2, 1, 0]
  expect strategies(missing_a_link(0), 7).all(strategy => strategy.shrinkage is none)
}
