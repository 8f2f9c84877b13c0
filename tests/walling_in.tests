// Dead ends that come early in the list, and the later rooms that they could wall in.

import floorplan { Outcome, Outline, RoomKind, Wishes }
import ./samples { beds, dead_end, for_100_seeds, kind, point }

fn house() -> List<RoomKind> {
  [
    kind("hall", (2, 3), (6, 9)),
    dead_end(kind("wc", (2, 2), (2, 3), 2)),
    dead_end(kind("closet", (2, 2), (2, 2), 3)),
    dead_end(kind("pantry", (2, 3), (3, 3))),
    kind("lounge", (4, 6), (6, 8)),
    kind("kitchen", (4, 5), (5, 7)),
    kind("bed", (3, 4), (4, 6), 3),
  ]
}

fn square(name: Str, count: Int = 1) -> RoomKind { kind(name, (3, 3), (3, 3), count) }

fn cupboards() -> RoomKind { kind("cupboard", (2, 2), (2, 2), 1000) }

fn left_out(outcome: Outcome, name: Str) -> Int { outcome.left_out.get(name) else 0 }

test "a house whose dead ends are listed early is complete" {
  set_time_limit(120s)
  outcomes = for_100_seeds(Wishes { kinds: house() }, Outline.rectangle(20, 16))
  expect outcomes.count(outcome => outcome.is_complete()) >= 95
}

test "in an outline that's too small for it, that house has its lounge and kitchen" {
  set_time_limit(120s)
  outcomes = for_100_seeds(Wishes { kinds: house() }, Outline.rectangle(18, 14))
  expect outcomes.count(outcome => left_out(outcome, "lounge") + left_out(outcome, "kitchen") == 0)
    >= 95
}

test "a few stores too many cost no bed" {
  set_time_limit(120s)
  wishes = Wishes { kinds: [square("hall"), dead_end(square("store", 20)), beds(10)] }
  outcomes = for_100_seeds(wishes, Outline.rectangle(100, 100))
  expect outcomes.count(
    outcome => left_out(outcome, "bed") == 0 and left_out(outcome, "store") <= 4
  ) >= 95
}

test "early closets cost none of the beds that nearly fill the outline" {
  set_time_limit(120s)
  kinds = [kind("hall", (3, 3), (6, 6)), dead_end(kind("closet", (2, 2), (2, 2), 12)), beds(70)]
  outcomes = for_100_seeds(Wishes { kinds }, Outline.rectangle(50, 50))
  expect outcomes.count(outcome => outcome.is_complete()) >= 95
}

test "an early wc still comes before a thousand cupboards" {
  set_time_limit(120s)
  wishes = Wishes { kinds: house()[..2] + [cupboards()] }
  expect for_100_seeds(wishes, Outline.rectangle(20, 16))
    .all(outcome => left_out(outcome, "wc") == 0)
}

test "a dead end keeps the last of the ground, since it shuts nobody out of more" {
  wishes = Wishes { kinds: [square("hall"), dead_end(square("store")), square("bed")] }
  for outcome in for_100_seeds(wishes, Outline.rectangle(9, 5).with_entrance(point(0, 1))) {
    expect outcome.left_out == Map.of_pairs([("bed", 1)])
  }
}
