// Dead ends that come early in the list, and the later rooms that they could wall in.

import floorplan { Options, Outcome, Outline, Plan, Rect, RoomKind, Span, Wishes }
import random { Rng }
import ./cells { cells_of, is_free, least_floors_at }
import ./random_inputs { Sizes, random_connection, random_kind }
import ./rules { expect_rules }
import ./samples { beds, complete_plans, dead_end, for_100_seeds, kind, point }

fn house_with_dead_ends() -> Wishes {
  Wishes {
    kinds: [
      kind("hall", (2, 3), (6, 9)),
      dead_end(kind("wc", (2, 2), (2, 3), 2)),
      dead_end(kind("closet", (2, 2), (2, 2), 3)),
      dead_end(kind("pantry", (2, 3), (3, 3))),
      kind("lounge", (4, 6), (6, 8)),
      kind("kitchen", (4, 5), (5, 7)),
      kind("bed", (3, 4), (4, 6), 3),
    ],
  }
}

fn square(name: Str, count: Int = 1) -> RoomKind { kind(name, (3, 3), (3, 3), count) }

fn cupboards() -> RoomKind { kind("cupboard", (2, 2), (2, 2), 1000) }

fn left_out(outcome: Outcome, name: Str) -> Int { outcome.left_out.get(name) else 0 }

test "a house whose dead ends are listed early is complete" {
  set_time_limit(120s)
  outcomes = for_100_seeds(house_with_dead_ends(), Outline.rectangle(20, 16))
  expect complete_plans(outcomes) >= 95
}

test "in an outline that's too small for it, that house has its lounge and kitchen" {
  set_time_limit(120s)
  outcomes = for_100_seeds(house_with_dead_ends(), Outline.rectangle(18, 14))
  expect outcomes.count(outcome => left_out(outcome, "lounge") + left_out(outcome, "kitchen") == 0)
    >= 95
}

test "on open ground, dead ends that come early in the list don't wall the other rooms out" {
  set_time_limit(120s)
  stores = dead_end(square("store", each(4, 8)))
  var kinds: List<RoomKind> = [square("hall"), beds(5)]
  kinds.insert(each(0, 1), stores)
  outcomes = for_100_seeds(Wishes { kinds }, Outline.rectangle(60, 60))
  expect complete_plans(outcomes) >= 95
}

test "where not all of them fit, a dead end that walls nothing in still comes before later kinds" {
  kinds = [square("hall"), dead_end(square("store", 40)), beds(5)]
  for outcome in for_100_seeds(Wishes { kinds }, Outline.rectangle(24, 24)) {
    expect outcome.left_out.has("store") and outcome.plan.rooms[1].kind == "store"
  }
}

test "a few stores too many cost no bed" {
  set_time_limit(120s)
  wishes = Wishes { kinds: [square("hall"), dead_end(square("store", 20)), beds(10)] }
  outcomes = for_100_seeds(wishes, Outline.rectangle(100, 100))
  expect outcomes.count(
    outcome => left_out(outcome, "bed") == 0 and left_out(outcome, "store") <= 4
  ) >= 95
}

test "early closets cost none of the beds that nearly fill the outline" {
  set_time_limit(120s)
  kinds = [kind("hall", (3, 3), (6, 6)), dead_end(kind("closet", (2, 2), (2, 2), 12)), beds(70)]
  outcomes = for_100_seeds(Wishes { kinds }, Outline.rectangle(50, 50))
  expect complete_plans(outcomes) >= 95
}

test "an early wc still comes before a thousand cupboards" {
  set_time_limit(120s)
  wishes = Wishes { kinds: house_with_dead_ends().kinds[..2] + [cupboards()] }
  expect for_100_seeds(wishes, Outline.rectangle(20, 16))
    .all(outcome => left_out(outcome, "wc") == 0)
}

test "a dead end keeps the last of the ground, since it shuts nobody out of more" {
  wishes = Wishes { kinds: [square("hall"), dead_end(square("store")), square("bed")] }
  for outcome in for_100_seeds(wishes, Outline.rectangle(9, 5).with_entrance(point(0, 1))) {
    expect outcome.left_out == Map.of_pairs([("bed", 1)])
  }
}

test "a dead end waits until it's the last room of a strip" {
  kinds = [square("hall"), dead_end(square("store")), square("bed", 9)]
  for outcome in for_100_seeds(
    Wishes { kinds },
    Outline.rectangle(17, 5).with_entrance(point(0, 1)),
  ) {
    expect outcome.plan.rooms.map(room => room.kind) == ["hall", "bed", "bed", "store"]
  }
}

test "a dead end whose only place is in the way is left out" {
  kinds = [square("hall"), dead_end(square("store")), kind("bed", (2, 2), (3, 3), 5)]

  // Beyond the store's place, the wing is too thin for it.
  outline = Outline.of(40, 5, at => at.x < 9 or at.y < 4).with_entrance(point(0, 1))
  for outcome in for_100_seeds(Wishes { kinds }, outline) {
    expect outcome.left_out == Map.of_pairs([("store", 1)])
  }
}

test "closets leave a neck open for a corridor to the ground beyond" {
  set_time_limit(120s)
  kinds = [square("hall"), dead_end(kind("closet", (1, 2), (1, 2), 6)), beds(100)]
  outline = Outline.of(50, 14, at => max(at.x, at.y) < 9 or at.x > 15 or 1 <= at.y <= 3)
  for outcome in for_100_seeds(Wishes { kinds }, outline.with_entrance(point(0, 1))) {
    expect left_out(outcome, "closet") == 0 and left_out(outcome, "bed") <= 92
  }
}

test "early stores all come before a thousand cupboards, which then fill the ground" {
  set_time_limit(120s)
  var rng = random.new(each(0..20))
  kinds = [square("hall"), dead_end(square("store", 20)), cupboards()]
  outcome = floorplan.grow(Wishes { kinds }, Outline.rectangle(40, 40), edit rng)
  expect left_out(outcome, "store") == 0 and left_out(outcome, "cupboard") < 900
}

test "two attempts are enough to keep the later rooms" {
  set_time_limit(120s)
  wishes = Wishes { kinds: [square("hall"), dead_end(square("store", 1000)), beds(10)] }
  outcomes = for_100_seeds(wishes, Outline.rectangle(60, 60), Options { attempts: 2 })
  expect outcomes.all(outcome => left_out(outcome, "bed") == 0)
}

test "early stores take every wall from a later wc, unless that's listed before them" {
  set_time_limit(120s)
  (stores, wc) = (dead_end(square("store", 20)), dead_end(square("wc")))
  outline = Outline.rectangle(40, 40)
  for outcome in for_100_seeds(Wishes { kinds: [square("hall"), stores, wc] }, outline) {
    expect outcome.left_out == Map.of_pairs([("store", 16), ("wc", 1)])
  }

  for outcome in for_100_seeds(Wishes { kinds: [square("hall"), wc, stores] }, outline) {
    expect outcome.left_out == Map.of_pairs([("store", 17)])
  }
}

test "with one attempt, closets wall the beds in unless they're listed last" {
  set_time_limit(120s)
  (hall, closets) = (kind("hall", (3, 3), (6, 6)), dead_end(kind("closet", (2, 2), (2, 2), 12)))
  early = Wishes { kinds: [hall, closets, beds(30)] }
  last = Wishes { kinds: [hall, beds(30), closets] }
  (outline, once, twice) =
    (Outline.rectangle(50, 50), Options { attempts: 1 }, Options { attempts: 2 })
  expect for_100_seeds(early, outline, once).all(outcome => outcome.plan.rooms.size <= 6)
  expect for_100_seeds(early, outline, twice).all(outcome => outcome.is_complete())
  expect for_100_seeds(last, outline, once).all(outcome => outcome.is_complete())
}

// A hall is followed by up to dozens of dead ends, and other kinds come among and after those.
fn random_early_dead_ends(most_others: Int, edit rng: Rng) -> Wishes {
  sizes = Sizes { widths: Span(1, 4), lengths: Span(2, 6) }
  var kinds: List<RoomKind> = [kind("hall", (2, 3), (3, 9))]
  for index in 0..rng.between(1, 3) {
    most = [4, 12, 60][rng.below(3)]
    drawn = random_kind("dead end {index}", sizes, edit rng)
    kinds.push(RoomKind { ..drawn, count: rng.between(1, most), is_dead_end: true })
  }

  for index in 0..rng.between(1, 3) {
    position = rng.between(2, kinds.size)
    drawn = random_kind("other {index}", sizes, edit rng)
    kinds.insert(position, RoomKind { ..drawn, count: rng.between(1, most_others) })
  }

  Wishes {
    kinds,
    connections: List.filled_by(rng.below(3), _ => random_connection(kinds, edit rng)),
  }
}

fn lacks_only_dead_ends(outcome: Outcome, wishes: Wishes) -> Bool {
  wishes.kinds.all(listed => listed.is_dead_end or not outcome.left_out.has(listed.name))
}

test "on open ground, no number of early dead ends costs another room" {
  set_time_limit(120s)
  var rng = random.new(each(0..100))
  wishes = random_early_dead_ends(8, edit rng)
  options = Options { corridor_percent: 50 * rng.below(2) }
  outcome = floorplan.grow(wishes, Outline.rectangle(70, 70), edit rng, options)
  expect lacks_only_dead_ends(outcome, wishes)
}

fn has_unused_square(plan: Plan, side: Int) -> Bool {
  cells_of(Rect { left: 0, top: 0, right: plan.width, bottom: plan.height }).any(at => {
    cells_of(Rect { left: at.x, top: at.y, right: at.x + side, bottom: at.y + side })
      .all(cell => plan.cell(cell) is :unused)
  })
}

// Any of the kinds would fit in the square, along with its walls.
test "where not everything fits, another room is only left out once the ground is used up" {
  set_time_limit(120s)
  var rng = random.new(each(0..100))
  wishes = random_early_dead_ends(40, edit rng)
  outline = Outline.rectangle(rng.between(14, 32), rng.between(14, 32))
  outcome = floorplan.grow(wishes, outline, edit rng)
  expect_rules(outcome, wishes, outline)
  expect lacks_only_dead_ends(outcome, wishes) or not has_unused_square(outcome.plan, 8)
}

fn has_ground_for(plan: Plan, listed: RoomKind) -> Bool {
  cells_of(Rect { left: 0, top: 0, right: plan.width, bottom: plan.height })
    .any(at => least_floors_at(listed, at).any(floor => is_free(plan, floor)))
}

// The first attempt keeps to the list, so it shows how many dead ends there's space for.
test "no dead end is given up for later rooms that had no unused ground to be shut out of" {
  set_time_limit(120s)
  var full_cases = 0
  for seed in 0..400 {
    var rng = random.new(seed)
    wishes = random_early_dead_ends(40, edit rng)
    outline = Outline.rectangle(rng.between(8, 18), rng.between(8, 18))
    var twin = copy rng
    first = floorplan.grow(wishes, outline, edit twin, Options { attempts: 1 })
    short =
      wishes.kinds.filter(listed => not listed.is_dead_end and first.left_out.has(listed.name))
    if short.is_empty() or short.any(listed => has_ground_for(first.plan, listed)) { continue }

    full_cases += 1
    best = floorplan.grow(wishes, outline, edit rng)
    expect wishes.kinds.map(listed => left_out(best, listed.name))
      <= wishes.kinds.map(listed => left_out(first, listed.name))
  }

  expect full_cases > 50
}
