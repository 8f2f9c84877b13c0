import floorplan { Options, Outline, Wishes }
import random
import ./rules { expect_rules }
import ./samples { connection, kind, point }

fn house() -> Wishes {
  Wishes {
    kinds: [
      kind("hall", (2, 3), (8, 12)),
      kind("lounge", (5, 7), (6, 9)),
      kind("kitchen", (4, 5), (5, 7)),
      kind("bedroom", (4, 5), (4, 7), 3),
      kind("bath", (2, 3), (3, 4), 2),
    ],
    connections: [
      connection("lounge", "hall"),
      connection("kitchen", "hall"),
      connection("kitchen", "lounge"),
      connection("bedroom", "hall"),
      connection("bath", "bedroom"),
    ],
  }
}

fn office() -> Wishes {
  Wishes {
    kinds: [
      kind("lobby", (6, 8), (8, 12)),
      kind("hallway", (2, 2), (16, 26), 3),
      kind("meeting", (5, 6), (7, 9), 2),
      kind("office", (3, 4), (4, 6), 18),
    ],
    connections: [
      connection("hallway", "lobby"),
      connection("meeting", "hallway"),
      connection("office", "hallway"),
    ],
  }
}

test "an everyday house or office has every wish met" {
  var rng = random.new(each(0..30))
  (wishes, outline) = each(
    (house(), Outline.rectangle(30, 20)),
    (office(), Outline.of(64, 30, at => at.x < 40 or at.y >= 12)),
  )

  outcome = floorplan.grow(wishes, outline, edit rng)
  expect_rules(outcome, wishes, outline)
  expect outcome.is_complete()
}

test "rooms shrink when that's the only way to fit them all" {
  var rng = random.new(each(0..10))
  outline = Outline.rectangle(13, 13).with_entrance(point(0, 1))
  wishes = Wishes { kinds: [kind("den", (3, 9), (3, 9), 9)] }
  expect floorplan.grow(wishes, outline, edit rng).is_complete()
}

test "more attempts never give up an earlier kind for later ones" {
  seed = each(0..20)
  outline = Outline.rectangle(14, 12)
  kinds = [
    kind("hall", (2, 4), (4, 6)),
    kind("lounge", (7, 7), (8, 8)),
    kind("cupboard", (1, 1), (1, 1), 99),
  ]
  var rng = random.new(seed)
  var twin = copy rng
  first = floorplan.grow(Wishes { kinds }, outline, edit rng, Options { attempts: 1 })
  best = floorplan.grow(Wishes { kinds }, outline, edit twin)
  expect first.left_out.has("lounge") or not best.left_out.has("lounge")
}
