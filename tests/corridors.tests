import floorplan { Missed, Options, Outline, Wishes }
import random
import ./rules { expect_rules }
import ./samples { connection, kind, point }

test "a corridor is routed round a bend, if it may be long enough" {
  var rng = random.new(each(0..10))
  outline = Outline.parse("""
    #####
    ##########
    E#########
    ##########
    #####..###
    ......#####
    ......#####
    ......#####
    ......#####
    ......#####
    """)

  wishes = Wishes { kinds: [kind("den", (3, 3), (3, 3), 2)] }
  outcome = floorplan.grow(wishes, outline, edit rng, Options { max_corridor_length: 6 })
  expect floorplan.draw(outcome.plan) == """
    #####
    #   ######
    Eden+::::#
    #   ####:#
    #####  #:#
          ##+##
          #   #
          #den#
          #   #
          #####

    """

  too_short = floorplan.grow(wishes, outline, edit rng, Options { max_corridor_length: 5 })
  expect too_short.left_out == Map.of_pairs([("den", 1)])
}

test "a corridor goes round a room that's in its way" {
  var rng = random.new(each(0..10))

  // The three rooms only fit in a row, and the outer two can't slip down beside the spare ground.
  outline = Outline.of(16, 8, at => at.y < 6 or 3 <= at.x < 13).with_entrance(point(1, 0))
  wishes = Wishes {
    kinds: [kind("a", (4, 4), (4, 4)), kind("b", (4, 4), (4, 4)), kind("c", (4, 4), (4, 4))],
    connections: [connection("b", "a"), connection("c", "b"), connection("a", "c")],
  }

  outcome = floorplan.grow(wishes, outline, edit rng)
  expect_rules(outcome, wishes, outline)
  expect outcome.is_complete()
  expect outcome.plan.links.map(link => link.corridor.size).sorted() == [0, 0, 8]

  doors_only = floorplan.grow(wishes, outline, edit rng, Options { max_corridor_length: 0 })
  expect doors_only.missed == [Missed { room: 0, to: "c" }]
}

test "the options say whether a corridor or a shared door is tried first" {
  var rng = random.new(each(0..10))
  corridor_percent = each(0, 100)
  wishes = Wishes { kinds: [kind("cave", (4, 6), (4, 6), 3)] }
  plan =
    floorplan.grow(wishes, Outline.rectangle(60, 60), edit rng, Options { corridor_percent }).plan
  expect plan.links.count(link => not link.corridor.is_empty())
    == if corridor_percent == 0 { 0 } else { 2 }
}

test "rooms on open ground all share doors, unless corridors are asked for" {
  var rng = random.new(each(0..20))
  wishes = Wishes { kinds: [kind("den", (3, 5), (4, 6), 12)] }
  plan = floorplan.grow(wishes, Outline.rectangle(80, 80), edit rng).plan
  expect plan.rooms.size == 12 and plan.links.all(link => link.corridor.is_empty())
}
