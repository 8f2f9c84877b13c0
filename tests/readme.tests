// README.md's examples print what it shows, and its limits and their ways round are as it says.

import floorplan { Outcome, Outline, Wishes }
import random
import ./samples {
  beds, complete_plans, connection, dead_end, for_100_seeds, kind, point, readme_house,
}

fn grown_from_seed_7(wishes: Wishes, outline: Outline) -> Outcome {
  var rng = random.new(7)
  floorplan.grow(wishes, outline, edit rng)
}

test "the first example is drawn as shown" {
  outcome = grown_from_seed_7(readme_house(), Outline.rectangle(24, 12))
  expect outcome.is_complete()
  expect floorplan.draw(outcome.plan) == """
    ##################......
    #    #    #      #......
    #    #    #      #......
    #bed #bed #      #......
    #    #    #lounge#......
    #    #    #      #......
    #    #    #      #######
    ###+###+###      #     #
    ..#       +      # bed #
    ..# hall  ########     #
    ..#       +::::::+     #
    ..#E####################

    """
}

test "the example of exits is drawn as shown" {
  safer = Wishes { ..readme_house(), exits: 2, longest_walk: 15 }
  outcome = grown_from_seed_7(safer, Outline.rectangle(24, 12))
  expect outcome.is_complete() and floorplan.steps_out(outcome.plan).walk(0) == 10
  expect floorplan.draw(outcome.plan) == """
    ...##########...########
    ...#        #####      X
    ...#        +   # bed  #
    ...# lounge #   #      #
    ...#        #   +      #
    ===X        #   ########
    ...##########hal+      #
    .....#      #   # bed  #
    .....# bed  +   #      #
    .....#      #   ########
    .....#      #   #.......
    .....#########E##.......

    """
}

test "the example of dead ends is drawn as shown" {
  suites = Wishes {
    kinds: [
      kind("hall", (2, 3), (6, 9)),
      kind("bed", (3, 4), (4, 6), 2),
      dead_end(kind("wc", (2, 2), (2, 3), 2)),
    ],
    connections: [connection("bed", "hall"), connection("bed", "wc")],
  }

  expect floorplan.draw(grown_from_seed_7(suites, Outline.rectangle(20, 12)).plan) == """
    ######..............
    #    #..............
    #    #..............
    #bed ####...........
    #    +  #...........
    #    #wc#...........
    #    #  ########....
    #+#######      #....
    #       + bed  #####
    # hall  #      #wc #
    E       #      +   #
    ####################

    """
}

test "a lounge that waits for a gym loses its space, unless it's connected to the hall too" {
  set_time_limit(120s)
  outline = Outline.rectangle(22, 16)
  var wishes = Wishes {
    kinds: [
      kind("hall", (3, 3), (6, 6)),
      kind("lounge", (8, 8), (10, 10)),
      kind("gym", (10, 10), (12, 12)),
    ],
    connections: [connection("gym", "hall")],
  }

  expect for_100_seeds(wishes, outline).all(outcome => outcome.is_complete())

  wishes.connections.push(connection("gym", "lounge"))
  expect for_100_seeds(wishes, outline).all(outcome => outcome.left_out.keys() == ["lounge"])

  wishes.connections.push(connection("lounge", "hall"))
  outcomes = for_100_seeds(wishes, outline)
  expect outcomes.all(outcome => not outcome.left_out.has("lounge"))
  expect complete_plans(outcomes) == 49
}

test "a hallway may be laid along the outer wall, unless the entrance is fixed" {
  set_time_limit(120s)
  outline = Outline.rectangle(51, 16)
  wishes = Wishes {
    kinds: [kind("hall", (2, 2), (49, 49)), kind("bed", (4, 4), (5, 5), 16)],
    connections: [connection("bed", "hall")],
  }

  free = for_100_seeds(wishes, outline)
  expect complete_plans(free) == 62
  expect free.all(outcome => outcome.left_out.is_empty())
  expect free.count(outcome => not outcome.missed.is_empty()) == 38

  fixed = for_100_seeds(wishes, outline.with_entrance(point(0, 7)))
  expect fixed.all(outcome => outcome.is_complete())
}

test "many hallways wall each other in, unless they're connected to each other" {
  set_time_limit(120s)
  var rng = random.new(each(0..20))
  var twin = copy rng
  outline = Outline.rectangle(300, 300)
  var wishes = Wishes {
    kinds: [kind("hall", (2, 2), (20, 30), 10), dead_end(beds(60))],
    connections: [connection("bed", "hall")],
  }

  expect floorplan.grow(wishes, outline, edit rng).left_out.has("bed")

  wishes.connections.push(connection("hall", "hall"))
  expect floorplan.grow(wishes, outline, edit twin).is_complete()
}
