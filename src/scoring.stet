// Judges how well a floor would sit among what's already built. It only steers the search, so a
// change here can make plans uglier, but can't break a rule.

import ./geometry { Direction, Point, Rect }
import ./grid { Cell }
import ./needs { Needs }
import ./plan { Plan }

// How deep the free ground beside a wall has to be for most rooms to fit there.
const useful_depth = 6

// A hub wants free ground along its walls, for the rooms that have yet to attach to it. Any other
// room wants to be snug, which is what makes a plan look like a building and not a heap of boxes.
internal fn score(plan: Plan, needs: Needs, kind: Int, floor: Rect) -> Int {
  is_hub = needs.is_hub(kind)
  Direction.all.sum(side => floor.edge(side).sum(at => {
    wall = at.step(side)
    beyond = plan.cell(wall.step(side))
    if beyond is :floor(room) and needs.is_hub(needs.kind_of(room)) { return -2 }
    if is_hub { return free_depth(plan, wall, side) }
    snugness(plan.cell(wall) is :wall, beyond, plan.cell(wall.step(side, 2)) is :unused)
  }))
}

// Scores one cell of wall. It's good to use a wall that already stands or to follow the outline,
// and bad to make a double wall or to leave a sliver of ground.
table snugness(is_shared: Bool, beyond: Cell, is_free_further_on: Bool) -> Int {
  true  | _        | _     => 2
  false | :outside | _     => 1
  false | :wall    | _     => -3
  false | _        | false => -1
  false | _        | true  => 0
}

fn free_depth(plan: Plan, wall: Point, outward: Direction) -> Int {
  var depth = 0
  while depth < useful_depth and plan.cell(wall.step(outward, depth + 1)) is :unused { depth += 1 }
  depth
}
