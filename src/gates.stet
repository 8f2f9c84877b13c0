// Finds the places where people may cross an outline's edge.

part of outline

// A cell on the outline's edge, and the way that someone faces as they come in there.
internal data Gate { at: Point, inward: Direction }

// Says whether people may come in by stepping from outside onto this cell.
pub spec fn Outline.opens_at(self, at: Point, inward: Direction) -> Bool {
  @has(at) and any outside: Point {
    outside.steps_to(at, inward) == 1 and match @entrance {
      some(fixed) => at == fixed and not @has(outside)
      none => @is_open_air(outside)
    }
  }
}

// Says whether someone who steps from outside onto this cell, and walks straight on, comes to a
// place for a room of 1 by 1 before they're outside again. Any larger room has such a place just
// behind its entrance.
pub spec fn Outline.leads_to_room(self, at: Point, inward: Direction) -> Bool {
  (any outside: Point { outside.steps_to(at, inward) == 1 and not @has(outside) })
    and any floor: Point { @walks_to(at, floor, inward) and @has_all_around(floor) }
}

spec fn Outline.walks_to(self, from: Point, to: Point, way: Direction) -> Bool {
  distance = from.steps_to(to, way) else return false
  distance >= 1 and every at: Point {
    if from.steps_to(at, way) is some(steps) and 0 <= steps < distance { @has(at) }
  }
}

spec fn Outline.has_all_around(self, floor: Point) -> Bool {
  every at: Point {
    if floor.touches(at) { @has(at) }
  }
}

// Says whether someone here could walk off the grid without ever stepping inside the outline.
pub spec fn Outline.is_open_air(self, at: Point) -> Bool {
  not @has(at) and any limit: StepLimit { limit.steps >= 0 and @is_escaped_from(at, limit) }
}

// The most steps that a walk off the grid may take.
spec data StepLimit { steps: Int }

spec fn Outline.is_escaped_from(self, at: Point, limit: StepLimit) -> Bool {
  decreases limit.steps

  if @has(at) { return false }
  if not (0 <= at.x < @width and 0 <= at.y < @height) { return true }
  limit.steps > 0 and any next: Point {
    at.adjoins(next) and @is_escaped_from(next, StepLimit { steps: limit.steps - 1 })
  }
}

// Returns the ways in. Unless the entrance is fixed, that's all of the edge that faces the open
// air, since an entrance from a closed courtyard would be no way out of the building.
internal fn Outline.gates(self) -> List<Gate> {
  claim every gate: Gate { result.has(gate) == @opens_at(gate.at, gate.inward) }

  if @entrance is some(at) { @gates_at(at) } else { @gates_from_open_air() }
}

fn Outline.gates_at(self, at: Point) -> List<Gate> {
  Direction.all.filter(inward => not @has(at.step(inward, -1))).map(inward => Gate { at, inward })
}

// Walks straight in from a gate, looking for a floor of one cell whose walls are inside too.
fn Outline.has_space_behind(self, gate: Gate) -> Bool {
  claim result == any floor: Point {
    @walks_to(gate.at, floor, gate.inward) and @has_all_around(floor)
  }

  var at = gate.at, distance: Size = 0
  while @has(at) {
    invariant gate.at.steps_to(at, gate.inward) == distance
    invariant every passed: Point {
      if gate.at.steps_to(passed, gate.inward) is some(steps) {
        (if 0 <= steps < distance { @has(passed) })
          and if 1 <= steps <= distance { not @has_all_around(passed) }
      }
    }

    at = at.step(gate.inward)
    distance += 1
    if @surrounds(at) { return true }
  }

  false
}

fn Outline.surrounds(self, at: Point) -> Bool {
  claim result == @has_all_around(at)

  [-1, 0, 1].all(dy => [-1, 0, 1].all(dx => @has(Point { x: at.x + dx, y: at.y + dy })))
}

// Floods the outside, starting from a margin around the grid.
internal fn Outline.gates_from_open_air(self) -> List<Gate> {
  claim every gate in result { @faces_open_air(gate) }
  claim every gate: Gate {
    if @faces_open_air(gate) { result.has(gate) }
  }

  bounds = Rect { left: 0, top: 0, right: @width, bottom: @height }.with_border()
  corner = Point { x: -1, y: -1 }
  var is_seen = List.filled(@height + 2, List.filled(@width + 2, false))
  var pending: List<Point> = [corner], gates = List<Gate>()
  is_seen[0][0] = true
  while pending.pop() is some(outside) {
    invariant is_seen.size == @height + 2 and every row in is_seen { row.size == @width + 2 }
    invariant is_marked(is_seen, corner)
    invariant every at: Point {
      every way: Direction {
        if is_marked(is_seen, at) and not pending.has(at) { @is_tried(is_seen, gates, at, way) }
      }
    }

    invariant every at in pending { @is_open_air(at) }
    invariant every gate in gates { @faces_open_air(gate) }

    for index, inward in Direction.all {
      invariant is_seen.size == @height + 2 and every row in is_seen { row.size == @width + 2 }
      invariant is_marked(is_seen, corner)
      invariant every at: Point {
        every way: Direction {
          if is_marked(is_seen, at)
              and not pending.has(at)
              and (at != outside or Int(way) < index) {
            @is_tried(is_seen, gates, at, way)
          }
        }
      }

      invariant every at in pending { @is_open_air(at) }
      invariant every gate in gates { @faces_open_air(gate) }

      at = outside.step(inward)
      if @has(at) {
        gates.push(Gate { at, inward })
      } else if bounds.has(at) and not is_seen[at.y + 1][at.x + 1] {
        proof @open_air_spreads(outside, at)
        is_seen[at.y + 1][at.x + 1] = true
        pending.push(at)
      }
    }
  }

  proof @flood_finds_every_gate(is_seen, gates)
  gates
}
