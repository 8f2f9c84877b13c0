// Why the flood in gates.stet reaches all of the open air, and nothing else.

part of outline

spec fn is_marked(is_seen: [List<Bool>], at: Point) -> Bool {
  0 <= at.y + 1 < is_seen.size
    and 0 <= at.x + 1 < is_seen[at.y + 1].size
    and is_seen[at.y + 1][at.x + 1]
}

// The flood has taken this step, and has found a gate or marked the cell.
spec fn Outline.is_tried(
  self,
  is_seen: [List<Bool>],
  gates: [Gate],
  from: Point,
  inward: Direction,
) -> Bool {
  every at: Point {
    if from.steps_to(at, inward) == 1 and @is_within_margin(at) {
      if @has(at) { gates.has(Gate { at, inward }) } else { is_marked(is_seen, at) }
    }
  }
}

spec fn Outline.is_within_margin(self, at: Point) -> Bool {
  -1 <= at.x <= @width and -1 <= at.y <= @height
}

spec fn Outline.is_flooded(self, is_seen: [List<Bool>], gates: [Gate]) -> Bool {
  is_marked(is_seen, Point { x: -1, y: -1 }) and every at: Point {
    every way: Direction {
      if is_marked(is_seen, at) { @is_tried(is_seen, gates, at, way) }
    }
  }
}

proof fn Outline.flood_finds_every_gate(self, is_seen: [List<Bool>], gates: [Gate]) {
  require @is_flooded(is_seen, gates)
  claim every gate: Gate {
    if @faces_open_air(gate) { gates.has(gate) }
  }

  prove every at: Point {
    every limit: StepLimit {
      if @is_within_margin(at) and @is_escaped_from(at, limit) { is_marked(is_seen, at) }
    }
  } by {
    @open_air_is_flooded(is_seen, gates, at, limit)
  }
}

// By induction along the way out.
proof fn Outline.open_air_is_flooded(
  self,
  is_seen: [List<Bool>],
  gates: [Gate],
  at: Point,
  limit: StepLimit,
) {
  require @is_flooded(is_seen, gates), @is_within_margin(at), @is_escaped_from(at, limit)
  claim is_marked(is_seen, at)
  decreases limit.steps

  if 0 <= at.x < @width and 0 <= at.y < @height {
    fewer = StepLimit { steps: limit.steps - 1 }
    prove every next: Point {
      if at.adjoins(next) and @is_escaped_from(next, fewer) { is_marked(is_seen, at) }
    } by {
      @open_air_is_flooded(is_seen, gates, next, fewer)
    }
  } else {
    @margin_is_flooded(is_seen, gates, at)
  }
}

// By induction along the margin, back to the corner where the flood began.
proof fn Outline.margin_is_flooded(self, is_seen: [List<Bool>], gates: [Gate], at: Point) {
  require @is_flooded(is_seen, gates), @is_within_margin(at)
  require not (0 <= at.x < @width and 0 <= at.y < @height)
  claim is_marked(is_seen, at)
  decreases at.x + at.y + 2

  if at != Point { x: -1, y: -1 } {
    before = if at.x >= 0 and (at.y == -1 or at.y == @height) {
      Point { ..at, x: at.x - 1 }
    } else {
      Point { ..at, y: at.y - 1 }
    }

    @margin_is_flooded(is_seen, gates, before)
  }
}

internal spec fn Outline.faces_open_air(self, gate: Gate) -> Bool {
  @has(gate.at) and any outside: Point {
    outside.steps_to(gate.at, gate.inward) == 1 and @is_open_air(outside)
  }
}

proof fn Outline.open_air_spreads(self, from: Point, to: Point) {
  require @is_open_air(from), to.adjoins(from), not @has(to)
  claim @is_open_air(to)

  prove every limit: StepLimit {
    if limit.steps >= 0 and @is_escaped_from(from, limit) { @is_open_air(to) }
  } by {
    prove @is_escaped_from(to, StepLimit { steps: limit.steps + 1 })
  }
}
