// What the steps of a plan should be, and why the search in steps.stet finds them.

part of steps

// Says whether this many steps, or fewer, can take someone from a cell to the entrance or an exit.
// They go side to side, over floors, doors and corridors.
pub spec fn leads_out(plan: Plan, at: Point, steps: Int) -> Bool {
  decreases steps

  if steps < 0 { return false }
  if is_way_out(plan, at) { return true }
  steps > 0
    and is_indoors(plan, at)
    and any next: Point { at.adjoins(next) and leads_out(plan, next, steps - 1) }
}

// Each cell has the fewest steps that lead out, or no answer if none do.
pub spec fn Steps.are_those_of(self, plan: Plan) -> Bool {
  @has_floors_of(plan) and every at: Point {
    every steps: Int {
      leads_out(plan, at, steps) == (@from(at) is some(fewest) and fewest <= steps)
    }
  }
}

spec fn Steps.has_floors_of(self, plan: Plan) -> Bool {
  @floors.size == plan.rooms.size and every i, room in plan.rooms { @floors[i] == room.floor }
}

spec fn is_way_out(plan: Plan, at: Point) -> Bool { plan.cell(at) is :entrance | :exit(_) }

spec fn is_indoors(plan: Plan, at: Point) -> Bool {
  plan.cell(at) is :floor(_) | :door(_) | :corridor(_)
}

// No count is too low.
spec fn Steps.can_be_walked(self, plan: Plan) -> Bool {
  every at: Point {
    if @from(at) is some(steps) { leads_out(plan, at, steps) }
  }
}

// Nothing would be gained by going on from this cell in this direction.
spec fn Steps.is_passed_on(self, plan: Plan, at: Point, way: Direction) -> Bool {
  every next: Point {
    if @from(at) is some(steps) and at.steps_to(next, way) == 1 and is_indoors(plan, next) {
      @from(next) is some(further) and further <= steps + 1
    }
  }
}

// The counts are right for the ways out that have been added.
spec fn Steps.are_settled(self, plan: Plan) -> Bool {
  @can_be_walked(plan) and every at: Point {
    every way: Direction { @is_passed_on(plan, at, way) }
  }
}

spec fn Steps.has_every_way_out(self, plan: Plan) -> Bool {
  every at: Point {
    if is_way_out(plan, at) { @from(at) == 0 }
  }
}

proof fn Steps.settled_are_fewest(self, plan: Plan) {
  require @has_floors_of(plan), @are_settled(plan), @has_every_way_out(plan)
  claim @are_those_of(plan)

  prove every at: Point {
    every steps: Int {
      if leads_out(plan, at, steps) { @from(at) is some(fewest) and fewest <= steps }
    }
  } by {
    @no_way_is_shorter(plan, at, steps)
  }

  prove every at: Point {
    every steps: Int {
      if @from(at) is some(fewest) and fewest <= steps { leads_out(plan, at, steps) }
    }
  } by {
    more_steps_lead_out(plan, at, @from(at) else 0, steps)
  }
}

// By induction along the way out.
proof fn Steps.no_way_is_shorter(self, plan: Plan, at: Point, steps: Int) {
  require @are_settled(plan), @has_every_way_out(plan), leads_out(plan, at, steps)
  claim @from(at) is some(fewest) and fewest <= steps
  decreases steps

  if not is_way_out(plan, at) {
    prove every next: Point {
      if at.adjoins(next) and leads_out(plan, next, steps - 1) {
        @from(at) is some(fewest) and fewest <= steps
      }
    } by {
      @no_way_is_shorter(plan, next, steps - 1)
    }
  }
}

proof fn more_steps_lead_out(plan: Plan, at: Point, steps: Int, more: Int) {
  require leads_out(plan, at, steps), steps <= more
  claim leads_out(plan, at, more)
  decreases steps

  if not is_way_out(plan, at) {
    prove every next: Point {
      if at.adjoins(next) and leads_out(plan, next, steps - 1) { leads_out(plan, at, more) }
    } by {
      more_steps_lead_out(plan, next, steps - 1, more - 1)
    }
  }
}
