// Routes corridors over free ground. They're one cell wide, and never break through a wall but by
// the door at each end.

import random { Rng }
import ./geometry { Direction, Point, Rect }
import ./needs { Needs }
import ./plan { Opening, Passage, Plan }
import ./sites { Footprint, Search, Site }

// A corridor to a new room is as near to a length in this range as it can be. A shorter one looks
// like a cupboard with two doors, and a longer one wastes ground.
const shortest_preferred = 3
const longest_preferred = 6

// Trying a route costs about as much as looking at this many cells.
const cells_per_route = 50

// The last cell of a route. previous is the index of the route that's one cell shorter.
type Route { first: Opening, end: Point, heading: Direction, length: Int, previous: Int? }

// A shortest route to each cell that a corridor could reach, nearest first. They're only worked out
// as they're asked for, since a long corridor could reach all the free ground.
type Routes {
  plan: read Plan,
  max_length: Size,
  found: List<Route>,
  reached: Set<Point>,

  // How many of those that were found have been followed a step further.
  followed: Size = 0,
}

// Finds a floor that a corridor from this part of the host's floor can lead to.
internal fn to_new_room(
  search: Search,
  host: Int,
  from: Rect,
  max_length: Size,
  edit rng: Rng,
) -> Site? {
  plan = search.plan
  var routes = routes_from(plan, from, max_length, edit rng)
  preferred = rng.between(shortest_preferred, longest_preferred)

  // The routes after these are in the right order already.
  near = routes.shorter_than(2 * preferred).sorted_by(route => (route.length - preferred).abs())
  for footprint in search.footprints {
    var index = 0
    while (near.get(index) else routes.get(index)) is some(route) {
      if site_beyond(search, routes, route, footprint, host, edit rng) is some(site) { return site }
      if index == patience(plan) and not has_space_anywhere(plan, footprint) { break }
      index += 1
    }
  }

  none
}

fn site_beyond(
  search: Search,
  routes: Routes,
  route: Route,
  footprint: Footprint,
  host: Int,
  edit rng: Rng,
) -> Site? {
  for last in route.ways_on() {
    floors = search.floors_beyond(last, footprint)
    if floors.is_empty() { continue }

    passage = routes.passage(route, last)
    clear = floors.filter(floor => passage.avoids(floor))
    if search.best_floor(clear, host, edit rng) is some(floor) { return Site { floor, passage } }
  }

  none
}

// Finds the shortest corridor from a room to another that would meet a need, and returns that room
// too.
internal fn to_placed_room(
  plan: Plan,
  needs: Needs,
  from: Int,
  max_length: Size,
  edit rng: Rng,
) -> (Int, Passage)? {
  if not needs.may_want_link(from) { return none }

  var routes = routes_from(plan, plan.rooms[from].floor, max_length, edit rng), index = 0
  while routes.get(index) is some(route) {
    for last in route.ways_on() {
      :floor(to) = plan.cell(last.ahead()) else continue
      if needs.wants_link(from, to) and plan.allows_door(last) {
        return (to, routes.passage(route, last))
      }
    }

    if index == patience(plan) and routes.are_cut_off(wanted_exits(plan, needs, from)) { break }
    index += 1
  }

  none
}

// How many routes a search tries before it's worth a pass over the whole plan, to see whether
// there's anything to find.
fn patience(plan: Plan) -> Int { plan.width * plan.height / cells_per_route }

// Returns the exits of all the rooms that this one wants a link to.
fn wanted_exits(plan: Plan, needs: Needs, from: Int) -> List<Opening> {
  var exits = List<Opening>()
  for to in 0..plan.rooms.size {
    if needs.wants_link(from, to) { exits.append(exits_of(plan, plan.rooms[to].floor)) }
  }

  exits
}

// Says whether a floor of this size would fit on the unused ground, however far off.
fn has_space_anywhere(plan: Plan, footprint: Footprint) -> Bool {
  footprint.turns().any(((width, height)) => {
    // For each column, how many of the latest rows had a wide enough run of unused cells end there.
    var depths = List.filled(plan.width, 0)
    for y in 0..plan.height {
      var run = 0
      for x in 0..plan.width {
        run = if plan.cell(Point { x, y }) is :unused { run + 1 } else { 0 }
        depths[x] = if run >= width { depths[x] + 1 } else { 0 }
        if depths[x] >= height { return true }
      }
    }

    false
  })
}

fn routes_from(plan: Plan, floor: Rect, max_length: Size, edit rng: Rng) -> Routes {
  if max_length == 0 { return Routes.new(plan, [], max_length) }

  var exits = exits_of(plan, floor)
  rng.shuffle(edit exits)
  Routes.new(plan, exits, max_length)
}

fn exits_of(plan: Plan, floor: Rect) -> List<Opening> {
  Direction.all.flat_map(side => sites.exits(plan, floor, side))
}

fn Routes.new(plan: Plan, exits: [Opening], max_length: Size) -> Routes {
  found = exits.map(first => {
    Route { first, end: first.ahead(), heading: first.direction, length: 1, previous: none }
  })

  Routes { plan, max_length, reached: Set.of(found.map(route => route.end)), found }
}

fn Routes.get(edit self, index: Int) -> Route? {
  while index >= @found.size and @followed < @found.size { @follow_next() }
  @found.get(index)
}

fn Routes.shorter_than(edit self, length: Int) -> List<Route> {
  var routes = List<Route>()
  while @get(routes.size) is some(route) and route.length < length { routes.push(route) }
  routes
}

// Says whether these exits only lead to small patches of ground that the routes haven't reached. If
// so, they never will.
fn Routes.are_cut_off(self, exits: [Opening]) -> Bool {
  var back = Routes.new(@plan, exits, @max_length)
  back.get(patience(@plan)) is none and not back.reached.has_any(@reached)
}

fn Routes.follow_next(edit self) {
  previous = @followed
  route = @found[previous]
  @followed += 1
  if route.length == @max_length { return }

  for way in route.ways_on() {
    if @reached.has(way.at) or not @plan.has_space_for(Rect.of_cell(way.at)) { continue }
    @reached.add(way.at)
    @found.push(Route {
      ..route,
      end: way.at,
      heading: way.direction,
      length: route.length + 1,
      previous,
    })
  }
}

fn Routes.passage(self, route: Route, last: Opening) -> Passage {
  var corridor: List<Point> = [route.end], previous = route.previous
  while previous is some(index) {
    corridor.push(@found[index].end)
    previous = @found[index].previous
  }

  corridor.reverse()
  Passage { first: route.first, corridor, last }
}

// Straight on comes first, which keeps corridors from zigzagging.
fn Route.ways_on(self) -> List<Opening> {
  right = @heading.clockwise()
  left = right.opposite()
  [@heading, right, left].map(direction => Opening { at: @end.step(direction), direction })
}
