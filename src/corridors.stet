// Routes corridors over free ground. They're one cell wide, and never break through a wall but by
// the door at each end.

import random { Rng }
import ./geometry { Direction, Point, Rect }
import ./needs { Needs }
import ./plan { Opening, Passage, Plan }
import ./sites { Footprint, Search, Site }

// A corridor to a new room is as near to a length in this range as it can be. A shorter one looks
// like a cupboard with two doors, and a longer one wastes ground.
const shortest_preferred = 3
const longest_preferred = 6

// Trying a route costs about as much as looking at this many cells.
const cells_per_route = 50

// It costs about as much as seeing whether this many rooms are in range, too.
const rooms_per_route = 32

// Most searches for a placed room have found it within this many routes, if they ever do.
const fewest_routes_tried = 32

// The last cell of a route. previous is the index of the route that's one cell shorter.
type Route { first: Opening, end: Point, heading: Direction, length: Int, previous: Int? }

// A shortest route to each cell that a corridor could reach, nearest first. They're only worked out
// as they're asked for, since a long corridor could reach all the free ground.
type Routes {
  plan: read Plan,
  max_length: Size,
  found: List<Route>,
  reached: Set<Point>,

  // How many of those that were found have been followed a step further.
  followed: Size = 0,
}

// For each placed room, an area that holds every cell that a corridor from it could reach. Free
// ground only ever shrinks, so what one search finds out spares the later ones.
internal type Ranges { max_length: Size, areas: List<Rect> = [] }

// Finds a floor that a corridor from this part of the host's floor can lead to.
internal fn to_new_room(
  search: Search,
  host: Int,
  from: Rect,
  max_length: Size,
  edit rng: Rng,
) -> Site? {
  plan = search.plan
  var routes = routes_from(plan, from, max_length, edit rng)
  preferred = rng.between(shortest_preferred, longest_preferred)

  // The routes after these are in the right order already.
  near = routes.shorter_than(2 * preferred).sorted_by(route => (route.length - preferred).abs())
  for footprint in search.footprints {
    var index = 0
    while (near.get(index) else routes.get(index)) is some(route) {
      if site_beyond(search, routes, route, footprint, host, edit rng) is some(site) { return site }
      if index == patience(plan) and not has_space_anywhere(plan, footprint) { break }
      index += 1
    }
  }

  none
}

fn site_beyond(
  search: Search,
  routes: Routes,
  route: Route,
  footprint: Footprint,
  host: Int,
  edit rng: Rng,
) -> Site? {
  for last in route.ways_on() {
    floors = search.floors_beyond(last, footprint)
    if floors.is_empty() { continue }

    passage = routes.passage(route, last)
    clear = floors.filter(floor => passage.avoids(floor))
    if search.best_floor(clear, host, edit rng) is some(floor) { return Site { floor, passage } }
  }

  none
}

// Says whether a corridor from one of these openings could lead to space for a room of this size.
// Both keep clear of a floor that isn't built yet, if there is one.
internal fn lead_to_space(
  search: Search,
  size: Footprint,
  starts: [Opening],
  max_length: Size,
  unbuilt: Rect? = none,
) -> Bool {
  if max_length == 0 { return false }

  (plan, taken) = (search.plan, unbuilt?.with_border())
  var routes = Routes.new(plan, starts, max_length), index = 0
  if taken is some(walls) {
    routes.reached.extend(Direction.all.flat_map(side => walls.edge(side)))
  }

  while routes.get(index) is some(route) {
    for last in route.ways_on() {
      if search.floors_beyond(last, size).any(floor => taken?.overlaps(floor) != true) {
        return true
      }
    }

    if index == patience(plan) and not has_space_anywhere(plan, size) { break }
    index += 1
  }

  false
}

// Finds the shortest corridor from a room to another that would meet a need, and returns that room
// too.
internal fn to_placed_room(
  plan: Plan,
  needs: Needs,
  edit ranges: Ranges,
  from: Int,
  edit rng: Rng,
) -> (Int, Passage)? {
  if not needs.may_want_link(from) { return none }

  var routes = routes_from(plan, plan.rooms[from].floor, ranges.max_length, edit rng), index = 0

  // The rooms that it wants may be far off or walled in. Asking that costs about as much as the
  // routes that were tried so far, so it's asked each time that they've doubled.
  var next_check = fewest_routes_tried + needs.count_wanted_by(from) / rooms_per_route
  while routes.get(index) is some(route) {
    for last in route.ways_on() {
      :floor(to) = plan.cell(last.ahead()) else continue
      if needs.wants_link(from, to) and plan.allows_door(last) {
        return (to, routes.passage(route, last))
      }
    }

    if index == next_check {
      if ranges.are_cut_off(plan, from, needs.wanted_by(from), index) { break }
      next_check *= 2
    }

    index += 1
  }

  none
}

internal fn Ranges.new(max_length: Size) -> Ranges { Ranges { max_length } }

internal fn Ranges.add_room(edit self, floor: Rect) {
  @areas.push(floor.with_margin(@max_length + 1))
}

// Says whether no corridor could join a room to any of the others. It searches back from each one
// that's in range, and says no if that takes more than this many routes.
fn Ranges.are_cut_off(edit self, plan: Plan, room: Int, others: [Int], most_routes: Int) -> Bool {
  floor = plan.rooms[room].floor
  for other in others {
    if not @areas[other].overlaps(floor.with_margin(2)) { continue }

    far = plan.rooms[other].floor
    if far.width() + far.height() > most_routes { return false }
    var back = Routes.new(plan, starts_around(plan, far), @max_length)
    if back.get(most_routes) is not none { return false }

    @areas[other] = far
    for route in back.found { @areas[other] = @areas[other].including(route.end) }
    if starts_around(plan, floor).any(start => back.reached.has(start.ahead())) { return false }
  }

  true
}

// How many routes a search tries before it's worth a pass over the whole plan, to see whether
// there's anything to find.
fn patience(plan: Plan) -> Int { plan.width * plan.height / cells_per_route }

// Says whether a floor of this size would fit on the unused ground, however far off.
internal fn has_space_anywhere(plan: Plan, footprint: Footprint) -> Bool {
  footprint.orientations().any(((width, height)) => {
    // For each column, how many of the latest rows had a wide enough run of unused cells end there.
    var depths = List.filled(plan.width, 0)
    for y in 0..plan.height {
      var run = 0
      for x in 0..plan.width {
        run = if plan.cell(Point { x, y }) is :unused { run + 1 } else { 0 }
        depths[x] = if run >= width { depths[x] + 1 } else { 0 }
        if depths[x] >= height { return true }
      }
    }

    false
  })
}

fn routes_from(plan: Plan, floor: Rect, max_length: Size, edit rng: Rng) -> Routes {
  if max_length == 0 { return Routes.new(plan, [], max_length) }

  var starts = starts_around(plan, floor)
  rng.shuffle(edit starts)
  Routes.new(plan, starts, max_length)
}

// Returns the places in a floor's walls where a corridor could start.
internal fn starts_around(plan: Plan, floor: Rect) -> List<Opening> {
  Direction.all.flat_map(side => sites.free_openings(plan, floor, side))
}

fn Routes.new(plan: Plan, starts: [Opening], max_length: Size) -> Routes {
  found = starts.map(first => {
    Route { first, end: first.ahead(), heading: first.direction, length: 1, previous: none }
  })

  Routes { plan, max_length, reached: Set.of(found.map(route => route.end)), found }
}

fn Routes.get(edit self, index: Int) -> Route? {
  while index >= @found.size and @followed < @found.size { @follow_next() }
  @found.get(index)
}

fn Routes.shorter_than(edit self, length: Int) -> List<Route> {
  var routes = List<Route>()
  while @get(routes.size) is some(route) and route.length < length { routes.push(route) }
  routes
}

fn Routes.follow_next(edit self) {
  previous = @followed
  route = @found[previous]
  @followed += 1
  if route.length == @max_length { return }

  for way in route.ways_on() {
    if @reached.has(way.at) or not @plan.has_space_for(Rect.of_cell(way.at)) { continue }
    @reached.add(way.at)
    @found.push(Route {
      ..route,
      end: way.at,
      heading: way.direction,
      length: route.length + 1,
      previous,
    })
  }
}

fn Routes.passage(self, route: Route, last: Opening) -> Passage {
  var corridor: List<Point> = [route.end], previous = route.previous
  while previous is some(index) {
    corridor.push(@found[index].end)
    previous = @found[index].previous
  }

  corridor.reverse()
  Passage { first: route.first, corridor, last }
}

// Straight on comes first, which keeps corridors from zigzagging.
fn Route.ways_on(self) -> List<Opening> {
  right = @heading.clockwise()
  left = right.opposite()
  [@heading, right, left].map(direction => Opening { at: @end.step(direction), direction })
}
