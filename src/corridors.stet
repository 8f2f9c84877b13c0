// Routes corridors over free ground. They're one cell wide, and never break through a wall but by
// the door at each end.

import random { Rng }
import ./geometry { Direction, Point, Rect }
import ./plan { Opening, Passage, Plan }
import ./sites { Footprint, Site }

// A corridor to a new room is as near to a length in this range as it can be. A shorter one looks
// like a cupboard with two doors, and a longer one wastes ground.
const shortest_preferred = 3
const longest_preferred = 6

// The last cell of a route. The routes from one room are kept in a list, and previous is the index
// there of the route that's one cell shorter.
type Route { first: Opening, end: Point, heading: Direction, length: Int, previous: Int? }

// Finds a floor that a corridor from the host can lead to, preferring those of more worth.
internal fn to_new_room(
  plan: Plan,
  host: Rect,
  footprints: [Footprint],
  max_length: Size,
  edit rng: Rng,
  worth: fn(Rect) -> Int,
) -> Site? {
  routes = routes_from(plan, host, max_length, edit rng)
  preferred = rng.between(shortest_preferred, longest_preferred)
  ends = routes.sorted_by(route => (route.length - preferred).abs())
  for footprint in footprints {
    for route in ends {
      for last in route.ways_on() {
        floors = sites.floors_beyond(plan, last, footprint)
        if floors.is_empty() { continue }

        passage = route.passage(routes, last)
        clear = floors.filter(floor => not passage.corridor.any(at => floor.with_border().has(at)))
        if sites.best_floor(plan, clear, edit rng, worth) is some(floor) {
          return Site { floor, passage }
        }
      }
    }
  }

  none
}

// Finds the shortest corridor from a floor to any room that's wanted, and returns that room too.
internal fn to_placed_room(
  plan: Plan,
  from: Rect,
  max_length: Size,
  edit rng: Rng,
  is_wanted: fn(Int) -> Bool,
) -> (Int, Passage)? {
  routes = routes_from(plan, from, max_length, edit rng)
  for route in routes {
    for last in route.ways_on() {
      if plan.cell(last.ahead()) is :floor(room) and is_wanted(room) and plan.allows_door(last) {
        return (room, route.passage(routes, last))
      }
    }
  }

  none
}

// Returns a shortest route to each cell that a corridor could reach, nearest first.
fn routes_from(plan: Plan, floor: Rect, max_length: Size, edit rng: Rng) -> List<Route> {
  if max_length == 0 { return [] }

  var routes = Direction.all.flat_map(side => sites.exits(plan, floor, side)).map(first => {
    Route { first, end: first.ahead(), heading: first.direction, length: 1, previous: none }
  })

  rng.shuffle(edit routes)
  var seen = Set.of(routes.map(route => route.end)), index = 0
  while index < routes.size and routes[index].length < max_length {
    route = routes[index]
    for way in route.ways_on() {
      if seen.has(way.at) or not plan.has_space_for(Rect.of_cell(way.at)) { continue }
      seen.add(way.at)
      routes.push(Route {
        ..route,
        end: way.at,
        heading: way.direction,
        length: route.length + 1,
        previous: index,
      })
    }

    index += 1
  }

  routes
}

// Straight on comes first, which keeps corridors from zigzagging.
fn Route.ways_on(self) -> List<Opening> {
  right = @heading.clockwise()
  left = right.clockwise().clockwise()
  [@heading, right, left].map(direction => Opening { at: @end.step(direction), direction })
}

fn Route.passage(self, routes: [Route], last: Opening) -> Passage {
  var corridor: List<Point> = [@end], previous = @previous
  while previous is some(index) {
    corridor.push(routes[index].end)
    previous = routes[index].previous
  }

  corridor.reverse()
  Passage { first: @first, corridor, last }
}
