// Routes corridors over free ground. They're one cell wide, and never break through a wall but by
// the door at each end.

import random { Rng }
import ./geometry { Direction, Point, Rect }
import ./needs { Needs }
import ./plan { Opening, Passage, Plan }
import ./sites { Search, Site }

// A corridor to a new room is as near to a length in this range as it can be. A shorter one looks
// like a cupboard with two doors, and a longer one wastes ground.
const shortest_preferred = 3
const longest_preferred = 6

// The last cell of a route. The routes from one room are kept in a list, and previous is the index
// there of the route that's one cell shorter.
type Route { first: Opening, end: Point, heading: Direction, length: Int, previous: Int? }

// Finds a floor that a corridor from the host can lead to.
internal fn to_new_room(search: Search, host: Int, max_length: Size, edit rng: Rng) -> Site? {
  plan = search.plan
  routes = routes_from(plan, plan.rooms[host].floor, max_length, edit rng)
  preferred = rng.between(shortest_preferred, longest_preferred)
  ends = routes.sorted_by(route => (route.length - preferred).abs())
  for footprint in search.footprints {
    for route in ends {
      for last in route.ways_on() {
        floors = search.floors_beyond(last, footprint)
        if floors.is_empty() { continue }

        passage = route.passage(routes, last)
        clear = floors.filter(floor => passage.avoids(floor))
        if search.best_floor(clear, host, edit rng) is some(floor) {
          return Site { floor, passage }
        }
      }
    }
  }

  none
}

// Finds the shortest corridor from a room to another that would meet a need, and returns that room
// too.
internal fn to_placed_room(
  plan: Plan,
  needs: Needs,
  from: Int,
  max_length: Size,
  edit rng: Rng,
) -> (Int, Passage)? {
  if not needs.may_want_link(from) { return none }

  routes = routes_from(plan, plan.rooms[from].floor, max_length, edit rng)
  for route in routes {
    for last in route.ways_on() {
      :floor(to) = plan.cell(last.ahead()) else continue
      if needs.wants_link(from, to) and plan.allows_door(last) {
        return (to, route.passage(routes, last))
      }
    }
  }

  none
}

// Returns a shortest route to each cell that a corridor could reach, nearest first.
fn routes_from(plan: Plan, floor: Rect, max_length: Size, edit rng: Rng) -> List<Route> {
  if max_length == 0 { return [] }

  var routes = Direction.all.flat_map(side => sites.exits(plan, floor, side)).map(first => {
    Route { first, end: first.ahead(), heading: first.direction, length: 1, previous: none }
  })

  rng.shuffle(edit routes)
  var seen = Set.of(routes.map(route => route.end)), index = 0
  while index < routes.size and routes[index].length < max_length {
    route = routes[index]
    for way in route.ways_on() {
      if seen.has(way.at) or not plan.has_space_for(Rect.of_cell(way.at)) { continue }
      seen.add(way.at)
      routes.push(Route {
        ..route,
        end: way.at,
        heading: way.direction,
        length: route.length + 1,
        previous: index,
      })
    }

    index += 1
  }

  routes
}

// Straight on comes first, which keeps corridors from zigzagging.
fn Route.ways_on(self) -> List<Opening> {
  right = @heading.clockwise()
  left = right.opposite()
  [@heading, right, left].map(direction => Opening { at: @end.step(direction), direction })
}

fn Route.passage(self, routes: [Route], last: Opening) -> Passage {
  var corridor: List<Point> = [@end], previous = @previous
  while previous is some(index) {
    corridor.push(routes[index].end)
    previous = routes[index].previous
  }

  corridor.reverse()
  Passage { first: @first, corridor, last }
}
