# floorplan
Grows grid floor plans for games, robot navigation tests and evacuation demos. You list kinds of rooms with their sizes, the connections that you require and an outline, and supply random numbers. The plan grows outward from its entrance, one room at a time, by shared doors or short corridors. You get back labeled cells, doors and the room graph, with any wishes that didn't fit.

Add it to your program with `stet add PATH/TO/THIS/FOLDER you/floorplan`, and then:

```stet
import random
import you/floorplan { Connection, Outline, RoomKind, Span, Wishes }

fn main() {
  wishes = Wishes {
    kinds: [
      RoomKind { name: "hall", width: Span(2, 3), length: Span(6, 9) },
      RoomKind { name: "lounge", width: Span(4, 6), length: Span(6, 8) },
      RoomKind { name: "bed", width: Span(3, 4), length: Span(4, 6), count: 3 },
    ],
    connections: [Connection { from: "lounge", to: "hall" }, Connection { from: "bed", to: "hall" }],
  }

  var rng = random.new(7)
  outcome = floorplan.grow(wishes, Outline.rectangle(24, 12), edit rng)
  Console.print(floorplan.draw(outcome.plan))
  for kind, count in outcome.left_out { Console.print("No space for {count} of kind {kind}") }
  for missed in outcome.missed { Console.print("Room {missed.room} has no link to a {missed.to}") }
}
```
```text
##################......
#    #    #      #......
#    #    #      #......
#bed #bed #      #......
#    #    #lounge#......
#    #    #      #......
#    #    #      #######
###+###+###      #     #
..#       +      # bed #
..# hall  ########     #
..#       +::::::+     #
..#E####################
```
`#` is a wall, `+` a door, `:` a corridor, `E` the entrance, `=` its approach and `.` unused ground. Call `grow` again with the same generator for another plan. demo/main.stet draws a house, an office and a dungeon: build it with `stet build demo/main.stet -o tmp/demo`, and run `tmp/demo 7`, with any seed.

## Exits, and the way out
To give that house two fire exits, and keep every cell within 15 steps of a way out, grow it like this:

```stet
var rng = random.new(7)
safer = Wishes { ..wishes, exits: 2, longest_walk: 15 }
outcome = floorplan.grow(safer, Outline.rectangle(24, 12), edit rng)
Console.print(floorplan.draw(outcome.plan))

steps = floorplan.steps_out(outcome.plan)
Console.print("The hall's walk is {steps.walk(0)} steps")  // It's 10.
```
```text
...##########...########
...#        #####      X
...#        +   # bed  #
...# lounge #   #      #
...#        #   +      #
===X        #   ########
...##########hal+      #
.....#      #   # bed  #
.....# bed  +   #      #
.....#      #   ########
.....#      #   #.......
.....#########E##.......
```
An exit, `X`, is a gap in a room's wall. Its path, `=`, runs straight over unused ground to the open air, and never to a closed courtyard. A path shares no cell or side with another, or with the entrance's approach.

| Field of `Wishes` | Default | What it sets |
|-|-|-|
| `exits` | 0 | How many exits to build, besides the entrance. |
| `exit_kinds` | `[]` | The names of the kinds of room that may have one. If it's empty, any may. A dead end never does. |
| `exit_spacing` | 10 | The fewest steps from a new exit's gap to the nearest way out that's already there. |
| `longest_walk` | none | The most steps from any cell of a room to a way out. A room that's over it is listed, and stays in the plan. |

Exits are chosen one by one, once the rooms and links are built. Each takes the place that's the most steps from a way out so far, and of those, the one with the shortest path. **Rooms aren't moved to make way for an exit,** so a hallway that's walled in by other rooms gets none. The search tries again while an exit is left out or a room is too far, but it never gives up a room or a connection for them.

`floorplan.steps_out(plan)` measures any plan, with or without exits. It visits every cell, so call it once and keep the result:
- `steps.from(point)` is the fewest steps to the entrance or an exit, going side to side over floors, doors and corridors. The gap itself is 0. It's none for any other cell, even an approach.
- `steps.walk(room)` is the most steps from any cell of a room's floor. It takes an index in `plan.rooms`.

## Dead ends
To keep people from walking through a kind of room, mark it with `is_dead_end: true`:

```stet
var rng = random.new(7)
suites = Wishes {
  kinds: [
    RoomKind { name: "hall", width: Span(2, 3), length: Span(6, 9) },
    RoomKind { name: "bed", width: Span(3, 4), length: Span(4, 6), count: 2 },
    RoomKind { name: "wc", width: Span(2, 2), length: Span(2, 3), count: 2, is_dead_end: true },
  ],
  connections: [Connection { from: "bed", to: "hall" }, Connection { from: "bed", to: "wc" }],
}

Console.print(floorplan.draw(floorplan.grow(suites, Outline.rectangle(20, 12), edit rng).plan))
```
```text
######..............
#    #..............
#    #..............
#bed ####...........
#    +  #...........
#    #wc#...........
#    #  ########....
#+#######      #....
#       + bed  #####
# hall  #      #wc #
E       #      +   #
####################
```
- A dead end has one link at most. A connection that would need a second is listed as missed, and a room that could only be attached to a dead end is left out. So if each bed needs a bath, ask for as many baths as beds.
- It waits for the kinds that it shares a connection with, even if they're later in the list, so that its link can make one.
- It never has an exit, even if it's in `exit_kinds`.
- The entrance leads into the first other kind that fits there. **If only a dead end fits, it gets the entrance,** and is the plan's only room.

Dead ends that come early in the list get their space first, unless they'd wall later rooms out of unused ground. Then they wait for those rooms, and where that isn't enough, some dead ends are left out instead. So an early wc still comes before a thousand cupboards. **This takes more than one attempt,** since the first keeps to the list. Allow at least 2 `attempts`, or 4 if the later rooms have to be reached by a corridor. With just 1, list the dead ends last.

Among hundreds of beds, a few may take a nook with no space for a bath, and be listed as missed.

## What you give it
- **Kinds.** A `Span` includes both its ends. Sizes are of the floor, without its walls, and a room may be turned either way. The entrance leads into the first kind that isn't a dead end, and earlier kinds get their space first, apart from dead ends that would wall the others in.
- **Connections.** `Connection { from: "bed", to: "hall" }` asks that each bed has its own door or corridor to some hall.
- **An outline,** which holds the walls too. Make it with `Outline.rectangle(width, height)`, `Outline.of(width, height, at => …)` or `Outline.parse(drawing)`, where `#` is inside, and `.` or a space is outside. To fix where people come in, put an `E` on the drawing's edge, or call `.with_entrance(point)`.
  - A fixed entrance is refused with `:entrance_leads_nowhere(point)` if not even a room of 1 by 1 could be entered from it, directly or by a straight approach, as on a rectangle's corner. If it's just your own rooms that are too large, it's accepted, and the plan is empty.
  - Only one piece of an outline is built on. A piece is a set of cells that are joined side to side, and not just at a corner. Unless you fix the entrance, it goes into the piece with the most cells, of those where the first room's kind fits at an entrance.
  - An entrance may still land in a small part behind a narrow neck, so that rooms are left out. In that case, fix it where you want it.
  - A fixed entrance may open onto a closed courtyard, even one of a single cell. That's how to draw the stairwell of an upper floor.
- **Options,** as a last argument if you want them:

| Field of `Options` | Default | What it sets |
|-|-|-|
| `max_corridor_length` | 12 | The most cells in a corridor. With 0, rooms only share doors. |
| `corridor_percent` | 0 | How often a corridor is tried before a shared door. With 0, there's only a corridor where no shared door will do. |
| `attempts` | 20 | How many plans may be grown in search of one that meets every wish. If any of them leaves a room out, the later attempts use smaller sizes, so to fill an outline with rooms of all sizes, use 1. |

`grow` fails with a `WishError` only if the list makes no sense, as when it names an unknown kind or has a negative number. Asking for too much is fine. A kind that's too large for the outline is left out, and the others get the plan that they'd have had with a count of 0 for it.

## What you get back
| In the `Outcome` | What it holds |
|-|-|
| `plan.cell(point)` | `:floor(room)`, `:corridor(link)`, `:door(door)`, `:wall`, `:entrance`, `:exit(exit)`, `:approach`, `:unused` or `:outside`. An exit's path is labeled `:approach` too. The numbers are indexes in the lists below. `is_walkable()` gives an occupancy grid of `plan.width` by `plan.height`. |
| `plan.rooms` | Each room's `kind` and `floor`, a `Rect` that doesn't include its `right` and `bottom`. |
| `plan.links` | The edges of the room graph: `from`, `to`, `first_door`, `last_door` and the cells of the `corridor`, which is empty for a shared door. |
| `plan.doors` | Where each door is `at`, the cells `behind` and `ahead` of it, and its `link`. |
| `plan.entrance` | The gap in the wall of room 0, or none if no room was placed. |
| `plan.exits` | The exits in the order they were chosen: each one's `room`, its `gap`, the direction `outward`, and the cells of its `path` from the gap to the outline's edge. |
| `left_out` | How many rooms of each kind didn't fit. |
| `missed` | The required connections that placed rooms lack. |
| `exits_left_out` | How many exits weren't built. |
| `too_far` | The rooms whose walk is over `longest_walk`, as indexes in rising order. |
| `is_complete()` | Whether those four show nothing. |

The search is greedy, so a wish that's left out may still have been possible. More attempts usually help. If rooms each need one of a later kind, as beds need baths, some attempts place them in pairs. The first never does, so allow at least 2 `attempts`. Pairs are tried once both kinds and all those before them have fitted. For a dead end, it's enough that the kinds before it have fitted. So where space is short, beds still come before baths.

If two attempts leave out the same rooms, as when a pool never fits beside the hall, later ones rearrange and pair the kinds that do fit, to make their connections. That takes at least 4 `attempts`. No kind is moved past one that got just some of its rooms, so list such a kind last.

A house takes about 0.3 ms, and one attempt fills a grid of 1,000 by 1,000 with 18,000 rooms in about 0.4 s. Adding 100 exits and measuring every cell takes about 0.1 s more. Rooms that are hundreds of cells across take up to about 0.05 s each, and 2,000 beds along ten such hallways take about 0.1 s more. Missing thousands of connections on such a grid adds up to about 1 s, even with a very large `max_corridor_length`. A list that can't be met uses every attempt, unless all that it lacks is a kind that's too large for the outline.

## Limits
- **Many hallways can wall each other in,** so that rooms which need one are left out or miss their link, even on open ground. Ask for the hallways to connect to each other, with `Connection { from: "hall", to: "hall" }`.
- **A hallway may be laid along the outer wall,** where one of its sides serves no room. Fix the entrance where you want the hallway to begin.
- **Rooms outrank connections,** so filling all the spare ground, as with a thousand cupboards, can cost a connection. Ask for no more of the filler than fits.
- **A kind that an earlier one waits for can take space ahead of its turn.** If a gym needs a lounge that's earlier in the list, and only the gym is connected to the hall, the lounge waits for the gym, and may then not fit. Connect the earlier kind to the hall too, or drop the connection between them.
- **A drawing gives one cell to each code point of a name,** so wide or combining characters bend its walls in a terminal. Use plain names for drawings, or draw from `plan.cell` yourself.

## What's proved, and what's tested
The claims are on `grow`, `steps_out` and `Plan`, and in proved.stet. They cover each call that returns or fails, and don't say that it can't panic or run forever.

**Proved:**
- `grow` refuses a wish list if, and only if, it makes no sense: two kinds have the same name, a name is unknown, or a size, a count, the spacing or the longest walk is impossible.
- A plan is only empty if no requested kind fits at an entrance, at its least size. No kind that fits there is passed over for a later one, and for this, dead ends come last.
- Unless you fix it, the entrance is in the largest piece of the outline where the first room's kind fits at an entrance. Finding the pieces and counting their cells is only tested.
- For each kind, the rooms placed and left out add up to exactly those requested. No room is of an unlisted kind, and `left_out` has no other names and no zeros.
- `missed` has exactly the connections of placed rooms that no link makes, and `is_complete()` is true if, and only if, every wish was met.
- There's one entrance, and a straight walk leads from outside the outline, over any approach and through it, into the first room. That the room lies just behind it is checked at run time.
- If you fixed the entrance, that walk crosses the outline's edge at your cell. Otherwise it starts in the open air, never in a closed courtyard, and the approach is at most two cells long.
- Every exit has its room's floor behind it and a wall on each hand, and its path runs straight to the open air.
- Whoever steps off an exit or its path, within the outline, is in that exit's room. So it opens no way between rooms.
- The exits built and left out add up to exactly those requested, and each is in a kind of room that may have one, and never in a dead end. That any are built, and that they keep `exit_spacing`, is only tested.
- The steps given for a cell are the fewest that lead to a way out, over floors, doors and corridors, and there's an answer whenever there's such a walk. A fixed entrance counts as a way out even if it opens onto a closed courtyard.
- A room's walk is the most steps from any cell of its floor.
- `too_far` has exactly the rooms with a cell that's over the longest walk, in order.
- `Outline.rectangle` holds just its own cells. `with_entrance` accepts just the cells on the edge from which a straight walk leads to a place for a room of 1 by 1, and leaves the shape alone.

**Checked at run time, and proved from those checks.** The search proposes each room, door and corridor, and that's checked on every call before it's built. So a bug in the search would be a panic, and not a plan that breaks these rules:
- Rooms never overlap, and the cells agree with the lists of rooms, doors and corridors.
- Every cell of every room can be reached from the entrance, without diagonal steps.
- A door has open floor on two opposite sides, and a wall on each hand.
- A corridor never cuts through a room or its walls. Each room and corridor is closed in by walls, doors, the entrance and exits.
- Every door is at an end of the link that it names, and a link leads only to its own two rooms. So there's no way between rooms within the plan that the room graph doesn't show.
- A dead end has at most one link, and only has the entrance if it's the only room. Whoever comes into one can only leave by the cell that they came from, so no walk passes through it.
- Nothing is built outside the outline.
- Every room has a size that its kind allows, and no corridor is longer than `max_corridor_length`.

**Only tested,** mostly on plans grown from random wishes and outlines:
- The search ends, doesn't panic, and meets every wish of a sample house and office. After the first room, no proof says that it places any more. The tests check that it leaves out no room, and misses no connection, that one more door or corridor would allow without giving a dead end a second link. It can still leave out rooms that would fit in another layout.
- On open ground, rooms that each need a small one of their own get it. If that's a dead end, they nearly always do.
- Early dead ends keep no later room from unused ground, unless that's a dead end too. None is given up where the first attempt left no such ground.
- A dead end waits for the kinds that it shares a connection with, and its link makes a connection if it could have shared a door with a room that would.
- No room is left out so that a later kind can have its space, unless an earlier kind waits for that one, or it's a dead end that would wall later rooms in. With a `corridor_percent` of 0, there's only a corridor where no shared door would have done.
- A kind that's too large for the outline never lowers the rank of the other kinds' plan, and one that never gets a place costs them no connection that's easy to make.
- Smaller sizes are tried in a tight outline, and a plan of a few rooms is quick whatever its options. So are thousands of rooms along long hallways, or with missed connections.
- The first room is set back no further than it has to be in its piece, and the best attempt is the one that's kept. The exception is an attempt that leaves the list's order and then lacks a room that it counted on, which can be dropped for a worse one.
- Each exit goes to the farthest place, with the shortest path, and apart from other paths. One is only left out if there's no place, or the spacing stops it. Exits and steps are compared with a slow model.
- Exits and a longest walk never cost a room or a connection. Without them, the first example's house has the same plans as before they were added. With or without them, it has the same plans as before dead ends were.
- A corridor is one cell wide and never branches.
- Two rooms have at most one link, a loop is only made for a required connection, and `missed` has no repeats.
- A refusal names the right fault.
- `Outline.of` and `Outline.parse` give the shape that you described. The proofs start from the outline's `has`.
- Plans are drawn correctly.
- The same random numbers give the same plan. The compiler also checks that `grow` uses no clock, file or other port.
