# floorplan
This package grows floor plans on a grid, for games, robot navigation tests and evacuation demos. You give it a wish list of rooms and connections, an outline to stay within, and random numbers. It grows the plan outward from an entrance, one room at a time, and joins the rooms by shared doors or short corridors. You get back labeled cells, doors and the room graph, along with any wishes that didn't fit.

## Growing a plan
Add the package to your program with `stet add PATH/TO/THIS/FOLDER you/floorplan`. This program asks for a hall, a lounge and three beds, and for each of the others to open onto the hall:

```stet
import random
import you/floorplan { Connection, Outline, RoomKind, Span, Wishes }

fn main() {
  wishes = Wishes {
    kinds: [
      RoomKind { name: "hall", width: Span(2, 3), length: Span(6, 9) },
      RoomKind { name: "lounge", width: Span(4, 6), length: Span(6, 8) },
      RoomKind { name: "bed", width: Span(3, 4), length: Span(4, 6), count: 3 },
    ],
    connections: [Connection { from: "lounge", to: "hall" }, Connection { from: "bed", to: "hall" }],
  }

  var rng = random.new(7)
  outcome = floorplan.grow(wishes, Outline.rectangle(24, 12), edit rng)
  Console.print(floorplan.draw(outcome.plan))
  for kind, count in outcome.left_out { Console.print("No space for {count} of kind {kind}") }
  for missed in outcome.missed { Console.print("Room {missed.room} has no link to a {missed.to}") }
}
```
```text
##################......
#    #    #      #......
#    #    #      #......
#bed #bed #      #......
#    #    #lounge#......
#    #    #      #......
#    #    #      #######
###+###+###      #     #
..#       +      # bed #
..# hall  ########     #
..#       +::::::+     #
..#E####################
```
In a drawing, `#` is a wall, `+` a door, `:` a corridor, `E` the entrance and `.` unused ground. An `X` is an exit, and `=` is ground that's kept clear on the way to an entrance or an exit.

Call `grow` again with the same generator for another plan. To see a house, an office and a dungeon, run `stet build demo/main.stet -o tmp/demo`, and then `tmp/demo 7`, with any seed.

## What you give it
### The wish list
A `RoomKind` has a name, a width, a length and a `count`, which is 1 unless you set it. The sizes are of the floor, without its walls. A `Span` includes both its ends, and a room may be turned either way. For a hallway that many rooms open onto, ask for a long, thin kind of room.

The order of the kinds matters. The entrance leads into the first kind that fits there, and earlier kinds get their space first, unless they have to wait for a kind that they're connected to.

`Connection { from: "bed", to: "hall" }` asks that each bed has its own door or corridor to some hall.

`grow` fails with a `WishError` only if the list makes no sense. That's when two kinds have the same name, a name is unknown, or a number is impossible. Asking for too much is fine. A kind that's too large for the outline is left out, and the others get the plan that they'd have had with a count of 0 for it.

### The outline
The outline holds the walls as well as the floors. Make one with `Outline.rectangle(width, height)`, `Outline.of(width, height, at => …)` or `Outline.parse(drawing)`, where `#` is inside, and `.` or a space is outside.

Only one piece of an outline is built on. A piece is a set of cells that are joined side to side, and not just at a corner. Unless you fix the entrance, it faces the open air, in the largest piece where the first room's kind fits at an entrance.

To fix the entrance, put an `E` on the drawing's edge, or call `.with_entrance(point)`. It may open onto a closed courtyard, even one of a single cell, which is how to draw the stairwell of an upper floor. It's refused with `:entrance_leads_nowhere(point)` if not even a room of 1 by 1 could be entered by walking straight in, as on a rectangle's corner. If it's just your own rooms that are too large, it's accepted, and the plan is empty.

### The options
`grow` takes `Options` as a last argument, if you want them.

| Field of `Options` | Default | What it sets |
|-|-|-|
| `max_corridor_length` | 12 | The most cells in a corridor. With 0, rooms only share doors. |
| `corridor_percent` | 0 | How often a corridor is tried before a shared door. With 0, there's only a corridor where no shared door will do. |
| `attempts` | 20 | How many plans may be grown in search of one that meets every wish. The best is kept. |

## What you get back
| In the `Outcome` | What it holds |
|-|-|
| `plan.cell(point)` | `:floor(room)`, `:corridor(link)`, `:door(door)`, `:wall`, `:entrance`, `:exit(exit)`, `:approach`, `:unused` or `:outside`. An exit's path counts as an approach. The numbers are indexes in the lists below. `is_walkable()` gives an occupancy grid of `plan.width` by `plan.height`. |
| `plan.rooms` | Each room's `kind` and `floor`, a `Rect` that doesn't include its `right` and `bottom`. |
| `plan.links` | The edges of the room graph: `from`, `to`, `first_door`, `last_door` and the cells of the `corridor`, which is empty for a shared door. |
| `plan.doors` | Where each door is `at`, the cells `behind` and `ahead` of it, and its `link`. |
| `plan.entrance` | The gap in the wall of room 0, or none if no room was placed. |
| `plan.exits` | The exits in the order they were chosen: each one's `room`, its `gap`, the direction `outward`, and the cells of its `path` from the gap to the outline's edge. |
| `left_out` | How many rooms of each kind didn't fit. |
| `missed` | The required connections that placed rooms lack. Such a room stays in the plan. |
| `exits_left_out` | How many exits weren't built. |
| `too_far` | The rooms whose walk is over `longest_walk`, as indexes in rising order. They stay in the plan too. |
| `is_complete()` | Whether those four show nothing. |

`floorplan.steps_out(plan)` measures the way out of any plan. It visits every cell, so call it once and keep the result.
- `steps.from(point)` is the fewest steps to the entrance or an exit, going side to side over floors, doors and corridors. The gap itself is 0. Any other cell has none, even an approach.
- `steps.walk(room)` is the most steps from any cell of a room's floor. It takes an index in `plan.rooms`.

## Fire exits
To give the house two exits, and keep every cell within 15 steps of a way out, add these lines to `main`:

```stet
rng = random.new(7)
safer = Wishes { ..wishes, exits: 2, longest_walk: 15 }
plan = floorplan.grow(safer, Outline.rectangle(24, 12), edit rng).plan
Console.print(floorplan.draw(plan))

steps = floorplan.steps_out(plan)
Console.print("The hall's walk is {steps.walk(0)} steps")  // It's 10.
```
```text
...##########...########
...#        #####      X
...#        +   # bed  #
...# lounge #   #      #
...#        #   +      #
===X        #   ########
...##########hal+      #
.....#      #   # bed  #
.....# bed  +   #      #
.....#      #   ########
.....#      #   #.......
.....#########E##.......
```
An exit is a gap in a room's wall, with a straight path over unused ground to the open air. A path shares no cell or side with another, or with the entrance's approach. Exits are chosen one by one, once the rooms and links are built. Each takes the place that's the most steps from a way out so far, and of those, the one with the shortest path. The search tries again while an exit is left out or a room is too far, but never gives up a room or a connection for them.

| Field of `Wishes` | Default | What it sets |
|-|-|-|
| `exits` | 0 | How many exits to build, besides the entrance. |
| `exit_kinds` | `[]` | The names of the kinds of room that may have one. If it's empty, any may. |
| `exit_spacing` | 10 | The fewest steps from a new exit's gap to the nearest way out that's already there. |
| `longest_walk` | none | The most steps from any cell of a room to a way out. |

## Dead ends
To keep people from walking through a kind of room, mark it with `is_dead_end: true`. These lines give each bed a wc of its own:

```stet
rng = random.new(7)
suites = Wishes {
  kinds: [
    RoomKind { name: "hall", width: Span(2, 3), length: Span(6, 9) },
    RoomKind { name: "bed", width: Span(3, 4), length: Span(4, 6), count: 2 },
    RoomKind { name: "wc", width: Span(2, 2), length: Span(2, 3), count: 2, is_dead_end: true },
  ],
  connections: [Connection { from: "bed", to: "hall" }, Connection { from: "bed", to: "wc" }],
}

Console.print(floorplan.draw(floorplan.grow(suites, Outline.rectangle(20, 12), edit rng).plan))
```
```text
######..............
#    #..............
#    #..............
#bed ####...........
#    +  #...........
#    #wc#...........
#    #  ########....
#+#######      #....
#       + bed  #####
# hall  #      #wc #
E       #      +   #
####################
```
- A dead end has one link at most, and never has an exit. A connection that would need a second link is missed, and a room that could only be attached to a dead end is left out. So if each bed needs a bath, ask for as many baths as beds.
- It only gets the entrance if no other kind fits there, and it's then the plan's only room.
- It waits for the kinds that it shares a connection with, even if they're later in the list, so that its link can make a connection.
- It keeps its place in the list, so an early wc comes before a thousand cupboards. But if it would wall later rooms out of unused ground, it waits for them, and where that isn't enough, it's left out.

## Attempts and speed
The search is greedy, so a wish that's left out may still have been possible, and more attempts usually help. The first attempt keeps to the list, and the later ones try other things:
- With at least 2 attempts, rooms that each need one of a later kind may be placed in pairs, as a bed and then its bath. Where space is short, the beds still come first.
- It takes 2 for early dead ends to wait for the rooms that they'd wall in, or 4 if those have to be reached by a corridor. With just 1, list the dead ends last.
- With at least 4, if some room never fits, the kinds that do are rearranged and paired to make their connections.
- Once an attempt has left a room out, the second half of the attempts use ever smaller sizes. So to fill an outline with rooms of all sizes, use 1.

A list that can't be met uses every attempt, unless all that it lacks is a kind that's too large for the outline.

A house takes about 0.3 ms, and one attempt fills a grid of 1,000 by 1,000 with 18,000 rooms in about 0.4 s. Adding 100 exits and measuring every cell takes about 0.1 s more. Rooms that are hundreds of cells across take up to about 0.05 s each, and 2,000 beds along ten such hallways take about 0.1 s more. Missing thousands of connections on such a grid adds up to about 1 s, even with a very large `max_corridor_length`.

## Limits
- **Many hallways can wall each other in,** so that rooms which need one are left out or miss their link, even on open ground. Ask for the hallways to connect to each other, with `Connection { from: "hall", to: "hall" }`.
- **A hallway may be laid along the outer wall,** where one of its sides serves no room. Fix the entrance where you want the hallway to begin.
- **Rooms outrank connections,** so filling all the spare ground, as with a thousand cupboards, can cost a connection. Ask for no more of the filler than fits.
- **A kind that an earlier one waits for can take space ahead of its turn.** If a gym needs a lounge that's earlier in the list, and only the gym is connected to the hall, the lounge waits for the gym, and may then not fit. Connect the earlier kind to the hall too, or drop the connection between them.
- **A kind that gets just some of its rooms can cost later kinds their connections,** since none is moved past it. List such a kind last.
- **Among dead ends, the order of the list stands,** so early stores may take every wall from a later wc, even on open ground. List the wc before the stores.
- **Among hundreds of beds, a few may take a nook with no space for a dead-end bath.** Their connections are listed as missed.
- **Rooms aren't moved to make way for an exit,** so a hallway that's walled in by other rooms gets none.
- **An entrance may land in a small part behind a narrow neck,** so that rooms are left out. Fix it where you want it.
- **A drawing gives one cell to each code point of a name,** so wide or combining characters bend its walls in a terminal. Use plain names for drawings, or draw from `plan.cell` yourself.

## What's proved, and what's tested
The claims are on `grow`, `steps_out` and `Plan`, and in proved.stet. They cover each call that returns or fails, and don't say that it can't panic or run forever.

### Proved
- `grow` refuses a wish list if, and only if, it makes no sense.
- `left_out`, `missed`, `exits_left_out`, `too_far` and `is_complete()` are exact, and no room is built that you didn't ask for.
- A plan is only empty if no requested kind fits at an entrance, at its least size. No kind that fits there is passed over for a later one, with dead ends counted last, and a free entrance is in the largest piece where that kind fits. Finding the pieces and counting their cells is only tested.
- There's one entrance, and a straight walk leads through it from outside the outline into the first room. It starts at your fixed cell, or else in the open air, with an approach of at most two cells. That the room lies just behind it is checked at run time.
- Every exit is in a room that may have one, has a wall on each hand, leads straight to the open air, and opens no way between rooms.
- `steps.from` and `steps.walk` are exact. A fixed entrance counts as a way out even if it opens onto a closed courtyard.
- `Outline.rectangle` holds just its own cells. `with_entrance` accepts just the cells on the edge that lead to a place for a room, and leaves the shape alone.

### Checked at run time, and proved from those checks
Each room, door and corridor that the search proposes is checked before it's built. So a bug in the search would be a panic, and not a plan that breaks these rules:
- Rooms never overlap, and the cells agree with the lists of rooms, doors and corridors.
- Every cell of every room can be reached from the entrance, without diagonal steps.
- A door has open floor on two opposite sides, and a wall on each hand.
- A corridor never cuts through a room or its walls. Rooms and corridors are closed in, so there's no way between rooms within the plan that the room graph doesn't show.
- No walk passes through a dead end. It has at most one link, and only has the entrance if it's the only room.
- Nothing is built outside the outline, and every room and corridor has a size that you allowed.

### Only tested
Most of these are tested on plans that are grown from random wishes and outlines.
- The search ends, doesn't panic, and meets every wish of a sample house and office. No proof says that it places any room after the first, or any exit.
- It leaves out no room, and misses no connection, that one more door or corridor would allow without giving a dead end a second link.
- It keeps to what's said above about the order of the kinds, pairs, the waits of dead ends, smaller sizes, kinds that don't fit, `corridor_percent` and the best attempt. NOTES.md has the finer rules for these, with their exceptions.
- Exits are chosen and spaced as described, and cost no room or connection. Exits and steps are compared with a slow model.
- A corridor is one cell wide and never branches. Two rooms have at most one link, a loop is only made for a required connection, and `missed` has no repeats.
- A refusal names the right fault, and `Outline.of` and `Outline.parse` give the shape that you described. The proofs start from the outline's `has`.
- Plans are drawn correctly, and are quick to grow even with thousands of rooms.
- The same random numbers give the same plan. The compiler also checks that `grow` uses no clock, file or other port.
