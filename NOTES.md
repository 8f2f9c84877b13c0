# Notes

## What must always hold
1. Rooms never overlap.
2. I can walk in from outside by the entrance, and from there to every placed room.
3. A door always has open floor on both sides.
4. A corridor never cuts through a room, and within the outline there's no way from one room to another but through the doors of a link in the room graph. No exit or path opens one.
5. Every room that I asked for is either placed or listed as left out, and every connection of a placed room is either made or listed as missed. I get no room that I didn't ask for.
6. Nothing is built outside my outline, and every room and corridor has a size that I allowed.
7. The same wishes and the same random numbers give the same plan.
8. A wish list that makes sense is never refused, and its plan is only empty if no room fits at an entrance.
9. No room is left out so that a later kind can have its space, unless an earlier kind waits for that one, or it's a dead end that would wall later rooms in.
10. An entrance that I didn't fix is never in a smaller piece of the outline when the first room's kind fits at an entrance of a larger one.
11. Every exit leads from its room to the open air, and never to a closed courtyard.
12. The steps given for a cell are the fewest that lead to a way out, which is the entrance or an exit.
13. Every exit that I asked for is either built or counted as left out, and just the rooms whose walk is over my limit are listed.
14. With the same random numbers, asking for exits or a longest walk never gives a plan that ranks lower on rooms and connections.
15. A dead end has at most one link and no exit, so no walk from another room, to a third room or to a way out, passes through it.
16. With the same random numbers, asking for a kind that's too large for the outline never gives the other kinds a plan that ranks lower on rooms and connections than asking for none of it.

## Other rules that a user would notice
### Cells and links
- Walls are one cell thick, and neighbors share them. Doors, the entrance and exits are gaps of one cell, but the entrance and exits aren't in the list of doors. A corridor never has an exit.
- A connection from A to B asks nothing of a second B, and several As may be linked to the same one. One that's listed twice counts once, and one from a kind to itself needs a second room. One between two dead ends is always missed.
- A connection to a kind that has a count of 0, or is too large for the outline, doesn't steer the search, but is still listed as missed.
- A drawing shows a room's name as it's spelled, even if it has an `E`, `X`, `#`, `+` or `:`. A program should read `plan.cell`, and not the drawing.
- A negative number of exits, spacing or longest walk is refused, and so is an unknown kind for exits, even if I ask for no exits.

### Where a room goes
- If the first room can't touch the outline's edge at the entrance, it's set back behind a straight approach, no further than it has to be in its piece.
- A room with no required connection, or whose partners have no space beside them, is attached to the earliest room that has space and isn't a dead end. With a `corridor_percent` of 0, that's space for a shared door, if any room has it.
- Along a room that's 64 cells long or more, a kind of over 16 rooms fills the walls a part at a time, starting from that room's way in. A kind that others crowd around, such as a hallway, still looks at the whole wall.
- An exit is only left out if there's no place for it, or if the farthest place's floor cell is so near a way out that its steps plus one are less than the spacing. Paths may touch at a corner.

### When it's placed
- A kind waits for one that it shares a connection with, even if that's later in the list, but for no more of its rooms than it has itself. A dead end waits in that way for every such kind, and no kind waits for a dead end.
- A kind that has run out of space gets the first chance to share a door with each new room, or pair of rooms.
- A dead end walls a later room in if that isn't a dead end, is left out, and would fit on unused ground that only a door or a corridor from the dead end could reach. Ground for one room is enough. Once an attempt has been walled in, a dead end that would do so waits, with all the others, until one more room is built or no other has space.
- Pairs take the place of waiting, so a paired bed is attached as if it had no need of a bath. Kinds may be paired if they and all those before them have fitted. For a dead end it's enough that those before it have, and it follows even a partner that's later in the list.
- If every room fits, the order may follow the connections or put the dead ends last. If two attempts leave out the same rooms and a connection is missed, the kinds that wholly fit may follow the connections, or be paired. None passes a kind that has just some of its rooms, or one that waits for it, or takes space that an earlier kind with no rooms could use.

### Which attempt is kept
- The best attempt leaves out the fewest rooms of the first kind, then of the second and so on. Ties go to the fewest missed connections, then dead ends that wall rooms in, then exits left out, and then rooms over the longest walk.
- The exception is a plan that has more of the rooms that aren't dead ends, and only gives up dead ends that wall them in. That one is better.
- An attempt that leaves the list's order, and then lacks a room that it counted on, is dropped even if it's better.
