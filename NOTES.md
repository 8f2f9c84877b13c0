# Notes

## What must always hold
1. Rooms never overlap.
2. I can walk in from outside by the entrance, and from there to every placed room.
3. A door always has open floor on both sides.
4. A corridor never cuts through a room, and within the outline there's no way from one room to another but through the doors of a link in the room graph. No exit or path opens one.
5. Every room that I asked for is either placed or listed as left out, and every connection of a placed room is either made or listed as missed. I get no room that I didn't ask for.
6. Nothing is built outside my outline, and every room and corridor has a size that I allowed.
7. The same wishes and the same random numbers give the same plan.
8. A wish list that makes sense is never refused, and its plan is only empty if no room fits at an entrance.
9. No room is left out so that a later kind can have its space, unless an earlier kind waits for that one, or it's a dead end that would wall later rooms in.
10. An entrance that I didn't fix is never in a smaller piece of the outline when the first room's kind fits at an entrance of a larger one.
11. Every exit leads from its room to the open air, and never to a closed courtyard.
12. The steps given for a cell are the fewest that lead to a way out, which is the entrance or an exit.
13. Every exit that I asked for is either built or counted as left out, and just the rooms whose walk is over my limit are listed.
14. With the same random numbers, asking for exits or a longest walk never gives a plan that ranks lower on rooms and connections.
15. No walk from another room, to a third room or to a way out, passes through a dead end.
16. A dead end has at most one link, and no exit.
17. With the same random numbers, asking for a kind that's too large for the outline never gives the other kinds a plan that ranks lower on rooms and connections than asking for none of it.

## Other rules that a user would notice
- A connection from A to B asks that each A has its own door or corridor to some B. It asks nothing of a second B, and several As may be linked to the same one.
- A room whose connection can't be made is still placed, and the connection is listed as missed.
- The entrance isn't a door. It's a cell of its own kind, and isn't in the list of doors.
- A fixed entrance stays where I put it, and may open onto a closed courtyard, even one of a single cell.
- Walls are one cell thick, and neighbors share them. Doors and corridors are one cell wide.
- A corridor joins exactly two rooms, and never branches. For a hallway that many rooms open onto, ask for a long, thin kind of room.
- Two rooms have at most one link, and a plan only has a loop where a required connection makes one.
- A room is never its own neighbor, so a connection from a kind to itself needs a second room. A connection that's listed twice counts once.
- The connections of a room that was left out aren't listed as missed.
- A room with no required connection, or whose partners have no space beside them, is attached to the earliest room that has space and isn't a dead end. With a `corridor_percent` of 0, that's space for a shared door, if any room has it.
- Along a room that's 64 cells long or more, a kind of over 16 rooms fills the walls a stretch at a time, starting from that room's way in. A kind that others crowd around, such as a hallway, still looks at the whole wall.
- A kind waits for one that it shares a connection with, even if that's later in the list, but for no more of its rooms than it has itself.
- A dead end waits in that way for every kind that it shares a connection with, and for the first room. No kind waits for a dead end, and a connection between two dead ends is always missed.
- A dead end walls a later room in if that isn't a dead end, is left out, and would fit on unused ground that only a door or a corridor from the dead end could reach. Ground for one room is enough.
- Once an attempt has been walled in, a dead end whose place would do that waits, along with the other dead ends, until one more room is built. They then get the first chance again. If no other room has space, they stop waiting.
- A kind that has run out of space gets the first chance to share a door with each new room, or pair of rooms.
- If every room fits, they may be placed in an order that follows the connections or puts the dead ends last, and not the list.
- If two attempts leave out the same rooms, and a connection is missed, the kinds that wholly fit may follow the connections, or be paired, too. None passes a kind that has just some of its rooms, or one that waits for it, or takes space that an earlier kind with no rooms could use. Such a plan is only kept if they all still fit.
- Kinds that come before any that's left out may be placed in pairs, as a bed and then its bath, in place of waiting for each other. Such a bed is attached as if it had no need of a bath.
- Among dead ends, the order of the list stands, so early stores may take every wall from a later wc.
- With a kind that's too large for the outline, the others get the plan that they'd have had with a count of 0 for it. The search ignores the connections of either, but one to it is still listed as missed.
- A dead end may be paired once the kinds before it have fitted, even if some of its own rooms were left out. It follows its partner, even one that's later in the list.
- The entrance leads into the first kind that fits there and isn't a dead end. If there's none, it leads into the first dead end that fits, which is then the only room.
- If the first room can't touch the outline's edge at the entrance, it's set back behind a straight approach, where nothing is built. Unless the entrance is fixed, that's at most two cells long.
- An entrance that isn't fixed never opens onto a closed courtyard.
- A drawing shows a room's name as it's spelled, even if it has an `E`, `X`, `#`, `+` or `:`. A program should read `plan.cell`, and not the drawing.
- Of several attempts, the best is the one that leaves out the fewest rooms of the first kind, then of the second and so on, then misses the fewest connections, then leaves out the fewest exits, and then has the fewest rooms over the longest walk.
- The exception is a plan that has more of the rooms that aren't dead ends, and only gives up dead ends that wall them in. That one is better. Fewer such dead ends also settle a tie, ahead of exits.
- An exit is a gap of one cell in a room's wall, with a wall on each hand. It isn't a door, and a corridor never has one.
- An exit's path runs straight over unused ground, and shares no cell and no side with another path or the entrance's approach. They may touch at a corner.
- Exits are chosen one by one, after the rooms and links. Each takes the place whose floor cell is the most steps from a way out so far, and then the one with the shortest path. They stop when that cell's steps plus one are less than the spacing.
- An entrance from a closed courtyard counts as a way out.
- A negative number of exits, spacing or longest walk is refused, and so is an unknown kind for exits, even if I ask for no exits.
- The rooms over the longest walk are listed in the order of the plan's rooms. A room that was left out has no walk.
