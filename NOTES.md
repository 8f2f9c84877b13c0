# Notes

## Open questions about the spec
- **What does a connection between two kinds ask for, when a kind has several rooms?** Here, "bedroom to hall" asks that *each* bedroom has a door or a corridor of its own to *some* hall. It asks nothing of a second hall.
- **Is a room left out if its required connection can't be made?** Here it isn't. It's attached to another room, and the connection is listed as missed.
- **Is the entrance a door?** A door has floor on both sides, so here the entrance is a cell of its own kind, with floor on one side and open air on the other. It isn't in the list of doors.

## What must always hold
1. Rooms never overlap.
2. I can walk from the entrance to every placed room.
3. A door always has open floor on both sides.
4. A corridor never cuts through a room, and there's no way from one room to another but through doors.
5. Every room that I asked for is either placed or listed as left out, and every connection of a placed room is either made or listed as missed.
6. Nothing is built outside my outline, and every room has a size that I allowed.
7. The same wishes and the same random numbers give the same plan.
