# Reviews

## 2027-01-07, after dead ends were added (47a45af)
Two bugs were found. No plan broke a proved rule, and nothing panicked.

Tried, through a caller that isn't committed:
- 200,000 drawn lists with dead ends and exits, on ragged outlines, looking for a panic, a wide corridor or a double link.
- Dead ends before and after their partners, with two partners, two to a bed, and with more, fewer and no rooms to serve.
- The largest Int for counts, sizes, exits, spacing and walk. An empty list, and outlines of 0 by 0, 3 by 3 and 1,000 by 1,000.
- Drawings with CR LF, a courtyard and a narrow neck, and README's three examples, which print as shown.
- Hotels where only the hallways may have exits. All 100 plans of each had their exits.
- The same list with one thing changed: its order, the marks, the attempts or a hallway's length.

Below, a size is width by length. Options are the defaults unless they're given, and seed n is `random.new(n)`.

### Bugs
**1. A house whose rooms all fit comes back with no lounge, kitchen or beds, if its dead ends are listed early.**
- Input: `Outline.rectangle(20, 16)`, no connections, seeds 0 to 99, and these kinds in this order:

  | Kind | Count | Size | Dead end |
  |-|-|-|-|
  | hall | 1 | 2–3 by 6–9 | |
  | wc | 2 | 2 by 2–3 | yes |
  | closet | 3 | 2 by 2 | yes |
  | pantry | 1 | 2–3 by 3 | yes |
  | lounge | 1 | 4–6 by 6–8 | |
  | kitchen | 1 | 4–5 by 5–7 | |
  | bed | 3 | 3–4 by 4–6 | |

- Right answer: all 12 rooms, on nearly every seed. They fit: with the three dead ends moved to the end of the list, 100 of 100 plans are complete. README.md warns of early dead ends for a list that asks "for more than fits", and this one doesn't. Rule 9 doesn't call for it either, since the early dead ends lose rooms too.
- What it did: 2 of 100 plans are complete. The other 98 are the hall with 4 or 5 wcs and closets, on mostly unused ground, and leave out the pantry, the lounge, the kitchen and every bed. With 200 attempts, 17 are complete. In a rectangle of 24 by 16, 13 plans still have no lounge, kitchen or bed.

**2. Small rooms along a long hallway take minutes.**
- Input: `Outline.rectangle(1000, 1000)`, 10 halls of 3 by 500–900, then 2,000 beds of 4 by 5–6, the connection bed to hall, 4 exits, a longest walk of 100, and seed 0.
- Right answer: a plan in seconds. README.md gives 0.4 s for an attempt with 18,000 rooms on this grid, and 0.05 s for each large room, so 20 attempts should take under 20 s. With halls of 3 by 50–90 the call takes 3 s.
- What it did: it took 271 s. Without the exits and the longest walk it took 11 s.
- A smaller input: a rectangle of 1,990 by 30, one hall of 3 by 1,980, 660 such beds and bed to hall took 185 s. With one attempt, a hall of 500, 990 or 1,980 cells and a bed for every 3 cells took 0.15, 1.1 and 9.7 s, so twice the length takes 8 times as long.

### For the owner to decide
README.md or NOTES.md allows each of these, but it could hurt a user.
- **One dead end too many loses nearly the whole plan.** A rectangle of 100 by 100 has a hall of 3 by 3, then 20 dead-end stores of 3 by 3, then 10 beds of 4 by 5–6. All 100 plans are the hall and 4 stores. With the stores listed last, they have all 10 beds and about 17 stores, which is better for both kinds. With 16 stores, all fit, but 30 of 100 plans still have just 5 rooms. Should the fuller plan be kept, even if a room is left out of it?
- **Hallways wall each other in, so that dead-end rooms are left out on open ground.** A rectangle of 300 by 300 has 10 halls of 2 by 20–30 and 60 dead-end beds of 4 by 5–6, with bed to hall. None of 100 plans is complete, and about 12 beds are left out of each. With 12 halls, it's 16 beds. Adding the connection hall to hall makes all 100 complete, and README.md doesn't tell users that.
- **Visitors can still come in through the toilet.** A rectangle of 30 by 7 has its entrance at (0, 1), a dead-end wc of 1 by 2, and a hall of 6 by 8, which doesn't fit. The plan is the wc alone. This is the open question in NOTES.md.
- **A closed courtyard counts as a way out.** In a rectangle of 30 by 30, make (15, 15) outside, and fix the entrance at (16, 15). With a hall, 2 beds, no exits and a longest walk of 20, the plan is complete and no room is too far, though nobody can reach the open air. That suits a stairwell, but could mislead an evacuation demo.
- **An entrance can land behind a narrow neck.** With a part of 8 by 8 that's joined by a neck one cell wide to one of 30 by 30, a hall of 3 by 3 and 8 such beds, 19 of 100 plans lose every bed if there's one attempt. With 20 attempts, none does.

## 2027-01-07, a second look at the same code (aea1095)
Two more bugs were found, and nothing panicked. The code hasn't changed since the review above, so its bugs are still open.

Tried, through a caller that isn't committed:
- Over 2,000 drawn lists, each on open ground and in a tight outline. They were compared with the same list without its later kinds, and with a kind added that's too large to fit.
- Lists with a known answer: exact tilings, hotel floors, flats, chains, rings and trees of kinds, and baths that two kinds of bed share.
- `corridor_percent` from 0 to 100, and `max_corridor_length` from 0 to a million, with and without missed connections.
- An office and a dungeon at up to 20 times their scale, 4,000 kinds, a grid of 5,000 by 5,000, and round, pillared and speckled outlines.
- Entrances at and beside a corner, drawings with a tab or a misplaced `E`, and names with wide or combining characters.

Sizes, options and seeds are written as above. Counts out of 100 are for seeds 0 to 99.

### Bugs
**1. With long corridors allowed, a few missed connections turn seconds into minutes.**
- Input: `Outline.rectangle(1000, 1000)`, 20 offices of 4–6 by 4–6, then 20,000 stores of 3–6 by 4–9, the connection office to store, a `max_corridor_length` of 200, and seed 0.
- Right answer: a plan in about 10 s at most. README.md gives 0.4 s for such an attempt, and about 3 ms for each missed connection "with a very large `max_corridor_length`". At most 20 can be missed here. Without the connection, the call takes 3.4 s.
- What it did: it took 477 s. With a `max_corridor_length` of 50 it took 63 s, and with 12 it took 10 s.
- A smaller input: with 5 offices and one attempt, just one connection is missed, and the call takes 31 s where README.md's figures give 0.4 s.

**2. Asking for one room that's too large for the outline costs the other rooms their connections.**
- Input: `Outline.rectangle(40, 40)`, a hall of 3 by 14–18, 10 stores of 3 by 3–4, 6 offices of 4 by 5–6, and last a pool of 25 by 50. The connection is office to hall.
- Right answer: the pool is left out, and every office is linked to the hall. Without the pool, 100 of 100 plans are complete, and each of those is a better answer to this list too. The pool is in no connection and can take no space, and README.md says that "asking for too much is fine". NOTES.md only promises an order that follows the connections if every room fits, but no room gains by this.
- What it did: in all 100 plans, 4 of the 6 offices have no link to the hall, and most of the ground is unused. It's the same with 200 attempts.

### For the owner to decide
README.md or NOTES.md allows each of these, but it could hurt a user.
- **Filling the spare ground costs required connections.** A rectangle of 40 by 30 has a hall of 3 by 20–24, 8 beds of 4 by 5–6 and 8 baths of 2 by 2–3, with bed to hall and bed to bath. All 100 plans are complete. With 1,000 cupboards of 2 by 2 listed last, 69 plans miss a connection, and 59 do with 200 attempts. Should one more cupboard outrank a bed's door to the hall?
- **A connection can cost an earlier kind its room, even if everything fits.** A rectangle of 22 by 16 has a hall of 3 by 6, a lounge of 8 by 10 and a gym of 10 by 12. With gym to hall, all 100 plans are complete. Add gym to lounge, and all 100 have the gym and no lounge, even with 1,000 attempts. Add lounge to hall as well, and 49 are complete. Rule 9 has this exception, but README.md says that "earlier kinds get their space first".
- **An entrance on a corner is accepted, and gives an empty plan.** In a rectangle of 24 by 18, `with_entrance` accepts (0, 0), and then every room is left out, with nothing to say why. Should it be refused, or should README.md warn of it?
- **A hallway is often laid along the outer wall, so that half of it serves no room.** A rectangle of 51 by 16 has a hall of 2 by 49 and 16 beds of 4 by 5, with bed to hall. In 38 of 100 plans, 6 beds have no link to the hall. With the entrance fixed at (0, 7), all 100 are complete, even with 20 beds.
- **Wide and combining characters bend the walls of a drawing.** A name takes one cell for each code point. So in a terminal, `寝室` pushes the rest of its row two columns to the right, and an `e` with a combining accent pulls it one to the left.
