// The terms in which a plan's claims are stated.

part of plan

// A cell is labeled with a room just if it's on that room's floor.
spec fn rooms_match(grid: Grid, rooms: [Room]) -> Bool {
  (every at: Point {
    if grid.cell(at) is :floor(i) { 0 <= i < rooms.size and rooms[i].floor.has(at) }
  })
    and every i, room in rooms {
      every at: Point {
        if room.floor.has(at) { grid.cell(at) == :floor(i) }
      }
    }
}

// The cells that are labeled as doors are just those in the list. Each has floor on both sides, and
// a wall on each hand.
spec fn doors_match(grid: Grid, doors: [Door]) -> Bool {
  (every at: Point {
    if grid.cell(at) is :door(i) { 0 <= i < doors.size and doors[i].at == at }
  })
    and every i, door in doors {
      grid.cell(door.at) == :door(i) and stands_on_floor(door, grid) and stands_in_wall(door, grid)
    }
}

spec fn stands_in_wall(door: Door, grid: Grid) -> Bool {
  every near: Point {
    if door.at.adjoins(near) {
      near == door.behind or near == door.ahead or grid.cell(near) is :wall
    }
  }
}

spec fn stands_on_floor(door: Door, grid: Grid) -> Bool {
  door.at.is_between(door.behind, door.ahead)
    and grid.cell(door.behind).is_floor()
    and grid.cell(door.ahead).is_floor()
}

// A cell is labeled with a corridor just if it's on that corridor's route.
spec fn corridors_match(grid: Grid, links: [Link]) -> Bool {
  (every at: Point {
    if grid.cell(at) is :corridor(i) { 0 <= i < links.size and links[i].corridor.has(at) }
  })
    and every i, link in links {
      every at in link.corridor { grid.cell(at) == :corridor(i) }
    }
}

// Each room and each corridor is closed in by walls, doors and ways out, even at its corners.
spec fn is_walled(grid: Grid) -> Bool {
  every at: Point {
    every near: Point {
      if grid.cell(at).is_floor() and at.touches(near) {
        grid.cell(near) == grid.cell(at)
          or grid.cell(near) is :wall | :door(_) | :entrance | :exit(_)
      }
    }
  }
}

// A door names a link just if it's at one of that link's ends.
spec fn doors_serve_links(doors: [Door], links: [Link]) -> Bool {
  (every i, door in doors {
    0 <= door.link < links.size
      and (links[door.link].first_door == i or links[door.link].last_door == i)
  })
    and every i, link in links {
      0 <= link.first_door < doors.size
        and 0 <= link.last_door < doors.size
        and doors[link.first_door].link == i
        and doors[link.last_door].link == i
    }
}

spec fn is_walkway(link: Link, rooms: [Room], doors: [Door]) -> Bool {
  if not (0 <= link.from < rooms.size and 0 <= link.to < rooms.size) { return false }
  if not (0 <= link.first_door < doors.size and 0 <= link.last_door < doors.size) { return false }

  (first, last) = (doors[link.first_door], doors[link.last_door])
  corridor = link.corridor
  link.from != link.to
    and rooms[link.from].floor.has(first.behind)
    and rooms[link.to].floor.has(last.ahead)
    and if corridor.is_empty() {
      link.first_door == link.last_door
    } else {
      corridor[0] == first.ahead
        and corridor[corridor.size - 1] == last.behind
        and every i in 1..corridor.size { corridor[i - 1].adjoins(corridor[i]) }
    }
}

// The entry runs straight from the outside to the first room, through a gap that has a wall on each
// hand. No other cell is labeled as an entrance.
spec fn is_only_way_in(entry: Entry, grid: Grid) -> Bool {
  gap = entry.opening.at
  grid.cell(gap) is :entrance and every at: Point {
    (grid.cell(at) is :entrance) == (at == gap)
      and (if entry.crosses(at) and at != gap { grid.cell(at) is :approach })
      and (if entry.starts_from(at) { grid.cell(at) is :outside })
      and (if entry.steps_from(at) == -1 { grid.cell(at) == :floor(0) })
      and (if gap.adjoins(at) and entry.steps_from(at) is none { grid.cell(at) is :wall })
  }
}

// A cell is only labeled as an approach if it's on the way to the entrance, or on an exit's path.
spec fn approaches_match(grid: Grid, entry: Entry, exits: [Exit]) -> Bool {
  every at: Point {
    if grid.cell(at) is :approach {
      entry.crosses(at) or any exit in exits { exit.crosses(at) }
    }
  }
}

// The cells that are labeled as exits are just those in the list, and each leads outside.
spec fn exits_match(grid: Grid, exits: [Exit]) -> Bool {
  (every at: Point {
    if grid.cell(at) is :exit(i) { 0 <= i < exits.size and exits[i].gap == at }
  })
    and every i, exit in exits {
      grid.cell(exit.gap) == :exit(i) and runs_outside(exit, grid, :approach)
    }
}

// The exit has its room behind it and a wall on each hand. Its path has this label and runs
// straight to the outside, and there's nowhere to step off it on the way.
spec fn runs_outside(exit: Exit, grid: Grid, ground: Cell) -> Bool {
  exit.lists_its_path() and every at: Point {
    (if exit.steps_to(at) == -1 { grid.cell(at) == :floor(exit.room) })
      and (if exit.gap.adjoins(at) and exit.steps_to(at) is none { grid.cell(at) is :wall })
      and (if exit.crosses(at) { grid.cell(at) == ground })
      and (if exit.passes(at) { not grid.cell(at).is_walkable() })
      and (if exit.ends_at(at) { grid.cell(at) is :outside })
  }
}

spec fn is_bare(grid: Grid) -> Bool {
  every at: Point { grid.cell(at) is :unused | :outside }
}

// The entrance is as it was, and there's no new approach or exit.
spec fn keeps_way_in(before: Grid, after: Grid) -> Bool {
  (every entry: Entry {
    if is_only_way_in(entry, before) { is_only_way_in(entry, after) }
  })
    and every at: Point {
      if after.cell(at) is :approach | :exit(_) { before.cell(at) == after.cell(at) }
    }
}

// No walkable cell has changed, and the outside is where it was.
spec fn keeps(before: Grid, after: Grid) -> Bool {
  every at: Point {
    (if before.cell(at).is_walkable() { after.cell(at) == before.cell(at) })
      and (before.cell(at) is :outside) == (after.cell(at) is :outside)
  }
}

spec fn adds_link(before: [Link], after: [Link], from: Int, to: Int, passage: Passage) -> Bool {
  after.size == before.size + 1
    and after[..before.size] == before
    and after[before.size].from == from
    and after[before.size].to == to
    and after[before.size].corridor == passage.corridor
}

spec fn dead_ends_are_kept(rooms: [Room], links: [Link], wishes: Wishes) -> Bool {
  every i, link in links {
    0 <= link.from < rooms.size
      and 0 <= link.to < rooms.size
      and not wishes.has_dead_end(rooms[link.from].kind)
      and if wishes.has_dead_end(rooms[link.to].kind) {
        every j in 0..i { links[j].to != link.to }
      }
  }
}

// The plan had these rooms and links before its latest link, which only leads to a dead end if
// that's new.
internal proof fn Plan.link_keeps_dead_ends(
  self,
  rooms: [Room],
  links: [Link],
  from: Int,
  to: Int,
  passage: Passage,
  wishes: Wishes,
) {
  require dead_ends_are_kept(rooms, links, wishes), rooms.is_prefix_of(@rooms)
  require adds_link(links, @links, from, to, passage)
  require 0 <= from < rooms.size, not wishes.has_dead_end(rooms[from].kind)
  require 0 <= to < @rooms.size,
    to == rooms.size or (to < rooms.size and not wishes.has_dead_end(rooms[to].kind))
  claim @keeps_dead_ends_of(wishes)
}

pub proof fn Plan.entry_is_walked(self) {
  claim if @entry is some(entry) {
    any start: Point {
      entry.starts_from(start) and @is_entered_from(start, entry.opening.direction)
    }
  }

  if @entry is some(entry) {
    start = entry.opening.at.step(entry.opening.direction, -1 - entry.approach)
    prove entry.starts_from(start) and @is_entered_from(start, entry.opening.direction)
  }
}

internal proof fn Plan.entry_is_allowed(self, outline: Outline) {
  require if @entry is some(entry) { entry.suits(outline) }
  claim @is_entered_as_allowed(outline)

  if @entry is some(entry) {
    inward = entry.opening.direction
    start = entry.opening.at.step(inward, -1 - entry.approach)
    gate = entry.opening.at.step(inward, -entry.approach)
    prove outline.opens_at(gate, inward) and gate.step(inward, -1) == start
  }
}

// Every other walkable cell has walls or floor beside it.
proof fn Plan.only_approaches_meet_bare_ground(self, exit: Exit, at: Point) {
  require exit.passes(at), @cell(at).is_walkable()
  require every on: Point {
    if exit.crosses(on) { @cell(on) is :unused }
  }

  claim @cell(at) is :approach

  on = exit.level_with(at)
  prove exit.crosses(on) and at.adjoins(on) and @cell(on) is :unused
}

// Nothing beside a new exit's gap or path is an approach, so neither is beside an earlier path.
proof fn Plan.new_exit_is_apart(self, exit: Exit, earlier: Exit, at: Point) {
  require @has_place_for(exit), runs_outside(earlier, @grid, :approach), earlier.passes(at)
  claim at != exit.gap and not exit.crosses(at)

  on = earlier.level_with(at)
  prove earlier.crosses(on) and at.adjoins(on) and @cell(on) is :approach
}

// The point in line with the path that's nearest to this one.
spec fn Exit.level_with(self, at: Point) -> Point {
  if @outward is :north | :south { Point { ..at, x: @gap.x } } else { Point { ..at, y: @gap.y } }
}
