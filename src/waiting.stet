// Has a dead end wait rather than wall later rooms in, and finds the ones that did.

part of growth

// Once a dead end would wall later rooms in, they all wait for another room to be built.
type DeadEnds = heedless | wary | waiting

fn Grower.is_waiting(self, kind: Int) -> Bool {
  @dead_ends is :waiting and @wishes.kinds[kind].is_dead_end
}

// Ground that a later room couldn't have entered from here anyway isn't worth waiting for.
fn Grower.would_wall_in(edit self, kind: Int, host: Int, site: Site, edit rng: Rng) -> Bool {
  if @dead_ends is :heedless { return false }

  heeds_corridors = @strategy.kept_open is :doors_and_corridors
  ways: List<Way> = if heeds_corridors { [:door, :corridor] } else { [:door] }
  reach: Size = if heeds_corridors { @options.max_corridor_length } else { 0 }
  for least, later in @kinds_after(kind) {
    search = @search_for(later)
    if not walling.shuts_out(search, least, site.floor, site.passage.corridor, reach) { continue }

    for near in [host] + sites.neighbors(@plan, site.floor) {
      if @site_at(near, later, [least], ways, edit rng) is not none { return true }
    }
  }

  false
}

// For each kind, counts the dead ends that shut a later room out of the finished plan.
fn Grower.blame(self) -> List<Int> {
  // Most plans that leave a room out have no ground for it, and then no dead end needs a look.
  var has_ground = Map<Footprint, Bool>()
  var later = List.filled_by(@wishes.kinds.size, kind => @kinds_after(kind))
  for edit kinds in later {
    kinds.retain((least, _) => {
      has_ground.get_or_insert_by(least, () => corridors.has_space_anywhere(@plan, least))
    })
  }

  var blamed = List.filled(@wishes.kinds.size, 0)
  for index, room in @plan.rooms {
    kind = @needs.kind_of(index)
    is_to_blame = later[kind].any((least, other) => {
      walling.shuts_out(@search_for(other), least, room.floor, [], @options.max_corridor_length)
    })

    if is_to_blame { blamed[kind] += 1 }
  }

  blamed
}

// For a dead end, returns the kinds that it mustn't wall in, by their least sizes. Those come after
// it, still have rooms to place, and aren't dead ends. One kind stands for all of its size.
fn Grower.kinds_after(self, kind: Int) -> Map<Footprint, Int> {
  var later = Map<Footprint, Int>()
  if not @wishes.kinds[kind].is_dead_end { return later }

  for other in kind + 1..@wishes.kinds.size {
    listed = @wishes.kinds[other]
    if not listed.is_dead_end and not @is_done(other) { later[Footprint.least_of(listed)] = other }
  }

  later
}

fn Grower.search_for(self, kind: Int) -> Search {
  Search { outline: @outline, plan: @plan, needs: @needs, kind, footprints: [] }
}
