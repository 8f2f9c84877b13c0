// Has a dead end wait rather than wall later rooms in, and finds the ones that did.

part of growth

// Once a dead end would wall later rooms in, they all wait for another room to be built.
type DeadEnds = heedless | wary | waiting

fn Grower.is_waiting(self, kind: Int) -> Bool {
  @dead_ends is :waiting and @draft.wishes.kinds[kind].is_dead_end
}

// Ground that a later room couldn't have entered from here anyway isn't worth waiting for.
fn Grower.would_wall_in(edit self, kind: Int, host: Int, site: Site, edit rng: Rng) -> Bool {
  if @dead_ends is :heedless { return false }

  heeds_corridors = @strategy.kept_open is :doors_and_corridors
  ways: List<Way> = if heeds_corridors { [:door, :corridor] } else { [:door] }
  reach: Size = if heeds_corridors { @draft.options.max_corridor_length } else { 0 }
  for least, later in @kinds_after(kind) {
    footprints = [least]
    search = @draft.search_for(later, footprints)
    if not walling.shuts_out(search, least, site.floor, site.passage.corridor, reach) { continue }

    for near in [host] + sites.neighbors(@draft.plan, site.floor) {
      if @hosts.site_at(@draft, search, near, ways, edit rng) is not none { return true }
    }
  }

  false
}

// For each kind, counts the dead ends that shut a later room out of the finished plan.
fn Grower.blame(self) -> List<Int> {
  later = List.filled_by(@draft.wishes.kinds.size, kind => @kinds_after(kind))
  var blamed = List.filled(@draft.wishes.kinds.size, 0), reaches = Map<Footprint, Size?>()
  for index, room in @draft.plan.rooms {
    kind = @draft.needs.kind_of(index)
    for least, other in later[kind] {
      search = @draft.search_for(other, [])
      reach =
        reaches.get_or_insert_by(least, () => @reach_worth_searching(search, least)) else continue
      if walling.shuts_out(search, least, room.floor, [], reach) {
        blamed[kind] += 1
        break
      }
    }
  }

  blamed
}

// Spares each dead end a search of its own. It's none if there's no ground for a room of this size,
// and 0 if there's none that a corridor from any dead end could lead to.
fn Grower.reach_worth_searching(self, search: Search, size: Footprint) -> Size? {
  if not corridors.has_space_anywhere(@draft.plan, size) { return none }

  var starts = List<Opening>()
  for index, room in @draft.plan.rooms {
    if not @draft.needs.takes_links(index) {
      starts.append(corridors.starts_around(@draft.plan, room.floor))
    }
  }

  longest = @draft.options.max_corridor_length
  if corridors.lead_to_space(search, size, starts, longest) { longest } else { 0 }
}

// For a dead end, returns the kinds that it mustn't wall in, by their least sizes. Those come after
// it, still have rooms to place, and aren't dead ends. One kind stands for all of its size.
fn Grower.kinds_after(self, kind: Int) -> Map<Footprint, Int> {
  var later = Map<Footprint, Int>()
  if not @draft.wishes.kinds[kind].is_dead_end { return later }

  for other in kind + 1..@draft.wishes.kinds.size {
    listed = @draft.wishes.kinds[other]
    if not listed.is_dead_end and not @draft.is_done(other) {
      later[Footprint.least_of(listed)] = other
    }
  }

  later
}
