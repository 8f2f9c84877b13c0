// A plan that's being grown. Every room and link is built here, so that the plan keeps to the
// wishes, and the needs keep up with the plan. A kind is an index in the wishes.

import random { Rng }
import ./corridors { Ranges }
import ./geometry { Rect }
import ./kind_graph { KindGraph }
import ./needs { Needs }
import ./outline { Outline }
import ./plan { Entry, Passage, Plan, Room }
import ./sites { Footprint, Search, Site }
import ./wishes { Options, RoomKind, Wishes }

internal type Draft {
  internal readonly wishes: read Wishes,
  internal readonly outline: read Outline,
  internal readonly options: Options,
  internal readonly plan: Plan,
  internal readonly needs: Needs,

  // For each kind, how many rooms it has so far.
  internal readonly placed: List<Int>,

  ranges: Ranges,
}
  claim @wishes.makes_sense()
  claim @plan.keeps_to(@outline) and @plan.has_only_rooms_of(@wishes)
  claim @plan.keeps_dead_ends_of(@wishes)
  claim if @plan.entry is some(entry) { entry.suits(@outline) }
  claim @plan.has_no_corridor_over(@options.max_corridor_length) and @plan.exits.is_empty()
  claim @placed.size == @wishes.kinds.size
    and every i, kind in @wishes.kinds { @placed[i] == @plan.count_of(kind.name) }

internal fn Draft.new(
  wishes: Wishes,
  graph: KindGraph,
  outline: Outline,
  options: Options,
) -> Draft {
  proved require wishes.makes_sense()

  Draft {
    wishes,
    outline,
    options,
    plan: Plan.new(outline),
    needs: Needs.new(graph),
    placed: List.filled(wishes.kinds.size, 0),
    ranges: Ranges.new(options.max_corridor_length),
  }
}

internal fn Draft.into_plan(take self) -> Plan { take @plan }

internal fn Draft.is_done(self, kind: Int) -> Bool { @placed[kind] == @wishes.kinds[kind].count }

internal fn Draft.draw_footprints(self, kind: Int, edit rng: Rng) -> List<Footprint> {
  sites.draw_footprints(@wishes.kinds[kind], @plan, edit rng)
}

internal fn Draft.search_for(self, kind: Int, footprints: [Footprint]) -> Search {
  Search { outline: @outline, plan: @plan, needs: @needs, kind, footprints }
}

internal fn Draft.add_first_room(edit self, kind: Int, floor: Rect, entry: Entry) {
  proved require @plan.rooms.is_empty() and not @is_done(kind) and entry.suits(@outline)

  // allow(slow-guard): the check is linear in the size of the room.
  @plan.begin(room_of(@wishes.kinds[kind], floor), entry)
  @placed[kind] += 1
  @needs.add_room(kind)
  @ranges.add_room(floor)
}

// The host is the placed room that the site's passage starts from.
internal fn Draft.add_room(edit self, kind: Int, host: Int, site: Site) {
  require site.passage.corridor.size <= @options.max_corridor_length
  proved require not @is_done(kind)

  room = @plan.rooms.size
  @check_not_dead_end(host)
  spec rooms = @plan.rooms
  spec links = @plan.links

  // allow(slow-guard): the check is linear in the size of the room.
  @plan.add_room(room_of(@wishes.kinds[kind], site.floor), host, site.passage)
  proof @plan.link_keeps_dead_ends(rooms, links, host, room, site.passage, @wishes)
  @placed[kind] += 1
  @needs.add_room(kind)
  @needs.add_link(host, room)
  @ranges.add_room(site.floor)
}

// Makes the required connections that a room allows, by doors where it can.
internal fn Draft.make_connections(edit self, room: Int, edit rng: Rng) {
  floor = @plan.rooms[room].floor
  for to in sites.neighbors(@plan, floor) {
    if not @needs.wants_link(room, to) { continue }
    @connect(room, to, sites.shared_door(@plan, floor, @plan.rooms[to].floor, edit rng))
  }

  while corridors.to_placed_room(@plan, @needs, edit @ranges, room, edit rng)
      is some((to, passage)) {
    @connect(room, to, passage)
  }
}

fn Draft.connect(edit self, from: Int, to: Int, passage: Passage) {
  require passage.corridor.size <= @options.max_corridor_length

  @check_not_dead_end(from)
  @check_not_dead_end(to)
  @plan.connect(from, to, passage)
  @needs.add_link(from, to)
}

// The search only proposes a link, so each placed room that it joins is checked here.
fn Draft.check_not_dead_end(self, room: Int) {
  require 0 <= room < @plan.rooms.size
  claim not @wishes.has_dead_end(@plan.rooms[room].kind)

  kind = @wishes.kinds[@needs.kind_of(room)]
  if kind.name != @plan.rooms[room].kind { panic("the needs know each room's kind") }
  if kind.is_dead_end { panic("a dead end takes no second link") }
}

// The search only proposes a floor, so its size is checked here.
fn room_of(kind: RoomKind, floor: Rect) -> Room {
  require kind.allows(floor)

  Room { kind: kind.name, floor }
}
