// Grows a plan outward from its entrance, one room at a time.

part waiting

import random { Rng }
import ./corridors
import ./draft { Draft }
import ./entrances { are_all_entries, begins_in_largest_piece, begins_with_first_fit }
import ./first_room
import ./geometry { Point, Rect }
import ./kind_graph { KindGraph }
import ./outline { Outline }
import ./pairs { Follower, Pairs }
import ./plan { Entry, Opening, Plan }
import ./sites { Footprint, Search, Site }
import ./strategy { Strategy }
import ./turns { Turn }
import ./walling
import ./wishes { Options, Wishes }

// A host that's twice this long is searched in tiles.
const tile_length = 32

// A kind may search all of a host's walls for each of its rooms if it has no more than this.
const few_rooms = 16

// A kind is an index in the wishes, and a host is the room that a new one is attached to.
type Grower {
  draft: Draft,
  graph: read KindGraph,
  strategy: read Strategy,
  pairs: Pairs,
  progress: List<Progress>,
  hosts: List<Host> = [],
  dead_ends: DeadEnds,
}

// How a new room is joined to its host.
type Way = door | corridor

// A placed room, as somewhere to attach others.
type Host {
  // The parts of its floor that have walls, starting from its way in. Most rooms have just one.
  tiles: List<Rect>,

  // Free ground only ever shrinks, so what didn't fit never will.
  misfits: List<Misfit> = [],
}

// A size that didn't fit by this way, at this many of a host's first tiles.
type Misfit { way: Way, size: Footprint, tiles: Size }

// How far one kind has got. A host that had no space for it is crowded, which leaves only a
// corridor to try. If that fails too, the host is passed over for good.
type Progress {
  // The hosts that could meet a need. They take turns, so that bathrooms spread over the bedrooms.
  partners: Deque<Int> = Deque(),
  crowded_partners: Deque<Int> = Deque(),

  // If none of those will do, any room may be the host, starting from the entrance.
  next_host: Size = 0,
  next_crowded_host: Size = 0,
}

// A plan, and for each kind, how many of its dead ends wall later rooms in.
internal data Grown { plan: Plan, blamed: List<Int> }

// Grows one plan. The wishes have been checked, and the entries are the outline's.
internal fn grow(
  wishes: Wishes,
  outline: Outline,
  entries: [Entry],
  options: Options,
  strategy: Strategy,
  edit rng: Rng,
) -> Grown {
  proved require wishes.makes_sense() and are_all_entries(entries, outline)
  claim result.plan.keeps_to(outline) and result.plan.has_only_rooms_of(wishes)
  claim result.plan.is_entered_as_allowed(outline)
    and begins_with_first_fit(result.plan, wishes, outline)
  claim begins_in_largest_piece(result.plan, wishes, outline)
    and result.plan.keeps_dead_ends_of(wishes)
  claim result.plan.has_no_corridor_over(options.max_corridor_length)
    and result.plan.exits.is_empty()

  graph = KindGraph.of(wishes)
  var grower = Grower {
    draft: Draft.new(wishes, graph, outline, options),
    graph,
    strategy,
    pairs: Pairs.new(graph, strategy.paired),
    progress: List.filled(wishes.kinds.size, Progress {}),
    dead_ends: if strategy.kept_open is :nothing { :heedless } else { :wary },
  }

  if first_room.place(edit grower.draft, entries, edit rng) is some(first) {
    grower.spread(first, edit rng)
  }

  proof grower.draft.plan.entry_is_allowed(outline)
  blamed = grower.blame()
  Grown { plan: grower.draft.into_plan(), blamed }
}

// A kind that ran out of space may find more beside the rooms that come after it. It's offered each
// of those at once, before a later kind can take the space. Looking for a corridor costs more, so
// that waits for the next round, and the rounds go on until nothing more fits.
fn Grower.spread(edit self, first: Int, edit rng: Rng) {
  claim (old @draft.plan.rooms).is_prefix_of(@draft.plan.rooms)
    and @draft.plan.entrance == old @draft.plan.entrance

  @add_host(@draft.plan.entrance else panic("the first room has the entrance"))
  @add_followers_and_links(0, edit rng)
  planned = turns.plan(@graph, @pairs, first, @strategy)
  loop {
    before = @draft.plan.rooms.size
    var unfinished = List<Turn>()
    for turn in planned {
      while @add_room(turn, edit rng) {
        while @earliest_with_space(unfinished, edit rng) is some(earlier) {
          if not @add_room(earlier, edit rng) and not @is_waiting(earlier.kind) {
            panic("there's space for a shared door")
          }
        }
      }

      if not @is_over(turn) { unfinished.push(turn) }
    }

    if @draft.plan.rooms.size > before { continue }
    if @dead_ends is not :waiting { return }

    // No other room has space, so there's nothing left to wait for.
    @dead_ends = :heedless
  }
}

// Returns false if the turn is over, there's no space, or it's a dead end that has to wait.
fn Grower.add_room(edit self, turn: Turn, edit rng: Rng) -> Bool {
  claim (old @draft.plan.rooms).is_prefix_of(@draft.plan.rooms)

  if @is_over(turn) or @is_waiting(turn.kind) { return false }
  (host, site) = @find_site(turn.kind, edit rng) else return false
  if @would_wall_in(turn.kind, host, site, edit rng) {
    @dead_ends = :waiting
    return false
  }

  @build(turn.kind, host, site)
  @add_followers_and_links(@draft.plan.rooms.size - 1, edit rng)
  true
}

// Gives the newest room its followers, and them theirs. Each room's other connections come after
// that, so that a bedroom doesn't take a corridor to the next one's bathroom.
fn Grower.add_followers_and_links(edit self, newest: Int, edit rng: Rng) {
  claim (old @draft.plan.rooms).is_prefix_of(@draft.plan.rooms)

  var room = newest
  while room < @draft.plan.rooms.size {
    for follower in copy @pairs.followers_of(@draft.needs.kind_of(room)) {
      @add_follower(room, follower, edit rng)
    }

    // The first room has no earlier one to connect to.
    if room > 0 { @draft.make_connections(room, edit rng) }
    room += 1
  }
}

// If there's no space for it at this host, it's left for its kind's own turn.
fn Grower.add_follower(edit self, host: Int, follower: Follower, edit rng: Rng) {
  claim (old @draft.plan.rooms).is_prefix_of(@draft.plan.rooms)

  kind = follower.kind
  is_due = follower.is_own or @is_behind(kind, @draft.needs.kind_of(host))
  if @draft.is_done(kind) or not is_due { return }

  // It doesn't go ahead of an earlier kind that's short of space.
  for earlier, share in @strategy.bet.first_items(kind) {
    if share is not :whole and not @draft.is_done(earlier) and @has_space_for(earlier, edit rng) {
      return
    }
  }

  footprints = @draft.draw_footprints(kind, edit rng)
  site = @site_at_partner(host, kind, footprints, @draw_ways(edit rng), edit rng) else return
  if not @would_wall_in(kind, host, site, edit rng) { @build(kind, host, site) }
}

// Says whether a kind has placed a smaller share of its rooms than another has.
fn Grower.is_behind(self, kind: Int, other: Int) -> Bool {
  i128(@draft.placed[kind]) * @draft.wishes.kinds[other].count
    < i128(@draft.placed[other]) * @draft.wishes.kinds[kind].count
}

// Returns the first turn that isn't over, and whose kind has space.
fn Grower.earliest_with_space(edit self, among: [Turn], edit rng: Rng) -> Turn? {
  for turn in among {
    if @is_over(turn) or @is_waiting(turn.kind) { continue }
    if @has_space_for(turn.kind, edit rng) { return turn }
  }

  none
}

// Says whether one more room of this kind could share a door with some host.
fn Grower.has_space_for(edit self, kind: Int, edit rng: Rng) -> Bool {
  footprints = @draft.draw_footprints(kind, edit rng)
  @at_any_host(kind, footprints.last_items(1), [:door], edit rng) is not none
}

fn Grower.is_over(self, turn: Turn) -> Bool {
  @draft.is_done(turn.kind) or @draft.placed[turn.kind] >= turn.up_to
}

// Returns a host and a site for one more room, or none if there's no space for it. Unless the
// options call for a corridor, there's only one if no host that's as good has space for a door.
fn Grower.find_site(edit self, kind: Int, edit rng: Rng) -> (Int, Site)? {
  footprints = @draft.draw_footprints(kind, edit rng)
  ways = @draw_ways(edit rng)
  @at_partner(kind, footprints, ways, edit rng)
    else @at_crowded_partner(kind, footprints, edit rng)
    else @at_any_host(kind, footprints, ways, edit rng)
    else @at_crowded_host(kind, footprints, edit rng)
}

fn Grower.draw_ways(self, edit rng: Rng) -> List<Way> {
  if rng.below(100) < @draft.options.corridor_percent { [:corridor, :door] } else { [:door] }
}

fn Grower.at_partner(
  edit self,
  kind: Int,
  footprints: [Footprint],
  ways: [Way],
  edit rng: Rng,
) -> (Int, Site)? {
  while @progress[kind].partners.pop_front() is some(host) {
    if @draft.needs.met_by(kind, [host]) == 0 { continue }

    // A bedroom that will get its own bathroom has no use for another's.
    if @brings_own(kind, host) and not @draft.is_done(@draft.needs.kind_of(host)) { continue }

    if @site_at_partner(host, kind, footprints, ways, edit rng) is some(site) {
      @progress[kind].partners.push_back(host)
      return (host, site)
    }

    @progress[kind].crowded_partners.push_back(host)
  }

  none
}

fn Grower.at_crowded_partner(
  edit self,
  kind: Int,
  footprints: [Footprint],
  edit rng: Rng,
) -> (Int, Site)? {
  while @progress[kind].crowded_partners.pop_front() is some(host) {
    if @draft.needs.met_by(kind, [host]) == 0 { continue }

    // One of the hosts that at_partner passed over might have had space for a door.
    if @brings_own(kind, host) { continue }

    site = @site_at(host, kind, footprints, [:corridor], edit rng) else continue
    @progress[kind].crowded_partners.push_back(host)
    return (host, site)
  }

  none
}

// Says whether a new room has its own follower of the host's kind, and the host doesn't need it.
fn Grower.brings_own(self, kind: Int, host: Int) -> Bool {
  @pairs.has_own(kind, @draft.needs.kind_of(host)) and not @draft.needs.lacks(host, kind)
}

fn Grower.at_any_host(
  edit self,
  kind: Int,
  footprints: [Footprint],
  ways: [Way],
  edit rng: Rng,
) -> (Int, Site)? {
  while @progress[kind].next_host < @draft.plan.rooms.size {
    host = @progress[kind].next_host
    if @site_at(host, kind, footprints, ways, edit rng) is some(site) { return (host, site) }
    @progress[kind].next_host += 1
  }

  none
}

fn Grower.at_crowded_host(
  edit self,
  kind: Int,
  footprints: [Footprint],
  edit rng: Rng,
) -> (Int, Site)? {
  while @progress[kind].next_crowded_host < @progress[kind].next_host {
    host = @progress[kind].next_crowded_host
    if @site_at(host, kind, footprints, [:corridor], edit rng) is some(site) { return (host, site) }
    @progress[kind].next_crowded_host += 1
  }

  none
}

fn Grower.site_at_partner(
  edit self,
  host: Int,
  kind: Int,
  footprints: [Footprint],
  ways: [Way],
  edit rng: Rng,
) -> Site? {
  // If the need is the host's own, a door to another host wouldn't meet it.
  tried = if @draft.needs.lacks(host, kind) { ways + [Way.corridor] } else { copy ways }
  @site_at(host, kind, footprints, tried, edit rng)
}

// Tries each of the ways in turn.
fn Grower.site_at(
  edit self,
  host: Int,
  kind: Int,
  footprints: [Footprint],
  ways: [Way],
  edit rng: Rng,
) -> Site? {
  if not @draft.needs.takes_links(host) { return none }

  least = try footprints.last()
  search = @draft.search_for(kind, footprints)
  (is_whole, tiles) = (@searches_whole_host(kind), @hosts[host].tiles.size)
  for way in ways {
    var next = @hosts[host].first_open_tile(way, least)
    while next < tiles {
      from = if is_whole { @draft.plan.rooms[host].floor } else { @hosts[host].tiles[next] }
      found = match way {
        :door => search.beside(host, from, edit rng)
        :corridor =>
          corridors.to_new_room(search, host, from, @draft.options.max_corridor_length, edit rng)
      }

      if found is some(site) { return search.tidy(site, @draft.wishes.kinds[kind]) }
      next = if is_whole { tiles } else { next + 1 }
      @hosts[host].misfits.push(Misfit { way, size: least, tiles: next })
    }
  }

  none
}

// Looking along all of a long hallway for each of its rooms takes quadratic time, so most rooms
// settle for the first tile that has space. Hubs can't, since they'd crowd each other there.
fn Grower.searches_whole_host(self, kind: Int) -> Bool {
  @draft.needs.is_hub(kind) or @draft.wishes.kinds[kind].count <= few_rooms
}

fn Host.first_open_tile(self, way: Way, least: Footprint) -> Size {
  var first: Size = 0
  for misfit in @misfits {
    if misfit.way == way and misfit.size.fits_in(least) { first = max(first, misfit.tiles) }
  }

  first
}

fn Grower.build(edit self, kind: Int, host: Int, site: Site) {
  proved require not @draft.is_done(kind)

  @draft.add_room(kind, host, site)
  @add_host(site.passage.last.at)
  if @dead_ends is :waiting and not @graph.dead_ends[kind] { @dead_ends = :wary }
}

// Adds the draft's newest room, which is entered here.
fn Grower.add_host(edit self, way_in: Point) {
  room = @draft.plan.rooms.size - 1
  tiles = @draft.plan.rooms[room].floor.outer_tiles(tile_length)
  @hosts.push(Host { tiles: tiles.sorted_by(tile => tile.distance_from(way_in)) })
  for partner in @graph.partners[@draft.needs.kind_of(room)] {
    @progress[partner].partners.push_back(room)
  }
}
