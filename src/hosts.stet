// Chooses the host of each new room, which is the placed room that it's attached to. It remembers
// where there was no space, so that no wall is searched twice in vain.

import random { Rng }
import ./corridors
import ./draft { Draft }
import ./geometry { Point, Rect }
import ./kind_graph { KindGraph }
import ./pairs { Pairs }
import ./sites { Footprint, Search, Site }

// A host that's twice this long is searched in tiles.
const tile_length = 32

// A kind may search all of a host's walls for each of its rooms if it has no more than this.
const few_rooms = 16

// How a new room is joined to its host.
internal type Way = door | corridor

internal type Hosts {
  graph: read KindGraph,
  pairs: read Pairs,

  // One for each placed room.
  rooms: List<Host> = [],

  // One for each kind.
  queues: List<Queue>,
}

// A placed room, as somewhere to attach others.
type Host {
  // The parts of its floor that have walls, starting from its way in. Most rooms have just one.
  tiles: List<Rect>,

  // Free ground only ever shrinks, so what didn't fit never will.
  misfits: List<Misfit> = [],
}

// A size that didn't fit by this way, at this many of a host's first tiles.
type Misfit { way: Way, size: Footprint, tiles: Size }

// The hosts that one kind has yet to try. One that had no space for it is crowded, which leaves
// only a corridor to try. If that fails too, the host is passed over for good.
type Queue {
  // The hosts that could meet a need. They rotate, so that bathrooms spread over the bedrooms.
  partners: Deque<Int> = Deque(),
  crowded_partners: Deque<Int> = Deque(),

  // If none of those will do, any room may be the host, starting from the entrance.
  next_host: Size = 0,
  next_crowded_host: Size = 0,
}

internal fn Hosts.new(graph: KindGraph, pairs: Pairs) -> Hosts {
  Hosts { graph, pairs, queues: List.filled(graph.size(), Queue {}) }
}

// Adds the draft's next room, which is entered here.
internal fn Hosts.add(edit self, draft: Draft, way_in: Point) {
  room = @rooms.size
  tiles = draft.plan.rooms[room].floor.outer_tiles(tile_length)
  @rooms.push(Host { tiles: tiles.sorted_by(tile => tile.distance_from(way_in)) })
  for partner in @graph.partners[draft.needs.kind_of(room)] {
    @queues[partner].partners.push_back(room)
  }
}

// Returns a host and a site for one more room, or none if there's no space for it. Unless the
// options call for a corridor, there's only one if no host that's as good has space for a door.
internal fn Hosts.find_site(edit self, draft: Draft, kind: Int, edit rng: Rng) -> (Int, Site)? {
  footprints = draft.draw_footprints(kind, edit rng)
  search = draft.search_for(kind, footprints)
  ways = draw_ways(draft, edit rng)
  @at_partner(draft, search, ways, edit rng)
    else @at_crowded_partner(draft, search, edit rng)
    else @at_any_host(draft, search, ways, edit rng)
    else @at_crowded_host(draft, search, edit rng)
}

// Returns a site for one more room at just this host, which is its leader.
internal fn Hosts.find_follower_site(
  edit self,
  draft: Draft,
  kind: Int,
  host: Int,
  edit rng: Rng,
) -> Site? {
  footprints = draft.draw_footprints(kind, edit rng)
  ways = draw_ways(draft, edit rng)
  @site_at_partner(draft, draft.search_for(kind, footprints), host, ways, edit rng)
}

// Says whether one more room of this kind could share a door with some host.
internal fn Hosts.have_space_for(edit self, draft: Draft, kind: Int, edit rng: Rng) -> Bool {
  footprints = draft.draw_footprints(kind, edit rng)
  least = draft.search_for(kind, footprints.last_items(1))
  @at_any_host(draft, least, [:door], edit rng) is not none
}

fn draw_ways(draft: Draft, edit rng: Rng) -> List<Way> {
  if rng.below(100) < draft.options.corridor_percent { [:corridor, :door] } else { [:door] }
}

fn Hosts.at_partner(
  edit self,
  draft: Draft,
  search: Search,
  ways: [Way],
  edit rng: Rng,
) -> (Int, Site)? {
  kind = search.kind
  while @queues[kind].partners.pop_front() is some(host) {
    if draft.needs.met_by(kind, [host]) == 0 { continue }

    // A bedroom that will get its own bathroom has no use for another's.
    if @brings_own(draft, kind, host) and not draft.is_done(draft.needs.kind_of(host)) { continue }

    if @site_at_partner(draft, search, host, ways, edit rng) is some(site) {
      @queues[kind].partners.push_back(host)
      return (host, site)
    }

    @queues[kind].crowded_partners.push_back(host)
  }

  none
}

fn Hosts.at_crowded_partner(
  edit self,
  draft: Draft,
  search: Search,
  edit rng: Rng,
) -> (Int, Site)? {
  kind = search.kind
  while @queues[kind].crowded_partners.pop_front() is some(host) {
    if draft.needs.met_by(kind, [host]) == 0 { continue }

    // One of the hosts that at_partner passed over might have had space for a door.
    if @brings_own(draft, kind, host) { continue }

    site = @site_at(draft, search, host, [:corridor], edit rng) else continue
    @queues[kind].crowded_partners.push_back(host)
    return (host, site)
  }

  none
}

// Says whether a new room has its own follower of the host's kind, and the host doesn't need it.
fn Hosts.brings_own(self, draft: Draft, kind: Int, host: Int) -> Bool {
  @pairs.has_own(kind, draft.needs.kind_of(host)) and not draft.needs.lacks(host, kind)
}

fn Hosts.at_any_host(
  edit self,
  draft: Draft,
  search: Search,
  ways: [Way],
  edit rng: Rng,
) -> (Int, Site)? {
  kind = search.kind
  while @queues[kind].next_host < @rooms.size {
    host = @queues[kind].next_host
    if @site_at(draft, search, host, ways, edit rng) is some(site) { return (host, site) }
    @queues[kind].next_host += 1
  }

  none
}

fn Hosts.at_crowded_host(edit self, draft: Draft, search: Search, edit rng: Rng) -> (Int, Site)? {
  kind = search.kind
  while @queues[kind].next_crowded_host < @queues[kind].next_host {
    host = @queues[kind].next_crowded_host
    if @site_at(draft, search, host, [:corridor], edit rng) is some(site) { return (host, site) }
    @queues[kind].next_crowded_host += 1
  }

  none
}

fn Hosts.site_at_partner(
  edit self,
  draft: Draft,
  search: Search,
  host: Int,
  ways: [Way],
  edit rng: Rng,
) -> Site? {
  // If the need is the host's own, a door to another host wouldn't meet it.
  tried = if draft.needs.lacks(host, search.kind) { ways + [Way.corridor] } else { copy ways }
  @site_at(draft, search, host, tried, edit rng)
}

// Tries the ways in order.
internal fn Hosts.site_at(
  edit self,
  draft: Draft,
  search: Search,
  host: Int,
  ways: [Way],
  edit rng: Rng,
) -> Site? {
  if not draft.needs.takes_links(host) { return none }

  least = try search.footprints.last()
  (is_whole, tiles) = (searches_whole_host(draft, search.kind), @rooms[host].tiles.size)
  for way in ways {
    var next = @rooms[host].first_open_tile(way, least)
    while next < tiles {
      from = if is_whole { draft.plan.rooms[host].floor } else { @rooms[host].tiles[next] }
      found = match way {
        :door => search.beside(host, from, edit rng)
        :corridor =>
          corridors.to_new_room(search, host, from, draft.options.max_corridor_length, edit rng)
      }

      if found is some(site) { return search.tidy(site, draft.wishes.kinds[search.kind]) }
      next = if is_whole { tiles } else { next + 1 }
      @rooms[host].misfits.push(Misfit { way, size: least, tiles: next })
    }
  }

  none
}

// Looking along all of a long hallway for each of its rooms takes quadratic time, so most rooms
// settle for the first tile that has space. Hubs can't, since they'd crowd each other there.
fn searches_whole_host(draft: Draft, kind: Int) -> Bool {
  draft.needs.is_hub(kind) or draft.wishes.kinds[kind].count <= few_rooms
}

fn Host.first_open_tile(self, way: Way, least: Footprint) -> Size {
  var first: Size = 0
  for misfit in @misfits {
    if misfit.way == way and misfit.size.fits_in(least) { first = max(first, misfit.tiles) }
  }

  first
}
