// Grows a plan outward from its entrance, one room at a time, by running the turns of its kinds
// and bringing in their followers.

import random { Rng }
import ./draft { Draft }
import ./entrances { are_all_entries, begins_in_largest_piece, begins_with_first_fit }
import ./first_room
import ./hosts { Hosts }
import ./kind_graph { KindGraph }
import ./outline { Outline }
import ./pairs { Follower, Pairs }
import ./plan { Entry, Plan }
import ./sites { Site }
import ./strategy { Strategy }
import ./turns { Turn }
import ./waiting { Wait }
import ./walling
import ./wishes { Options, Wishes }

// A kind is an index in the wishes, and a host is the room that a new one is attached to.
type Grower {
  draft: Draft,
  graph: read KindGraph,
  strategy: read Strategy,
  pairs: read Pairs,
  hosts: Hosts,
  wait: Wait,
}

// A plan, and for each kind, how many of its dead ends wall later rooms in.
internal data Grown { plan: Plan, blamed: List<Int> }

// Grows one plan. The wishes have been checked, and the entries are the outline's.
internal fn grow(
  wishes: Wishes,
  outline: Outline,
  entries: [Entry],
  options: Options,
  strategy: Strategy,
  edit rng: Rng,
) -> Grown {
  proved require wishes.makes_sense() and are_all_entries(entries, outline)
  claim result.plan.keeps_to(outline) and result.plan.has_only_rooms_of(wishes)
  claim result.plan.is_entered_as_allowed(outline)
    and begins_with_first_fit(result.plan, wishes, outline)
  claim begins_in_largest_piece(result.plan, wishes, outline)
    and result.plan.keeps_dead_ends_of(wishes)
  claim result.plan.has_no_corridor_over(options.max_corridor_length)
    and result.plan.exits.is_empty()

  graph = KindGraph.of(wishes)
  pairs = Pairs.new(graph, strategy.paired)
  var grower = Grower {
    draft: Draft.new(wishes, graph, outline, options),
    graph,
    strategy,
    pairs,
    hosts: Hosts.new(graph, pairs),
    wait: Wait.new(strategy.kept_open),
  }

  if first_room.place(edit grower.draft, entries, edit rng) is some(first) {
    grower.spread(first, edit rng)
  }

  proof grower.draft.plan.entry_is_allowed(outline)
  blamed = walling.blame(grower.draft)
  Grown { plan: grower.draft.into_plan(), blamed }
}

// A kind that ran out of space may find more beside the rooms that come after it. It's offered each
// of those at once, before a later kind can take the space. Looking for a corridor costs more, so
// that waits for the next round, and the rounds go on until nothing more fits.
fn Grower.spread(edit self, first: Int, edit rng: Rng) {
  claim (old @draft.plan.rooms).is_prefix_of(@draft.plan.rooms)
    and @draft.plan.entrance == old @draft.plan.entrance

  @hosts.add(@draft, @draft.plan.entrance else panic("the first room has the entrance"))
  @add_followers_and_links(0, edit rng)
  planned = turns.plan(@graph, @pairs, first, @strategy)
  loop {
    before = @draft.plan.rooms.size
    var unfinished = List<Turn>()
    for turn in planned {
      while @add_room(turn, edit rng) {
        while @earliest_with_space(unfinished, edit rng) is some(earlier) {
          if not @add_room(earlier, edit rng) and not @wait.holds_back(@draft, earlier.kind) {
            panic("there's space for a shared door")
          }
        }
      }

      if not @is_over(turn) { unfinished.push(turn) }
    }

    if @draft.plan.rooms.size > before { continue }
    if not @wait.is_on(@draft) { return }

    // No other room has space, so there's nothing left to wait for.
    @wait.give_up()
  }
}

// Returns false if the turn is over, there's no space, or it's a dead end that has to wait.
fn Grower.add_room(edit self, turn: Turn, edit rng: Rng) -> Bool {
  claim (old @draft.plan.rooms).is_prefix_of(@draft.plan.rooms)

  if @is_over(turn) or @wait.holds_back(@draft, turn.kind) { return false }
  (host, site) = @hosts.find_site(@draft, turn.kind, edit rng) else return false
  if @wait.forbids(@draft, edit @hosts, turn.kind, host, site, edit rng) {
    @wait.begin(@draft)
    return false
  }

  @build(turn.kind, host, site)
  @add_followers_and_links(@draft.plan.rooms.size - 1, edit rng)
  true
}

// Gives the newest room its followers, and them theirs. Each room's other connections come after
// that, so that a bedroom doesn't take a corridor to the next one's bathroom.
fn Grower.add_followers_and_links(edit self, newest: Int, edit rng: Rng) {
  claim (old @draft.plan.rooms).is_prefix_of(@draft.plan.rooms)

  var room = newest
  while room < @draft.plan.rooms.size {
    for follower in @pairs.followers_of(@draft.needs.kind_of(room)) {
      @add_follower(room, follower, edit rng)
    }

    // The first room has no earlier one to connect to.
    if room > 0 { @draft.make_connections(room, edit rng) }
    room += 1
  }
}

// If there's no space for it at this host, it's left for its kind's own turn.
fn Grower.add_follower(edit self, host: Int, follower: Follower, edit rng: Rng) {
  claim (old @draft.plan.rooms).is_prefix_of(@draft.plan.rooms)

  kind = follower.kind
  is_due = follower.is_own or @is_behind(kind, @draft.needs.kind_of(host))
  if @draft.is_done(kind) or not is_due { return }

  // It doesn't go ahead of an earlier kind that's short of space.
  for earlier, share in @strategy.bet.first_items(kind) {
    if share is not :whole
        and not @draft.is_done(earlier)
        and @hosts.have_space_for(@draft, earlier, edit rng) {
      return
    }
  }

  site = @hosts.find_follower_site(@draft, kind, host, edit rng) else return
  if not @wait.forbids(@draft, edit @hosts, kind, host, site, edit rng) { @build(kind, host, site) }
}

// Says whether a kind has placed a smaller fraction of its rooms than another has.
fn Grower.is_behind(self, kind: Int, other: Int) -> Bool {
  i128(@draft.placed[kind]) * @draft.wishes.kinds[other].count
    < i128(@draft.placed[other]) * @draft.wishes.kinds[kind].count
}

// Returns the first turn that isn't over, and whose kind has space.
fn Grower.earliest_with_space(edit self, among: [Turn], edit rng: Rng) -> Turn? {
  for turn in among {
    if @is_over(turn) or @wait.holds_back(@draft, turn.kind) { continue }
    if @hosts.have_space_for(@draft, turn.kind, edit rng) { return turn }
  }

  none
}

fn Grower.is_over(self, turn: Turn) -> Bool {
  @draft.is_done(turn.kind) or @draft.placed[turn.kind] >= turn.up_to
}

fn Grower.build(edit self, kind: Int, host: Int, site: Site) {
  proved require not @draft.is_done(kind)

  @draft.add_room(kind, host, site)
  @hosts.add(@draft, site.passage.last.at)
}
