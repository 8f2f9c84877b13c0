// Has the dead ends wait rather than wall later rooms in. Once one of them would, they all wait
// until one more room is built, and then get the first chance again.

import random { Rng }
import ./draft { Draft }
import ./hosts { Hosts, Way }
import ./sites { Site }
import ./strategy { KeptOpen }
import ./walling

internal type Wait {
  kept_open: KeptOpen,

  // How many rooms the plan had when the latest wait began. It's over once the plan has more.
  began_at: Size? = none,
}

internal fn Wait.new(kept_open: KeptOpen) -> Wait { Wait { kept_open } }

internal fn Wait.begin(edit self, draft: Draft) { @began_at = draft.plan.rooms.size }

// Ends the wait for good, so that the dead ends take any place from now on.
internal fn Wait.give_up(edit self) { self = Wait.new(:nothing) }

internal fn Wait.is_on(self, draft: Draft) -> Bool { @began_at == draft.plan.rooms.size }

internal fn Wait.holds_back(self, draft: Draft, kind: Int) -> Bool {
  @is_on(draft) and draft.wishes.kinds[kind].is_dead_end
}

// Says whether a dead end at this site would close a way that's to be kept open. Ground that a
// later room couldn't have entered from here anyway isn't worth waiting for.
internal fn Wait.forbids(
  self,
  draft: Draft,
  edit hosts: Hosts,
  kind: Int,
  host: Int,
  site: Site,
  edit rng: Rng,
) -> Bool {
  if @kept_open is :nothing { return false }

  heeds_corridors = @kept_open is :doors_and_corridors
  ways: List<Way> = if heeds_corridors { [:door, :corridor] } else { [:door] }
  reach: Size = if heeds_corridors { draft.options.max_corridor_length } else { 0 }
  for least, later in walling.kinds_after(draft, kind) {
    footprints = [least]
    search = draft.search_for(later, footprints)
    if not walling.shuts_out(search, least, site.floor, site.passage.corridor, reach) { continue }

    for near in [host] + sites.neighbors(draft.plan, site.floor) {
      if hosts.site_at(draft, search, near, ways, edit rng) is not none { return true }
    }
  }

  false
}
