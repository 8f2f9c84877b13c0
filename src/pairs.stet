// Plans which kinds are placed in pairs, as a bed and then its bath. Rooms that are placed one
// after another wall each other in, so without pairs the inner ones can't be linked to a later
// kind.

import ./kind_graph { KindGraph }

// A kind whose rooms are placed along with those of another, its leader. If there are enough, each
// of the leader's rooms gets its own. Otherwise they're spread evenly among them.
internal data Follower { kind: Int, is_own: Bool }

// For each kind, the kinds that it leads.
internal type Pairs { followers: List<List<Follower>> }

// A target is shared if the kind that needs it has at least twice as many rooms, as beds share a
// hallway. That's settled by the wish list, unlike a hub in needs.stet, which stops being one as
// the rooms that need it are placed.
type Sharing {
  // For each kind, the targets that its rooms have to share.
  shared_targets: List<List<Int>>,

  // For each kind, whether it's such a target.
  is_shared: List<Bool>,
}

// Only the kinds in `paired` follow another.
internal fn Pairs.new(graph: KindGraph, paired: Set<Int>) -> Pairs {
  sharing = Sharing.of(graph)
  followers = List.filled_by(graph.size(), leader => {
    graph.partners[leader].filter_map(kind => {
      if paired.has(kind) { as_follower(graph, sharing, kind, leader) } else { none }
    })
  })

  Pairs { followers }
}

internal fn Pairs.followers_of(self, leader: Int) -> [Follower] { @followers[leader] }

internal fn Pairs.leads(self, leader: Int, kind: Int) -> Bool {
  @followers[leader].any(follower => follower.kind == kind)
}

// Says whether each of the leader's rooms brings its own room of this kind.
internal fn Pairs.has_own(self, leader: Int, kind: Int) -> Bool {
  @followers[leader].has(Follower { kind, is_own: true })
}

// Returns how a kind follows one of its partners, or none if it doesn't.
fn as_follower(graph: KindGraph, sharing: Sharing, kind: Int, leader: Int) -> Follower? {
  has_one_each = graph.counts[kind] >= graph.counts[leader]

  // A dead end can't be linked later, so it follows even a partner that's later in the list.
  if graph.dead_ends[kind] { return Follower { kind, is_own: has_one_each } }
  if not is_free_to_follow(graph, kind, leader) { return none }

  // Pairing a house's or an office's rooms any further costs more connections than it makes.
  is_own = has_one_each and not sharing.is_shared[kind]
  needs_one_each = is_own and graph.targets[leader].has(kind)
  if needs_one_each or sharing.is_packed(leader, kind) { Follower { kind, is_own } } else { none }
}

// A kind only follows an earlier one, and two single rooms need no pairing. One that needs some
// other earlier kind has to be free to go beside that.
fn is_free_to_follow(graph: KindGraph, kind: Int, leader: Int) -> Bool {
  leader < kind
    and max(graph.counts[leader], graph.counts[kind]) >= 2
    and graph.targets[kind].all(
      target => target >= kind or target == leader or graph.dead_ends[target]
    )
}

fn Sharing.of(graph: KindGraph) -> Sharing {
  shared_targets = List.filled_by(graph.size(), kind => {
    graph.targets[kind].filter(target => {
      not graph.dead_ends[target] and graph.counts[target] <= graph.counts[kind] / 2
    })
  })

  var is_shared = List.filled(graph.size(), false)
  for targets in shared_targets {
    for target in targets { is_shared[target] = true }
  }

  Sharing { shared_targets, is_shared }
}

// Says whether a leader's rooms would be packed against each other. They are if they aren't shared
// themselves, and have no shared target to line up along, unless that's the follower.
fn Sharing.is_packed(self, leader: Int, follower: Int) -> Bool {
  not @is_shared[leader] and @shared_targets[leader].all(target => target == follower)
}
