// The wish list that a plan is grown from.

import ./geometry { Rect }

// A number of cells from min to max, including both.
pub data Span { min: Int, max: Int }

// The sizes are of the floor, without its walls. A room may be turned, so its length can run either
// from north to south or from east to west.
pub data RoomKind {
  name: Text,
  width: Span,
  length: Span,
  count: Int = 1,

  // Nobody walks through a dead end. It has at most one link, and no exit.
  is_dead_end: Bool = false,
}

// Asks that each room of one kind has a door or a corridor to some other room of the second kind.
pub data Connection { from: Text, to: Text }

// The entrance leads into the first kind that isn't a dead end. Earlier kinds get their space
// before later ones, apart from dead ends that would wall those in.
pub data Wishes {
  kinds: List<RoomKind>,
  connections: List<Connection> = [],

  // How many ways out to build besides the entrance.
  exits: Int = 0,

  // The kinds of room that may have an exit. If it's empty, any may. A dead end never does.
  exit_kinds: List<Text> = [],

  // The fewest steps from a new exit's gap to the nearest way out that's already there.
  exit_spacing: Int = 10,

  // The most steps from any cell of a room to the nearest way out, or none for no limit.
  longest_walk: Int? = none,
}

pub type Percent = Int where 0 <= it <= 100
pub type Attempts = Int where it >= 1

// How a plan is grown.
pub data Options {
  // The most cells in a corridor, not counting its doors. With 0, rooms only share doors.
  max_corridor_length: Size = 12,

  // How often a corridor is tried before a shared door. With 0, there's only a corridor where no
  // shared door will do, as in a house. A dungeon wants more.
  corridor_percent: Percent = 0,

  // How many plans may be grown in search of one that meets every wish.
  attempts: Attempts = 20,
}

// A Text is the name of the kind that's at fault.
pub type WishError =
  | duplicate_kind(Text)
  | unknown_kind(Text)
  | bad_size(Text)
  | bad_count(Text)
  | bad_exit_count
  | unknown_exit_kind(Text)
  | bad_exit_spacing
  | bad_longest_walk

WishError is Shown {
  fn text(self) -> Text {
    match self {
      :duplicate_kind(name) => "there are two kinds of room named '{name}'"
      :unknown_kind(name) => "a connection names '{name}', which isn't a kind of room"
      :bad_size(name) => "the sizes of '{name}' need a min of at least 1, and a max that's no less"
      :bad_count(name) => "the count of '{name}' is negative"
      :bad_exit_count => "the number of exits is negative"
      :unknown_exit_kind(name) => "exits are allowed in '{name}', which isn't a kind of room"
      :bad_exit_spacing => "the spacing of exits is negative"
      :bad_longest_walk => "the longest walk is negative"
    }
  }
}

pub fn Span.new(min: Int, max: Int) -> Span { Span { min, max } }

pub fn Span.has(self, cells: Int) -> Bool { @min <= cells <= @max }

// Says whether a floor has a size that this kind allows, turned either way.
pub fn RoomKind.allows(self, floor: Rect) -> Bool {
  claim result == @has_size_of(floor)

  (across, down) = (floor.width(), floor.height())
  (@width.has(across) and @length.has(down)) or (@width.has(down) and @length.has(across))
}

// The same as allows, for claims. It's written out again so that a slip in one can't change both.
pub spec fn RoomKind.has_size_of(self, floor: Rect) -> Bool {
  (across, down) = (floor.right - floor.left, floor.bottom - floor.top)
  (@width.min <= across <= @width.max and @length.min <= down <= @length.max)
    or (@width.min <= down <= @width.max and @length.min <= across <= @length.max)
}

internal fn Wishes.allows_exit_from(self, kind: Str) -> Bool {
  (@exit_kinds.is_empty() or @exit_kinds.has(kind))
    and not @kinds.any(listed => listed.is_dead_end and listed.name == kind)
}

// Fails if the list makes no sense. One that merely asks for too much is fine.
pub fn Wishes.check(self) fails WishError {
  claim succeeds == @makes_sense()

  var names = Set<Text>()
  for index, kind in @kinds {
    invariant every name: Text {
      names.has(name) == any i in 0..index { @kinds[i].name == name }
    }

    if names.has(kind.name) { fail :duplicate_kind(kind.name) }
    if not (is_size(kind.width) and is_size(kind.length)) { fail :bad_size(kind.name) }
    if kind.count < 0 { fail :bad_count(kind.name) }
    names.add(kind.name)
  }

  for connection in @connections {
    if not names.has(connection.from) { fail :unknown_kind(connection.from) }
    if not names.has(connection.to) { fail :unknown_kind(connection.to) }
  }

  for name in @exit_kinds {
    if not names.has(name) { fail :unknown_exit_kind(name) }
  }

  if @exits < 0 { fail :bad_exit_count }
  if @exit_spacing < 0 { fail :bad_exit_spacing }
  if @longest_walk is some(limit) and limit < 0 { fail :bad_longest_walk }
}

// Each name stands for one kind, and each number is possible.
pub spec fn Wishes.makes_sense(self) -> Bool {
  @has_unique_names()
    and (every kind in @kinds { kind.makes_sense() })
    and (every connection in @connections { @lists(connection.from) and @lists(connection.to) })
    and (every name in @exit_kinds { @lists(name) })
    and @exits >= 0
    and @exit_spacing >= 0
    and if @longest_walk is some(limit) { limit >= 0 }
}

pub spec fn RoomKind.makes_sense(self) -> Bool {
  1 <= @width.min <= @width.max and 1 <= @length.min <= @length.max and @count >= 0
}

pub spec fn Wishes.lists(self, name: Str) -> Bool {
  any kind in @kinds { kind.name == name }
}

pub spec fn Wishes.has_dead_end(self, name: Str) -> Bool {
  any kind in @kinds { kind.name == name and kind.is_dead_end }
}

pub spec fn Wishes.has_unique_names(self) -> Bool {
  every i in 0..@kinds.size {
    every j in 0..i { @kinds[i].name != @kinds[j].name }
  }
}

fn is_size(span: Span) -> Bool { 1 <= span.min <= span.max }
