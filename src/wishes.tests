fn hall() -> RoomKind {
  RoomKind { name: "hall", width: Span(1, 1), length: Span(2, 9) }
}

test "a list may be empty, ask for none of a kind, or connect a kind to itself" {
  Wishes { kinds: [] }.check()
  Wishes { kinds: [RoomKind { ..hall(), count: 0 }] }.check()
  Wishes { kinds: [hall()], connections: [Connection { from: "hall", to: "hall" }] }.check()
}

test "a name has to stand for exactly one kind" {
  expect Wishes { kinds: [hall(), hall()] }.check() fails :duplicate_kind("hall")

  connection = each(Connection { from: "hall", to: "den" }, Connection { from: "den", to: "hall" })
  expect Wishes { kinds: [hall()], connections: [connection] }.check() fails :unknown_kind("den")
}

test "sizes and counts have to be possible" {
  span = each(Span(0, 3), Span(4, 3), Span(-2, -1))
  expect Wishes { kinds: [RoomKind { ..hall(), width: span }] }.check() fails :bad_size("hall")
  expect Wishes { kinds: [RoomKind { ..hall(), length: span }] }.check() fails :bad_size("hall")
  expect Wishes { kinds: [RoomKind { ..hall(), count: -1 }] }.check() fails :bad_count("hall")
}

test "a refusal names the fault in a wish for exits" {
  expect Wishes { kinds: [hall()], exit_kinds: ["hall", "den"] }.check() fails :unknown_exit_kind(
    "den"
  )
  expect "{WishError.unknown_exit_kind("den")}"
    == "exits are allowed in 'den', which isn't a kind of room"
  expect "{WishError.bad_exit_count}" == "the number of exits is negative"
  expect "{WishError.bad_exit_spacing}" == "the spacing of exits is negative"
}

test "a longest walk may be 0, but not negative" {
  Wishes { kinds: [hall()], longest_walk: 0 }.check()
  expect Wishes { kinds: [hall()], longest_walk: -1 }.check() fails :bad_longest_walk
  expect "{WishError.bad_longest_walk}" == "the longest walk is negative"
}

test "a refusal says which kind is at fault, and how" {
  expect "{WishError.duplicate_kind("den")}" == "there are two kinds of room named 'den'"
  expect "{WishError.unknown_kind("den")}" == "a connection names 'den', which isn't a kind of room"
  expect "{WishError.bad_count("den")}" == "the count of 'den' is negative"
  expect "{WishError.bad_size("den")}"
    == "the sizes of 'den' need a min of at least 1, and a max that's no less"
}
