test "only floors and the ways between them are walkable" {
  open =
    each(Cell.floor(0), Cell.corridor(0), Cell.door(0), Cell.entrance, Cell.exit(0), Cell.approach)
  closed = each(Cell.outside, Cell.unused, Cell.wall)
  expect open.is_walkable() and not closed.is_walkable() and not closed.is_floor()
  expect open.is_floor() == (open == :floor(0) or open == :corridor(0))
}
