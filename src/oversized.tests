import ./geometry { Point }
import ./wishes { Span }

fn fits(width: Int, length: Int, outline: Outline) -> Bool {
  most = Int.max_value()
  fits_anywhere(
    RoomKind { name: "den", width: Span(width, most), length: Span(length, most) },
    outline,
  )
}

test "a kind fits anywhere if its least floor and its walls do, turned either way" {
  outline = Outline.rectangle(7, 5)
  expect fits(5, 3, outline) and fits(3, 5, outline)
  expect not fits(6, 3, outline)
    and not fits(5, 4, outline)
    and not fits(Int.max_value(), 1, outline)

  notched = Outline.of(7, 5, at => at != Point { x: 0, y: 0 })
  expect not fits(5, 3, notched) and fits(4, 3, notched) and fits(5, 2, notched)
}
