// Measures an outline's pieces. A piece is a set of cells that are joined side to side, and not
// just at a corner. A plan can't cross from one to another.

part of outline

// Counts the cells of the piece that a point is in. It's 0 for a point that's outside.
internal fn Outline.piece_size(self, at: Point) -> Size {
  if @piece_sizes.get(at.y) is some(row) and row.get(at.x) is some(size) { size } else { 0 }
}

fn measure_pieces(rows: [List<Bool>]) -> List<List<Size>> {
  var sizes = rows.map(row => List<Size>.filled(row.size, 0))
  var unseen = copy rows
  for y, row in rows {
    for x in 0..row.size {
      if not unseen[y][x] { continue }
      piece = remove_piece(edit unseen, Point { x, y })
      for at in piece { sizes[at.y][at.x] = piece.size }
    }
  }

  sizes
}

// Clears the cells that are joined to this one, and returns them.
fn remove_piece(edit rows: List<List<Bool>>, start: Point) -> List<Point> {
  var piece: List<Point> = [start], followed = 0
  rows[start.y][start.x] = false
  while piece.get(followed) is some(from) {
    followed += 1
    for direction in Direction.all {
      at = from.step(direction)
      if rows.get(at.y) is some(row) and row.get(at.x) is some(true) {
        rows[at.y][at.x] = false
        piece.push(at)
      }
    }
  }

  piece
}
