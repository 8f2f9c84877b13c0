// Measures an outline's pieces. A piece is a set of cells that are joined side to side, and not
// just at a corner. A plan can't cross from one to another.

part of outline

// Counts the cells of the piece that a point is in. It's 0 for a point that's outside.
internal fn Outline.piece_size(self, at: Point) -> Size {
  if @piece_sizes.get(at.y) is some(row) and row.get(at.x) is some(size) { size } else { 0 }
}

fn measure_pieces(rows: [List<Bool>]) -> List<List<Size>> {
  var sizes = rows.map(row => List<Size>.filled(row.size, 0))
  var unseen = copy rows
  for y, row in rows {
    for x in 0..row.size {
      if not unseen[y][x] { continue }
      runs = remove_piece(edit unseen, Point { x, y })
      cells = runs.sum(run => run.width())
      for run in runs { sizes[run.top][run.left..run.right].fill(cells) }
    }
  }

  sizes
}

// Clears the cells that are joined to this one, and returns them as runs along the rows. That's
// many times faster than a flood of single cells.
fn remove_piece(edit rows: List<List<Bool>>, start: Point) -> List<Rect> {
  var runs: List<Rect> = [remove_run(edit rows[start.y], start)], followed = 0
  while runs.get(followed) is some(run) {
    followed += 1
    for y in [run.top - 1, run.bottom] {
      edit row = rows.get(y) else continue
      for x in run.left..run.right {
        if row[x] { runs.push(remove_run(edit row, Point { x, y })) }
      }
    }
  }

  runs
}

fn remove_run(edit row: List<Bool>, at: Point) -> Rect {
  var left = at.x, right = at.x
  while left > 0 and row[left - 1] { left -= 1 }
  while right < row.size and row[right] { right += 1 }
  row[left..right].fill(false)
  Rect { ..Rect.of_cell(at), left, right }
}
