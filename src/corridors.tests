import ./outline { Outline }

test "there's space somewhere just if some area of that size is unused" (rows: [[Bool; 4]; 3]) {
  outline = Outline.of(4, 3, at => rows[at.y][at.x])
  footprint = Footprint { width: each(1..=3), length: each(1..=5) }
  var fits = false
  for (width, height) in footprint.turns() {
    for top in 0..3 {
      for left in 0..4 {
        if outline.covers(Rect { left, top, right: left + width, bottom: top + height }) {
          fits = true
        }
      }
    }
  }

  expect has_space_anywhere(Plan.new(outline), footprint) == fits
}

test "routes are only cut off from a small patch that none of them starts in" {
  // The patch is west of the gap, and the open ground is east of it.
  plan = Plan.new(Outline.of(60, 20, at => at.x > 5 or (at.x < 5 and at.y < 3)))
  [patch, near, far] = [0, 10, 50].map(x => Opening { at: Point { x, y: 1 }, direction: :east })
    else panic("there are three")

  expect Routes.new(plan, [near], 99).are_cut_off([patch])
  expect not Routes.new(plan, [near], 99).are_cut_off([patch, far])
  expect not Routes.new(plan, [near, patch], 99).are_cut_off([patch])
}
