// Pins every cell of the plans that README's house gets from the seeds 0 to 99, with and without
// exits. A user may keep a seed in place of its plan, so a change to these has to be deliberate.

import codec
import floorplan { Outline, Rect, Wishes }
import sha256
import ./cells { cells_of }
import ./samples { for_100_seeds, readme_house }

fn digest_of_cells(wishes: Wishes) -> Text {
  cells = cells_of(Rect { left: 0, top: 0, right: 24, bottom: 12 })
  var labels = ""
  for outcome in for_100_seeds(wishes, Outline.rectangle(24, 12)) {
    labels.add("{cells.map(at => outcome.plan.cell(at))}\n")
  }

  codec.hex(sha256.sha256(labels))
}

test "README's house has the pinned plans, cell for cell" {
  expect digest_of_cells(readme_house())
    == "2fbf60ad7cea32ba2b34212c3ed5e0ba02d62c7da63cc3f5ec867077b879c323"
}

test "README's house with exits has the pinned plans, cell for cell" {
  expect digest_of_cells(Wishes { ..readme_house(), exits: 2, longest_walk: 15 })
    == "d45cc631039739a44c361365827c573e6d00540a4586dc5b3eb25b3dbbf9511a"
}
