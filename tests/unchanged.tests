// A list that asks for no exit and no longest walk gives the plans that it did before those wishes
// were added.

import codec
import floorplan { Outline, Rect }
import sha256
import ./rules { cells_of }
import ./samples { for_100_seeds, readme_house }

test "README's house has the same plans, cell for cell" {
  cells = cells_of(Rect { left: 0, top: 0, right: 24, bottom: 12 })
  var labels = ""
  for outcome in for_100_seeds(readme_house(), Outline.rectangle(24, 12)) {
    labels.add("{cells.map(at => outcome.plan.cell(at))}\n")
  }

  expect codec.hex(sha256.sha256(labels))
    == "2fbf60ad7cea32ba2b34212c3ed5e0ba02d62c7da63cc3f5ec867077b879c323"
}
