// A list that asks for no exit and no longest walk gives the plans that it did before those wishes
// were added.

import codec
import floorplan { Outline, Rect, Wishes }
import sha256
import ./rules { cells_of }
import ./samples { connection, for_100_seeds, kind }

test "README's house has the same plans, cell for cell" {
  wishes = Wishes {
    kinds: [
      kind("hall", (2, 3), (6, 9)),
      kind("lounge", (4, 6), (6, 8)),
      kind("bed", (3, 4), (4, 6), 3),
    ],
    connections: [connection("lounge", "hall"), connection("bed", "hall")],
  }

  cells = cells_of(Rect { left: 0, top: 0, right: 24, bottom: 12 })
  var labels = ""
  for outcome in for_100_seeds(wishes, Outline.rectangle(24, 12)) {
    labels.add("{cells.map(at => outcome.plan.cell(at))}\n")
  }

  expect codec.hex(sha256.sha256(labels))
    == "2fbf60ad7cea32ba2b34212c3ed5e0ba02d62c7da63cc3f5ec867077b879c323"
}
