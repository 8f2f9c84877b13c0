// Where a plan's entrance may be.

import ./geometry { Point }
import ./outline { Outline }
import ./plan { Entry, Opening }

// How far in from the edge an entrance may be, if the user didn't fix it. Two cells are enough for
// a room's square corner to meet a slanted or curved edge.
const longest_free_approach = 2

// Returns every place for the entrance.
internal fn entries_of(outline: Outline) -> List<Entry> {
  claim every entry in result { entry.suits(outline) }

  var entries = List<Entry>()
  for gate in outline.gates() {
    var approach: Size = 0
    while outline.has(gate.at.step(gate.inward, approach))
        and (outline.entrance is not none or approach <= longest_free_approach) {
      invariant every at: Point {
        if gate.at.steps_to(at, gate.inward) is some(steps) and 0 <= steps < approach {
          outline.has(at)
        }
      }

      opening = Opening { at: gate.at.step(gate.inward, approach), direction: gate.inward }
      entries.push(Entry { opening, approach })
      approach += 1
    }
  }

  entries
}
