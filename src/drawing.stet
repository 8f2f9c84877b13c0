// Draws a plan as text, with a character for each cell.

import ./geometry { Point }
import ./plan { Plan, Room }

// Returns a line for each row, with no spaces at its end. Each room shows as much of its kind's
// name as fits on its floor.
pub fn draw(plan: Plan) -> Text {
  var text = ""
  for y in 0..plan.height {
    var line = ""
    for x in 0..plan.width { line.push_char(mark_at(plan, Point { x, y })) }
    text.add("{line.trim_end()}\n")
  }

  text
}

fn mark_at(plan: Plan, at: Point) -> Char {
  match plan.cell(at) {
    :outside => ' '
    :unused => '.'
    :wall => '#'
    :floor(room) => letter_at(plan.rooms[room], at) else ' '
    :corridor(_) => ':'
    :door(_) => '+'
    :entrance => 'E'
    :exit(_) => 'X'
    :approach => '='
  }
}

// The name is centered on the floor's middle row.
fn letter_at(room: Room, at: Point) -> Char? {
  floor = room.floor
  if at.y != floor.top + (floor.height() - 1) / 2 { return none }

  letters = room.kind.char_list()
  margin = max(floor.width() - letters.size, 0) / 2
  letter = try letters.get(at.x - floor.left - margin)
  if letter.is_unsafe_to_print() or letter.is_space() { ' ' } else { letter }
}
