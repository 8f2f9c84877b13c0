import ./attempts
import ./outline { Outline }
import ./wishes { Options, RoomKind, Span, Wishes }

test "there's space somewhere just if some area of that size is unused" (rows: [[Bool; 4]; 3]) {
  outline = Outline.of(4, 3, at => rows[at.y][at.x])
  footprint = Footprint { width: each(1..=3), length: each(1..=5) }
  var fits = false
  for (width, height) in footprint.orientations() {
    for top in 0..3 {
      for left in 0..4 {
        if outline.covers(Rect { left, top, right: left + width, bottom: top + height }) {
          fits = true
        }
      }
    }
  }

  expect has_space_anywhere(Plan.new(outline), footprint) == fits
}

fn caves(count: Int, outline: Outline, edit rng: Rng) -> Plan {
  kinds: List<RoomKind> = [RoomKind { name: "cave", width: Span(1, 3), length: Span(1, 4), count }]
  attempts.best(Wishes { kinds }, outline, edit rng, Options { corridor_percent: 70 }).plan
}

fn ranges_of(plan: Plan, max_length: Size) -> Ranges {
  var ranges = Ranges.new(max_length)
  for room in plan.rooms { ranges.add_room(room.floor) }
  ranges
}

// Each answer but the first relies on what the earlier ones found out.
test "two rooms are cut off just if no route from one comes to a door of the other" {
  var rng = random.new(each(0..20))
  max_length = each(1, 3, 8, 99)
  plan = caves(12, Outline.rectangle(24, 20), edit rng)
  var ranges = ranges_of(plan, max_length)
  for from, room in plan.rooms {
    var routes = routes_from(plan, room.floor, max_length, edit rng)
    ends = routes.shorter_than(max_length + 1).map(route => route.end)
    for to, other in plan.rooms {
      is_reached = starts_around(plan, other.floor).any(start => ends.has(start.ahead()))
      expect ranges.are_cut_off(plan, from, [to], 999) == not is_reached
    }
  }
}

test "a room isn't cut off just because there's too much ground around it to search" {
  var rng = random.new(each(0..10))
  plan = caves(2, Outline.rectangle(60, 60), edit rng)
  var ranges = ranges_of(plan, 999)
  expect not ranges.are_cut_off(plan, 1, [0], each(0, 10, 100))
}
