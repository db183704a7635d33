// Plans written out as text, a line for each story with the ground floor last:
//
//     H W . . . P
//     S|H . . . P/H
//
// H is a hall, S a storeroom, P a porch, W a light well and a dot an empty cell. Between two cells,
// a slash is open doors and a bar is shut ones. The court is the ground floor's first three dots.
import ./plan { Piece, Plan }
import ./spot { Spot, court_west }

table piece_for(letter: u8) -> Piece? {
  'H'  => :hall
  'S'  => :storeroom
  'P'  => :porch
  'W'  => :well
  else => none
}

// Sketches are only written in the source, so one that can't be built is a bug.
pub fn plan_from(sketch: Str) -> Plan {
  lines = sketch.lines().reversed()
  court_offset = lines[0].find('.') else panic("a sketch has to show the court")
  var plan = Plan()
  for story, line in lines {
    add_story(edit plan, story, line, court_west - court_offset / 2) catch _ {
      panic("the masons refuse this sketch")
    }
  }

  plan
}

fn add_story(edit plan: Plan, story: Int, line: Str, first_column: Int) {
  spots = List.filled_by(line.size, at => Spot(first_column + at / 2, story))
  outward =
    List.filled_by(line.size, at => at).sorted_by(at => (spots[at].column - court_west).abs())
  for at in outward {
    if piece_for(line[at]) is some(piece) { plan.build(spots[at], piece) }
  }

  for at, mark in line.bytes {
    if mark is '/' | '|' { plan.turn_doors(spots[at]) }
    if mark == '|' { plan.turn_doors(spots[at]) }
  }
}
