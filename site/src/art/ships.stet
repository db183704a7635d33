// A ship drops anchor in the bay for each commission that the palace has earned.
import ./pen { Pen }
import ./pigments { lime, red, soot }

// Later ships lie further out, and each place has a twin on the other side of the shrine.
const anchorages = [
  (75.0, -146.0), (140.0, -158.0), (100.0, -190.0), (152.0, -208.0), (28.0, -212.0), (68.0, -228.0),
]

pub fn draw_ships(pen: Pen, count: Int) {
  for ship in reverse 0..count {
    (x, y) = anchorages[ship / 2]
    side = if ship % 2 == 0 { 1.0 } else { -1.0 }
    pen.at(x * side, y, size: 1.75 + y / 200.0, facing: -side, () => draw_ship(pen))
  }
}

fn draw_ship(pen: Pen) {
  pen.stroke("rgb(255 255 255 / 0.5)", 1.5, "M -26 2 H 26")
  pen.stroke(soot, 1.4, "M 0 -4 V -36 M -14 -32 H 14")
  pen.fill(lime, "M -13 -32 H 13 Q 17 -21 13 -11 H -13 Q -9 -21 -13 -32")
  pen.fill(red, "M -4 -32 H 4 Q 8 -21 4 -11 H -4 Q 0 -21 -4 -32")
  pen.fill(soot, "M -26 -12 Q -18 -5 0 -5 T 29 -16 Q 22 1 0 1 T -26 -12")
}
