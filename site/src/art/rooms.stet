// The inside of each piece. All of these draw in one cell, whose top left corner is the origin.
import ../rules/plan { Piece }
import ../rules/spot { Spot }
import ./pen { Pen }
import ./pigments { blue, deep_red, green, lime, mortar, ochre, red, soot, stone, timber }

pub fn draw_interior(pen: Pen, piece: Piece, spot: Spot) {
  match piece {
    :hall => draw_hall(pen)
    :storeroom => draw_storeroom(pen)
    :porch => draw_porch(pen)
    :well => draw_well(pen, spot.story == 0)
  }
}

fn draw_hall(pen: Pen) {
  pen.block("#f6e3b8", 0, 0, 120, 100)
  pen.block(red, 0, 80, 120, 20)
  pen.block(soot, 0, 79, 120, 1.5)
  pen.block(lime, 0, 83, 120, 1)
  for step in 0..7 { pen.disc(ochre, 18.0 + F64(step) * 14.0, 91.5, 2) }
}

fn draw_storeroom(pen: Pen) {
  draw_ashlar(pen, stone, mortar)
  pen.stroke(timber, 3.5, "M 7 32 L 24 13 M 113 32 L 96 13")
}

fn draw_porch(pen: Pen) {
  pen.block("#edc262", 0, 0, 120, 100)
  pen.block(lime, 0, 80, 120, 20)
  pen.block(blue, 0, 79, 120, 3)
  pen.stroke("#d8cbb0", 1.2, "M 0 92 q 10 -7 20 0 t 20 0 t 20 0 t 20 0 t 20 0 t 20 0")
}

fn draw_well(pen: Pen, has_garden: Bool) {
  draw_ashlar(pen, "#fffaea", "#eadcb8")
  if not has_garden { return }

  for x in [30.0, 90.0] { pen.at(x, 100, size: 1.15, () => draw_lily(pen, red)) }
  pen.block(stone, 42, 92, 36, 8)
  pen.block("#5db6cf", 45, 92, 30, 4.5)
}

// Courses of cut stone, with their joints staggered.
fn draw_ashlar(pen: Pen, color: Str, joints: Str) {
  pen.block(color, 0, 0, 120, 100.5)
  for course in 0..6 {
    y = F64(course) * 100.0 / 6.0
    pen.block(joints, 0, y, 120, 0.8)
    for joint in 0..4 {
      pen.block(joints, F64(joint * 30 + course % 2 * 15), y, 0.8, 16.6)
    }
  }
}

pub fn draw_lily(pen: Pen, petals: Str) {
  pen.stroke(green, 1.2, "M 0 0 V -24 M 0 0 Q -2 -9 -7 -16 M 0 0 Q 2 -9 7 -17 M -7 -6 L 0 0 7 -6")
  for (x, y) in [(0.0, -24.0), (-7.0, -16.0), (7.0, -17.0)] {
    pen.stroke(petals, 1.3, "M {x - 3.5} {y - 3.0} q 3 -2 3.5 3 q 0.5 -5 3.5 -3 M {x} {y} v -6")
  }
}

pub fn draw_columns(pen: Pen) {
  for x in [11.0, 109.0] { pen.at(x, 100, () => draw_column(pen)) }
}

// A Minoan column is wider at the top than at the foot, which is the origin.
fn draw_column(pen: Pen) {
  pen.fill(red, "M -3.6 -3 L -6 -72 H 6 L 3.6 -3 Z")
  pen.fill(deep_red, "M 1.6 -3 L 3 -72 H 6 L 3.6 -3 Z")
  pen.stroke(soot, 8, "M -6 -79 H 6")
  pen.block(ochre, -7, -75, 14, 3)
  pen.block(soot, -10, -88, 20, 4)
  pen.block(lime, -8, -84, 16, 1.2)
  pen.block(soot, -6, -3, 12, 3)
}
