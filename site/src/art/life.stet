// Everything that moves by itself. It's drawn afresh in each frame, over the still picture.
import ../rules/palace { Palace, Strokes, strokes_per_fresco }
import ./court { draw_bull_leaping }
import ./cutaway { in_cell }
import ./figures { draw_head, tanned }
import ./pen { Pen }
import ./pigments { blue, lime, ochre, red, soot }

pub fn draw_life(pen: Pen, palace: Palace, seconds: F64) {
  draw_swallows(pen, seconds)
  draw_bull_leaping(pen, seconds)
  for spot, strokes in palace.painters {
    in_cell(pen, spot, () => draw_painter(pen, strokes, seconds + F64(spot.index())))
  }

  for spot, piece in palace.plan().pieces {
    if piece == :well and palace.daylight.at(spot) > 0 {
      in_cell(pen, spot, () => draw_dust(pen, seconds + F64(spot.index()) * 3.7))
    }
  }
}

// A painter stands at the wet edge of the fresco.
fn draw_painter(pen: Pen, strokes: Strokes, seconds: F64) {
  hand = -46.0 + 7.0 * (seconds * 5.0).sin()
  pen.at(26.0 + 84.0 * F64(strokes) / F64(strokes_per_fresco), 99, facing: -1.0, () => {
    limbs = "M -4 0 L -1 -22 4 0 M 3 -37 L 10 -37 15 {hand} M -4 -37 L -9 -29 -4 -25"
    pen.stroke(lime, 5, limbs)
    pen.stroke(tanned, 3.2, limbs)
    pen.fill(tanned, "M -2.5 -24 L -6 -39 H 5 L 1.5 -24 Z")
    pen.fill(lime, "M -3.5 -26 H 2.5 L 7 -13 -7 -15 Z")
    pen.at(0, -44, size: 1.35, () => draw_head(pen, tanned, 0, 0))
    pen.stroke(soot, 1.3, "M 15 {hand} l 6 -5")
    for at, paint in [blue, ochre, red] { pen.disc(paint, 11.0 + F64(at) * 6.0, -2, 2.8) }
  })
}

// Specks of dust sink through a well's sunbeam.
fn draw_dust(pen: Pen, seconds: F64) {
  for speck in 0..6 {
    age = seconds * 0.11 + F64(speck) / 6.0
    depth = age - age.floor()
    x = 60.0 + 40.0 * (F64(speck) * 2.4 + seconds * 0.2).sin()
    pen.disc("rgb(240 170 30 / {3.0 * depth * (1.0 - depth)})", x, depth * 100.0, 1.4)
  }
}

fn draw_swallows(pen: Pen, seconds: F64) {
  for bird in 0..3 {
    angle = seconds * 0.3 + F64(bird) * 1.9
    wing = 4.0 * (seconds * 7.0 + F64(bird)).sin()
    pen.at(140.0 * angle.sin(), -290.0 + 55.0 * (angle * 1.7).cos(), () => {
      pen.stroke("#3b4658", 1.6, "M -9 {wing} Q -4 -5 0 0 Q 4 -5 9 {wing}")
    })
  }
}
