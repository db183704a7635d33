// The four scenes that the painters know.
import ../rules/light { Brightness }
import ../rules/motifs { motif_for }
import ../rules/spot { Spot }
import ./figures { backbend, draw_acrobat, draw_bull, draw_dolphin, reaching, tanned }
import ./pen { Pen, rectangle }
import ./pigments { blue, deep_red, lime, ochre, red, soot }
import ./rooms { draw_lily }

// Draws on a cell's back wall. `share` is how much of the fresco is done, from the west.
pub fn draw_fresco(pen: Pen, spot: Spot, brightness: Brightness, share: F64 = 1.0) {
  // Neighbors face each other, so that a row of one motif isn't all alike.
  facing = if (spot.column + spot.story) % 2 == 0 { 1.0 } else { -1.0 }
  if share < 1.0 { pen.stroke(red, 0.7, rectangle(13, 19, 94, 56)) }
  pen.within(rectangle(12, 18, 96.0 * share, 58), () => {
    pen.at(60, 47, facing: facing, () => {
      match motif_for(brightness) {
        :tumblers => draw_tumblers(pen)
        :dolphins => draw_dolphins(pen)
        :somersault => draw_somersault(pen)
        :bull_leap => draw_bull_leap(pen, is_gilded: brightness > 8)
      }

      draw_border(pen)
    })
  })
}

fn draw_ground(pen: Pen, color: Str) { pen.block(color, -48, -29, 96, 58) }

fn draw_border(pen: Pen) {
  colors = [ochre, soot, lime, deep_red]
  for step in 0..24 {
    for y in [-29.0, 26.0] { pen.block(colors[step % 4], F64(step * 4 - 48), y, 4, 3) }
  }
}

fn draw_tumblers(pen: Pen) {
  draw_ground(pen, red)
  pen.fill(deep_red, "M -48 -16 q 12 -10 24 0 t 24 0 t 24 0 t 24 0 V -29 H -48 Z")
  pen.at(0, 27, size: 1.3, () => draw_lily(pen, lime))
  for side in [-1.0, 1.0] {
    pen.at(side * 25.0, 3, turn: 0.9, facing: side, () => draw_acrobat(pen, backbend, lime))
  }
}

fn draw_dolphins(pen: Pen) {
  draw_ground(pen, "#eef3e4")
  pen.fill("#7cc0cc", "M -48 19 q 8 -7 16 0 t 16 0 t 16 0 t 16 0 t 16 0 t 16 0 V 29 H -48 Z")
  pen.at(-21, 8, size: 0.85, turn: -0.3, () => draw_dolphin(pen))
  pen.at(23, 9, size: 0.85, turn: 0.45, () => draw_dolphin(pen))
  pen.at(1, -14, size: 0.95, () => draw_acrobat(pen, backbend, tanned))
}

fn draw_somersault(pen: Pen) {
  draw_ground(pen, "#3f7d6e")
  pen.fill(ochre, "M -48 22 q 12 -6 24 0 t 24 0 t 24 0 t 24 0 V 29 H -48 Z")
  pen.at(0, -9, size: 1.15, turn: 0.35, () => draw_acrobat(pen, backbend, lime))
  pen.at(0, 24, size: 0.6, () => draw_lily(pen, ochre))
  for side in [-1.0, 1.0] {
    pen.at(side * -37.0, 4, size: 0.85, facing: side, () => draw_acrobat(pen, reaching, "#f0b27a"))
  }
}

fn draw_bull_leap(pen: Pen, is_gilded: Bool = false) {
  draw_ground(pen, if is_gilded { "#2f6f9f" } else { "#74b4cf" })
  (hide, patches) = if is_gilded { ("#eebb52", deep_red) } else { ("#7c3f22", lime) }
  pen.at(-1, 10, size: 0.66, () => draw_bull(pen, hide, patches, 1))
  leaper = if is_gilded { lime } else { tanned }
  pen.at(-3, -11, size: 0.75, turn: 0.45, () => draw_acrobat(pen, backbend, leaper))
  for side in [-1.0, 1.0] {
    pen.at(side * -39.0, 9, size: 0.78, facing: side, () => draw_acrobat(pen, reaching, lime))
  }
}
