// The bull-leaping court, at the origin of the drawing.
import math { pi, tau }
import ./figures { backbend, draw_acrobat, draw_bull, draw_head, reaching, tanned }
import ./pen { Pen }
import ./pigments { blue, deep_red, lime, mortar, ochre, red, stone }
import ./rooms { draw_columns }
import ./walls { draw_ceiling, draw_parapet }

const seconds_per_run = 5.0
pub const mid_leap_seconds = 2.45

// A shrine stands at the back of the court, with steps full of onlookers to each side.
pub fn draw_court(pen: Pen) {
  for side in [-1.0, 1.0] { pen.at(0, 0, facing: side, () => draw_stand(pen)) }
  pen.block(stone, -44, -118, 88, 30)
  pen.at(-36, -178, size: 0.6, () => {
    pen.block(lime, 0, 0, 120, 100)
    draw_columns(pen)
    pen.stroke(ochre, 3, "M 60 98 V 30")
    pen.fill(ochre, "M 60 46 L 40 32 Q 32 46 40 60 L 80 32 Q 88 46 80 60 Z")
    draw_ceiling(pen, false)
    draw_parapet(pen)
  })

  pen.block("#f5e8c6", -180, -94, 360, 94)
  pen.block(red, -180, -94, 360, 4)
  pen.block("#e9cf94", -180, -12, 360, 12)
}

fn draw_stand(pen: Pen) {
  robes = [blue, red, ochre, deep_red, lime]
  for row in reverse 0..2 {
    y = -94.0 - F64(row) * 14.0
    pen.block(stone, 40, y, 140, 14)
    pen.block(mortar, 40, y, 140, 1.2)
    for seat in 0..9 {
      x = 53.0 + F64(seat * 14 + row * 7)
      pen.fill(robes[(seat * 3 + row) % 5], "M {x - 3.0} {y} l -2 -9 h 10 l -2 9 Z")
      draw_head(pen, if (seat + row) % 3 == 0 { lime } else { tanned }, x, y - 12.0)
    }
  }
}

// The bull charges across and then back, and each time the leaper vaults over it the other way.
pub fn draw_bull_leaping(pen: Pen, seconds: F64) {
  runs = seconds / seconds_per_run
  progress = runs - runs.floor()
  pen.at(0, -3, facing: if (runs * pi).sin() >= 0.0 { 1.0 } else { -1.0 }, () => {
    draw_charge(pen, progress)
    draw_vault(pen, ((progress - 0.34) / 0.3).clamp(0.0, 1.0))
  })
}

fn draw_charge(pen: Pen, progress: F64) {
  speed = (progress * pi).sin()
  stride = 0.15 + speed * (0.45 + 0.4 * (progress * tau * 7.0).sin())
  pen.at(-122.0 * (progress * pi).cos(), -27.0 - stride * 2.0, size: 1.05, () => {
    draw_bull(pen, "#4d2c1e", "#d9b98a", stride)
  })
}

fn draw_vault(pen: Pen, flight: F64) {
  x = 24.0 - 48.0 * flight
  y = -22.0 - 50.0 * (flight * pi).sin().abs().sqrt()
  if 0.15 < flight < 0.85 {
    pen.at(x, y, size: 1.1, turn: pi - flight * tau, () => draw_acrobat(pen, backbend, tanned))
  } else {
    pen.at(x, y, size: 1.1, facing: -1.0, () => draw_acrobat(pen, reaching, tanned))
  }
}
