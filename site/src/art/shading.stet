// How a cell's brightness looks: a shadow over all of it, and a beam from where its light enters.
import ../rules/light { Brightness, Daylight }
import ../rules/spot { Spot }
import ./pen { Pen, rectangle }

// The larger jumps fall between dark, dim and bright, so that the three can be told apart.
const shadows = [0.86, 0.8, 0.75, 0.58, 0.5, 0.22, 0.15, 0.09, 0.04, 0.01, 0.0]

pub fn draw_light(pen: Pen, daylight: Daylight, spot: Spot) {
  brightness = daylight.at(spot)

  // A faint shadow is warm, and a deep one is cold.
  tint = "{24 + brightness * 14} {14 + brightness * 5} {40 - brightness * 3}"
  pen.block("rgb({tint} / {shadows[brightness]})", 0, 0, 120, 100)
  source = daylight.source(spot) else return

  if not daylight.plan.is_room(spot) {
    draw_shaft_beam(pen, brightness)
  } else if source.column == spot.column {
    draw_beam(pen, brightness, (60.0, 0.0), (60.0, 115.0), "M 56 12 H 64 L 82 100 H 38 Z")
  } else {
    pen.at(60, 0, facing: F64(spot.column - source.column), () => {
      draw_beam(pen, brightness, (-60.0, 0.0), (50.0, 0.0), "M -60 62 L 56 100 H -60 Z")
    })
  }
}

fn draw_beam(pen: Pen, brightness: Brightness, from: (F64, F64), to: (F64, F64), shape: Str) {
  glow = "rgb(255 236 160 / {0.14 + F64(brightness) * 0.06})"
  pen.blend([glow[..], "rgb(255 236 160 / 0)"], from, to, shape)
}

fn draw_shaft_beam(pen: Pen, brightness: Brightness) {
  glow = "rgb(255 220 90 / {F64(brightness) * 0.055})"
  clear = "rgb(255 220 90 / 0)"
  pen.blend([clear, glow[..], glow[..], clear], (0.0, 0.0), (120.0, 0.0), rectangle(0, 0, 120, 100))
  for (x, width) in [(36.0, 5.0), (52.0, 14.0), (76.0, 7.0)] {
    pen.block("rgb(255 255 240 / 0.35)", x, 0, width, 100)
  }
}

// The sunlight on its way down to the mouth of a well.
pub fn draw_falling_light(pen: Pen) {
  colors = ["rgb(255 240 170 / 0)", "rgb(255 240 170 / 0.25)", "rgb(255 236 150 / 0.85)"]
  pen.blend(colors, (0.0, -190.0), (0.0, 0.0), "M -6 -190 H 126 L 114 0 H 6 Z")
}
