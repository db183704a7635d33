// The marks that are drawn over the palace to explain it.
import browser
import ../camera { cell_height, cell_width, left_of, top_of }
import ../reading { light_changes }
import ../rules/light { Band, Daylight, band_of }
import ../rules/spot { Spot }
import ./cutaway { in_cell }
import ./pen { Pen, rectangle }
import ./pigments { lime, red, soot, sunlight }

table band_colors(band: Band) -> (Str, Str) {
  :bright => (sunlight, soot)
  :dim    => ("#80634f", "white")
  :dark   => ("#1e1433", "white")
}

pub fn draw_building_site(pen: Pen, spot: Spot, is_drafted: Bool) {
  (wash, ink) = if is_drafted { (0.06, "220 240 255") } else { (0.24, "90 55 30") }
  in_cell(pen, spot, () => {
    pen.block("rgb(255 255 255 / {wash})", 9, 9, 102, 82)
    pen.stroke("rgb({ink} / 0.7)", 3, "M 51 50 H 69 M 60 41 V 59")
    pen.context.set_line_dash([6.0, 7.0])
    pen.stroke("rgb({ink} / 0.55)", 1.6, rectangle(9, 9, 102, 82))
  })
}

// Outlines a cell, or the wall on its east side.
pub fn draw_cursor(pen: Pen, spot: Spot, is_wall: Bool = false, is_refused: Bool = false) {
  outline = if is_wall { rectangle(102, 12, 36, 88) } else { rectangle(1, 1, 118, 98) }
  in_cell(pen, spot, () => {
    pen.stroke(if is_refused { lime } else { soot }, 5.5, outline)
    pen.stroke(if is_refused { red } else { lime }, 3, outline)
  })
}

// Traces a cell's light from the sky, with a number wherever it has weakened.
pub fn draw_ray(pen: Pen, daylight: Daylight, spot: Spot, seconds: F64) {
  path = daylight.best_path(spot)
  points =
    path.map(step => "{left_of(step) + cell_width / 2.0} {top_of(step) + cell_height * 0.84}")
  line = "M " + points.join(" L ")
  pen.stroke("rgb(120 60 10 / 0.55)", 8, line)
  pen.at(0, 0, () => {
    pen.context.set_line_dash([9.0, 11.0])
    pen.context.line_dash_offset = -seconds * 45.0
    pen.stroke("#ffe98f", 4.5, line)
  })

  for at, step in path {
    has_weakened = at > 0 and daylight.at(step) < daylight.at(path[at - 1])
    if has_weakened or daylight.plan.is_inside(step) { draw_brightness(pen, daylight, step) }
  }
}

pub fn draw_light_map(pen: Pen, daylight: Daylight) {
  for spot, _ in daylight.plan.pieces { draw_brightness(pen, daylight, spot) }
}

fn draw_brightness(pen: Pen, daylight: Daylight, spot: Spot) {
  (ground, ink) = band_colors(band_of(daylight.at(spot)))
  in_cell(pen, spot, () => {
    pen.disc(ink, 60, 84, 16.5)
    pen.disc(ground, 60, 84, 15)
    write(pen, ink, "{daylight.at(spot)}", 60, 91)
  })
}

pub fn draw_light_changes(pen: Pen, before: Daylight, after: Daylight) {
  for (spot, gain) in light_changes(before, after) {
    (ground, ink) = band_colors(if gain > 0 { :bright } else { :dark })
    in_cell(pen, spot, () => {
      pen.stroke(ink, 31, "M 46 40 H 74")
      pen.stroke(ground, 28, "M 46 40 H 74")
      write(pen, ink, if gain > 0 { "+{gain}" } else { "−{-gain}" }, 60, 47)
    })
  }
}

fn write(pen: Pen, color: Str, text: Str, x: F64, y: F64) {
  pen.context.font = "bold 19px system-ui, sans-serif"
  pen.context.text_align = :center
  pen.context.fill_style = color
  pen.context.fill_text(text, x, y)
}
