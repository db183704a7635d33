// A few short words for drawing on a canvas. Shapes are written as SVG paths.
import browser
import math { tau }

pub data Pen { context: CanvasRenderingContext2D }

pub fn Pen.for_canvas(canvas: HTMLCanvasElement) -> Pen {
  Pen { context: canvas.get_context("2d") else panic("this browser has no 2D canvas") }
}

pub fn Pen.fill(self, color: Str, path: Str) {
  @context.fill_style = color
  @context.fill(Path2D(path))
}

pub fn Pen.stroke(self, color: Str, width: F64, path: Str) {
  @context.stroke_style = color
  @context.line_width = width
  @context.line_cap = :round
  @context.line_join = :round
  @context.stroke(Path2D(path))
}

pub fn Pen.block(self, color: Str, x: F64, y: F64, width: F64, height: F64) {
  @context.fill_style = color
  @context.fill_rect(x, y, width, height)
}

pub fn Pen.disc(self, color: Str, x: F64, y: F64, radius: F64) {
  @context.fill_style = color
  @context.begin_path()
  @context.arc(x, y, radius, 0, tau)
  @context.fill()
}

// Fills a shape with colors that blend evenly from one point to another.
pub fn Pen.blend(self, colors: [Str], from: (F64, F64), to: (F64, F64), path: Str) {
  gradient = @context.create_linear_gradient(from.0, from.1, to.0, to.1)
  for at, color in colors {
    gradient.add_color_stop(F64(at) / F64(colors.size - 1), color)
  }

  @context.fill_style = gradient
  @context.fill(Path2D(path))
}

// A round light that fades toward its edge. `channels` is its red, green and blue.
pub fn Pen.glow(self, channels: Str, x: F64, y: F64, radius: F64) {
  gradient = @context.create_radial_gradient(x, y, 0, x, y, radius)
  for (at, opacity) in [(0.0, 1.0), (0.3, 0.45), (1.0, 0.0)] {
    gradient.add_color_stop(at, "rgb({channels} / {opacity})")
  }

  @context.fill_style = gradient
  @context.fill_rect(x - radius, y - radius, 2.0 * radius, 2.0 * radius)
}

// Draws with the origin moved to (x, y). A `facing` of -1 mirrors the drawing.
pub fn Pen.at(
  self,
  x: F64,
  y: F64,
  draw: fn(),
  size: F64 = 1.0,
  turn: F64 = 0.0,
  facing: F64 = 1.0,
) {
  @context.save()
  @context.translate(x, y)
  @context.scale(size * facing, size)
  @context.rotate(turn)
  draw()
  @context.restore()
}

// Draws only inside a shape.
pub fn Pen.within(self, path: Str, draw: fn()) {
  @context.save()
  @context.clip(Path2D(path))
  draw()
  @context.restore()
}

pub fn rectangle(x: F64, y: F64, width: F64, height: F64) -> Text {
  "M {x} {y} h {width} v {height} h {-width} Z"
}
