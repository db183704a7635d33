// A draft is a blue sheet laid over the landscape, with its revisions inked over the stone.
import browser
import extra/gestures { Placement }
import ../camera { cell_height, cell_width }
import ../rules/draft { Draft }
import ../rules/palace { Palace }
import ../rules/revisions { Revision, revisions }
import ../rules/spot { story_count }
import ./cutaway { draw_ghost, in_cell }
import ./pen { Pen, rectangle }

const sheet = "#123c69"
const chalk = "#eaf6ff"
const alarm = "#e5281b"

// Each revision has a sign of its own, so that nobody has to go by its color.
table Ink | color: Str | sign: Str {
  added   | "#6fe3ff"  | "M -7 0 H 7 M 0 -7 V 7"
  changed | "#ffcf4d"  | "M 0 -8 L 7.5 5 H -7.5 Z"
  removed | "#ff9d8a"  | "M -5.5 -5.5 L 5.5 5.5 M 5.5 -5.5 L -5.5 5.5"
}

table ink_for(revision: Revision) -> Ink {
  :added   => :added
  :changed => :changed
  :removed => :removed
}

// Lines and signs are drawn heavier in a small picture, where they'd otherwise vanish.
fn weight_at(scale: F64) -> F64 { (0.5 / scale).clamp(1.0, 1.7) }

// This goes behind the palace, so that each room still shows its own light.
pub fn draw_sheet(pen: Pen, camera: Placement, width: F64, height: F64) {
  (left, top) = camera.point_under(0, 0)
  (right, bottom) = camera.point_under(width, height)
  pen.block("rgb(14 54 104 / 0.8)", left, top, right - left, bottom - top)

  hair = 1.0 / camera.scale
  if camera.scale > 0.4 {
    pen.stroke("rgb(200 230 255 / 0.07)", hair, grid(20, 20, left, top, right, bottom))
  }

  pen.stroke(
    "rgb(200 230 255 / 0.22)",
    hair,
    grid(cell_width, cell_height, left, top, right, bottom),
  )
  pen.stroke(chalk, 2.0 * hair, "M {left} 0 H {right}")
  draw_measure(pen, hair)
}

// Lines this far apart, which meet at the corners of the cells.
fn grid(across: F64, down: F64, left: F64, top: F64, right: F64, bottom: F64) -> Text {
  var path = ""
  var x = ((left - cell_width / 2.0) / across).ceil() * across + cell_width / 2.0
  while x < right {
    path.add("M {x} {top} V {bottom} ")
    x += across
  }

  var y = (top / down).ceil() * down
  while y < bottom {
    path.add("M {left} {y} H {right} ")
    y += down
  }

  path
}

// A dimension line under each wing, which numbers its cells from the court.
fn draw_measure(pen: Pen, hair: F64) {
  for side in [-1.0, 1.0] {
    pen.stroke(chalk, hair, "M {side * 180.0} 44 H {side * 1020.0}")
    for cell in 0..=7 {
      x = side * (180.0 + F64(cell) * cell_width)
      pen.stroke(chalk, hair, "M {x} 32 V 52 M {x - 5.0} 49 l 10 -10")
      if cell > 0 {
        letter(pen, chalk, "italic 20px", "{cell}", x - side * cell_width / 2.0, 39)
      }
    }
  }
}

pub fn draw_revisions(pen: Pen, camera: Placement, real: Palace, draft: Draft) {
  weight = weight_at(camera.scale)
  pieces = revisions(real.plan().pieces, draft.plan.pieces)
  for spot, piece in real.plan().pieces {
    if pieces.get(spot) == :removed { draw_ghost(pen, real, spot, piece, opacity: 0.25) }
  }

  for spot, revision in pieces { in_cell(pen, spot, () => draw_cell(pen, revision, weight)) }
  for spot in draft.clashes(real) { in_cell(pen, spot, () => draw_clash(pen, weight)) }
  for west, revision in revisions(real.plan().doors, draft.plan.doors) {
    in_cell(pen, west, () => draw_doorway(pen, revision, weight))
  }

  draw_title(pen, camera)
}

fn draw_cell(pen: Pen, revision: Revision, weight: F64) {
  ink = ink_for(revision)
  if revision == :removed {
    pen.stroke(ink.color, 1.5 * weight, "M 8 8 L 112 92 M 112 8 L 8 92")
  } else {
    draw_hatching(pen)
  }

  // A draftsman's lines run on past their corners.
  draw_line(pen, revision, weight, "M -9 4 H 129 M -9 96 H 129 M 4 -9 V 109 M 116 -9 V 109")
  pen.at(9.0 + 14.0 * weight, 9.0 + 14.0 * weight, size: weight, () => draw_sign(pen, ink))
}

fn draw_hatching(pen: Pen) {
  var path = ""
  for line in 1..11 { path.add("M {line * 20} 0 l -100 100 ") }
  pen.within(rectangle(4, 4, 112, 92), () => pen.stroke("rgb(40 130 210 / 0.5)", 1.2, path))
}

// A ring around the doors in a cell's east wall.
fn draw_doorway(pen: Pen, revision: Revision, weight: F64) {
  draw_line(pen, revision, weight, "M 102 42 a 18 18 0 0 1 36 0 V 84 a 18 18 0 0 1 -36 0 Z")
  pen.at(cell_width, 62, size: 0.8 * weight, () => draw_sign(pen, ink_for(revision)))
}

fn draw_line(pen: Pen, revision: Revision, weight: F64, path: Str) {
  if revision == :removed { pen.context.set_line_dash([8.0 * weight, 10.0 * weight]) }
  pen.stroke(sheet, 7.5 * weight, path)
  pen.stroke(ink_for(revision).color, 4.0 * weight, path)
  pen.context.set_line_dash([])
}

fn draw_sign(pen: Pen, ink: Ink) {
  pen.disc(sheet, 0, 0, 14.5)
  pen.disc(ink.color, 0, 0, 13)
  pen.stroke(sheet, 3, ink.sign)
}

fn draw_clash(pen: Pen, weight: F64) {
  pen.stroke("white", 8.0 * weight, rectangle(4, 4, 112, 92))
  pen.stroke(alarm, 5.0 * weight, rectangle(4, 4, 112, 92))
  pen.at(60, 44, size: weight, () => {
    pen.disc("white", 0, 0, 22)
    pen.disc(alarm, 0, 0, 20)
    pen.stroke("white", 5, "M 0 -11 V 3 M 0 11.5 v 0.1")
  })
}

// The title and the key hang over the court, where nothing can be built. They keep one size on the
// screen, unless that would reach into a wing.
fn draw_title(pen: Pen, camera: Placement) {
  (_, top) = camera.point_under(0, 10)
  wanted = 0.8 / camera.scale
  is_above_the_wings = top + 140.0 * wanted < -F64(story_count) * cell_height
  pen.at(0, top, size: if is_above_the_wings { wanted } else { min(wanted, 2.2) }, () => {
    pen.block(sheet, -75, 0, 150, 140)
    pen.stroke(chalk, 1.6, rectangle(-75, 0, 150, 140))
    pen.stroke(chalk, 0.7, rectangle(-71, 4, 142, 132) + " M -71 46 H 71")
    letter(pen, chalk, "bold 30px", "DRAFT", 0, 36)
    for row, ink in Ink.all {
      y = 64.0 + F64(row) * 27.0
      pen.at(-48, y, size: 0.8, () => draw_sign(pen, ink))
      letter(pen, ink.color, "21px", ink.name, -29, y + 6.5, is_centered: false)
    }
  })
}

fn letter(pen: Pen, color: Str, font: Str, text: Str, x: F64, y: F64, is_centered: Bool = true) {
  pen.context.font = "{font} Palatino, Georgia, serif"
  pen.context.text_align = if is_centered { :center } else { :left }
  pen.context.fill_style = color
  pen.context.fill_text(text, x, y)
}
