// Puts the drawings together. The still picture is only painted again when something in it changes.
import browser
import extra/gestures { Placement }
import ../rules/draft { Draft }
import ../rules/palace { Palace }
import ./blueprint { draw_revisions, draw_sheet }
import ./court { draw_court }
import ./cutaway { draw_palace }
import ./landscape { draw_landscape }
import ./pen { Pen }
import ./ships { draw_ships }

// A canvas's size in the screen's points, and where the drawing lies in it.
pub data Frame { width: F64, height: F64, pixel_ratio: F64, camera: Placement }

// Wipes a canvas, and returns a pen that works in the drawing's units.
pub fn prepare(canvas: HTMLCanvasElement, frame: Frame) -> Pen {
  (ratio, camera) = (frame.pixel_ratio, frame.camera)
  width = (frame.width * ratio).round().to_int_clamped(1, 8192)
  height = (frame.height * ratio).round().to_int_clamped(1, 8192)
  if canvas.width != width { canvas.width = width }
  if canvas.height != height { canvas.height = height }

  pen = Pen.for_canvas(canvas)
  pen.context.reset_transform()
  pen.context.clear_rect(0, 0, width, height)
  scale = camera.scale * ratio
  pen.context.set_transform(scale, 0, 0, scale, camera.x * ratio, camera.y * ratio)
  pen
}

// All that the still picture depends on.
pub data Still { frame: Frame, palace: Palace, ship_count: Int, draft: Draft? = none }

pub fn paint_still(canvas: HTMLCanvasElement, still: Still) {
  pen = prepare(canvas, still.frame)
  draw_landscape(pen)
  if still.draft is not none {
    draw_sheet(pen, still.frame.camera, still.frame.width, still.frame.height)
  }

  draw_ships(pen, still.ship_count)
  draw_court(pen)
  draft = still.draft else return draw_palace(pen, still.palace)
  draw_palace(pen, still.palace.as_drafted(draft))
  draw_revisions(pen, still.frame.camera, still.palace, draft)
}
