// The small pictures on the tools' buttons.
import browser
import ../rules/plan { Piece }
import ../rules/spot { Spot }
import ./frescoes { draw_fresco }
import ./jars { draw_jars }
import ./pen { Pen }
import ./rooms { draw_columns, draw_interior }
import ./walls { draw_ceiling, draw_open_doors }

// Paints a piece on a canvas that's one cell in size, or folding doors if there's no piece.
pub fn paint_emblem(canvas: HTMLCanvasElement, piece: Piece?) {
  pen = Pen.for_canvas(canvas)
  draw_interior(pen, piece else :hall, Spot(0, 0))
  match piece {
    some(:hall) => draw_fresco(pen, Spot(0, 0), 8)
    some(:porch) => draw_columns(pen)
    some(:well) => return pen.block("rgb(255 205 50 / 0.45)", 22, 0, 76, 100)
    some(:storeroom) => {
      pen.block("rgb(24 14 40 / 0.8)", 0, 0, 120, 100)
      draw_jars(pen, 9)
    }
    none => for x in [22.0, 60.0, 98.0] { pen.at(x, 0, () => draw_open_doors(pen)) }
  }

  draw_ceiling(pen, false)
}
