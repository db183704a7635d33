// The whole palace, cut open from west to east.
import browser
import ../camera { cell_width, left_of, top_of }
import ../rules/palace { Palace, strokes_per_fresco }
import ../rules/plan { Piece, Plan }
import ../rules/spot { Spot }
import ./frescoes { draw_fresco }
import ./jars { draw_jars }
import ./pen { Pen }
import ./rooms { draw_columns, draw_interior }
import ./shading { draw_falling_light, draw_light }
import ./walls { draw_ceiling, draw_parapet, draw_wall }

pub fn in_cell(pen: Pen, spot: Spot, draw: fn()) { pen.at(left_of(spot), top_of(spot), draw) }

// Walls overlap the rooms on both sides, and ceilings overlap walls, so each gets its own pass.
pub fn draw_palace(pen: Pen, palace: Palace) {
  plan = palace.plan()
  for spot, piece in plan.pieces {
    in_cell(pen, spot, () => draw_inside(pen, palace, spot, piece))
  }

  for spot, _ in plan.pieces { in_cell(pen, spot, () => draw_sides(pen, plan, spot)) }
  for spot, _ in plan.pieces { in_cell(pen, spot, () => draw_top(pen, plan, spot)) }
}

// A piece that hasn't been built yet, or that a draft takes down, as it looks in this palace.
pub fn draw_ghost(pen: Pen, palace: Palace, spot: Spot, piece: Piece, opacity: F64 = 0.8) {
  in_cell(pen, spot, () => {
    pen.context.global_alpha = opacity
    draw_inside(pen, palace, spot, piece)
    draw_sides(pen, palace.plan(), spot)
    draw_top(pen, palace.plan(), spot)
  })
}

fn draw_inside(pen: Pen, palace: Palace, spot: Spot, piece: Piece) {
  draw_interior(pen, piece, spot)
  if palace.frescoes.get(spot) is some(brightness) { draw_fresco(pen, spot, brightness) }
  if palace.painters.get(spot) is some(strokes) {
    draw_fresco(pen, spot, palace.daylight.at(spot), share: F64(strokes) / F64(strokes_per_fresco))
  }

  if piece == :porch { draw_columns(pen) }

  draw_light(pen, palace.daylight, spot)

  // The jars go over the shadow, or they could hardly be seen.
  draw_jars(pen, palace.jars.get(spot) else 0)
}

fn draw_sides(pen: Pen, plan: Plan, spot: Spot) {
  // A wall between two pieces is drawn once, by the one to its west.
  is_shared = spot.west() is some(west) and plan.pieces.has(west)
  if not is_shared { draw_wall(pen, plan, spot, spot.west()) }
  pen.at(cell_width, 0, () => draw_wall(pen, plan, spot, spot.east()))
}

fn draw_top(pen: Pen, plan: Plan, spot: Spot) {
  above = spot.above() else return
  if plan.is_room(spot) or plan.is_room(above) { draw_ceiling(pen, not plan.is_room(above)) }
  if plan.pieces.has(above) { return }
  if plan.is_room(spot) { draw_parapet(pen) } else { draw_falling_light(pen) }
}
