// What the cutaway slices through: walls, doorways, floors and roofs.
import ../rules/light { Passage, passage }
import ../rules/plan { Plan }
import ../rules/spot { Spot }
import ./pen { Pen }
import ./pigments { blue, lime, ochre, pale_blue, red, soot, stone, timber }

const cut_stone = "#8d6844"

// Draws whatever divides a piece from its neighbor on one side. The origin is that wall's top.
pub fn draw_wall(pen: Pen, plan: Plan, spot: Spot, neighbor: Spot?) {
  is_porch = plan.pieces.get(spot) == :porch
  other = neighbor else {
    if not is_porch { draw_masonry(pen, 100) }
    return
  }

  west = if other.column < spot.column { other } else { spot }
  if plan.doors.get(west) == :shut { return draw_shut_doors(pen) }
  if not plan.is_inside(other) and is_porch { return }

  // The wall is drawn from the same rule that the light follows, so the two can't disagree.
  way = if plan.is_room(spot) { passage(plan, other, spot) } else { passage(plan, spot, other) }
  draw_opening(pen, way)
}

fn draw_opening(pen: Pen, way: Passage?) {
  match way {
    some(:columns) => return
    some(:folding_doors) => draw_open_doors(pen)
    some(:doorway) => draw_doorway(pen, 46)
    some(:narrow_door) => draw_doorway(pen, 70)
    else => draw_masonry(pen, 100)
  }
}

fn draw_masonry(pen: Pen, height: F64) {
  pen.block(cut_stone, -6, 0, 12, height)
  pen.block(stone, -4.5, 0, 9, height)
  for course in 0..7 {
    y = F64(course) * 14.3
    if y < height { pen.block(cut_stone, -6, y, 12, 0.9) }
  }
}

fn draw_doorway(pen: Pen, lintel: F64) {
  draw_masonry(pen, lintel)
  pen.stroke("rgb(122 74 43 / 0.55)", 1.3, "M -5.3 {lintel} V 99 M 5.3 {lintel} V 99")
  pen.block(timber, -8, lintel - 4.0, 16, 5)
}

pub fn draw_open_doors(pen: Pen) {
  draw_doorway(pen, 24)
  for side in [-1.0, 1.0] {
    pen.at(0, 0, facing: side, () => {
      pen.fill(blue, "M 3.5 25 L 8 29 V 97 L 3.5 100 Z")
      pen.fill(pale_blue, "M 8 29 L 12.5 25 V 100 L 8 97 Z")
      pen.stroke(soot, 0.6, "M 3.5 25 L 8 29 12.5 25 V 100 L 8 97 3.5 100 Z")
    })
  }
}

fn draw_shut_doors(pen: Pen) {
  draw_doorway(pen, 24)
  pen.block("#1f5878", -7, 25, 14, 75)
  pen.block(soot, -0.4, 25, 0.8, 75)
  for y in [38.0, 60.0, 82.0] { pen.block(ochre, -8.5, y, 17, 3.5) }
}

// A ceiling shows the round ends of its beams.
pub fn draw_ceiling(pen: Pen, has_hatch: Bool) {
  pen.block(timber, -6, 0, 132, 13)
  pen.block(stone, -6, 0, 132, 3.5)
  for beam in 0..=12 {
    pen.disc(if beam % 2 == 0 { lime } else { pale_blue }, F64(beam) * 10.0, 8.2, 2.9)
  }

  if has_hatch {
    pen.block(soot, 53, -2, 14, 15)
    pen.block("#d9c48d", 56, -2, 8, 15)
  }
}

// Horns of consecration stand along each roof that's open to the air.
pub fn draw_parapet(pen: Pen) {
  for x in [-8.0, 67.0] { pen.block(red, x, -2.5, 61, 3) }
  for x in [14.0, 38.0, 82.0, 106.0] {
    horns = "M {x - 8.0} -2.5 q -1.5 -8 1 -15 q 1.5 10.5 7 10.5 q 5.5 0 7 -10.5 q 2.5 7 1 15 Z"
    pen.fill(lime, horns)
    pen.stroke(cut_stone, 0.6, horns)
  }
}
