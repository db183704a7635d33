// Where cells are in the drawing, and where the drawing is on the screen. The drawing's origin is
// the middle of the court's floor, and y grows downward.
import extra/gestures { Placement }
import ./rules/plan { Plan }
import ./rules/spot { Spot, column_count, story_count }
import ./tools { Aim }

pub const cell_width = 120.0
pub const cell_height = 100.0

const half_columns = F64(column_count) / 2.0
const ground_depth = 56.0

pub fn left_of(spot: Spot) -> F64 { (F64(spot.column) - half_columns) * cell_width }
pub fn top_of(spot: Spot) -> F64 { -F64(spot.story + 1) * cell_height }

// What's under a point of the screen.
pub fn aim_at(camera: Placement, screen_x: F64, screen_y: F64) -> Aim? {
  (x, y) = camera.point_under(screen_x, screen_y)
  column = try (x / cell_width + half_columns).floor().to_int()
  story = try (-y / cell_height).floor().to_int()
  spot = try Spot.find(column, story)
  Aim { spot, leans_west: x < left_of(spot) + cell_width / 2.0 }
}

// Shows the whole palace, and the cells that could be built next. It widens by several cells at a
// time, so that it seldom moves under someone who's building. A draft is shown together with what
// it takes down, and starts with room for a longer wing.
pub fn fit(plan: Plan, width: F64, height: F64, drafted: Plan? = none) -> Placement {
  spots = plan.pieces.keys() + (drafted?.pieces.keys() else [])
  reach = spots.map(spot => (spot.column - column_count / 2).abs()).max() else 0
  top = spots.map(spot => Int(spot.story)).max() else 0
  columns = if reach < 4 and drafted is none {
    9
  } else if reach < 6 {
    13
  } else {
    column_count - 2
  }

  stories = if top < 3 { 4 } else { story_count }

  across = width / ((F64(columns) + 0.4) * cell_width)
  down = height / ((F64(stories) + 0.3) * cell_height + ground_depth)
  scale = min(across, down)
  spare_height = height * (1.0 - scale / down)
  Placement { x: width / 2.0, y: height - ground_depth * scale - spare_height * 0.3, scale }
}
