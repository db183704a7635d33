// How large the picture is on the screen, and how far the player has zoomed in on it.
import extra/gestures { Motion, Placement }
import extra/zoomable/zoom { Extent, Zoom, drawn_at }
import ./art/scene { Frame }
import ./camera { cell_height, cell_width, fit, left_of, top_of }
import ./drafts
import ./palaces
import ./rules/spot { Spot }

// At the closest, one unit of the drawing takes this many points of the screen.
const largest_scale = 3.0

var width = 1.0
var height = 1.0
var pixel_ratio = 1.0
var closeup = Zoom()

pub live overview = fit(palaces.palace.plan(), @width, @height, drafted: drafts.current?.plan)
live most_zoom = max(largest_scale / @overview.scale, 1.0)
live across = Extent(@width, @width)
live down = Extent(@height, @height)

pub live can_zoom_in = @closeup.scale < @most_zoom
pub live can_zoom_out = @closeup.scale > 1.0

pub live placement = Placement {
  x: drawn_at(@overview.x / @width, @closeup.x, @closeup.scale, @across),
  y: drawn_at(@overview.y / @height, @closeup.y, @closeup.scale, @down),
  scale: @overview.scale * @closeup.scale,
}

pub live frame = Frame {
  width: @width,
  height: @height,
  pixel_ratio: @pixel_ratio,
  camera: @placement,
}

// The keys go to the upper of the picture's two canvases, which stage.stet draws.
pub fn focus_picture() { Window.focus("moving") }

pub fn resize(new_width: Int, new_height: Int, new_ratio: F64) {
  @width = F64(max(new_width, 1))
  @height = F64(max(new_height, 1))
  @pixel_ratio = min(new_ratio, 3.0)
}

pub fn follow(motion: Motion) { @closeup.follow(motion, @across, @down, @most_zoom) }

// Zooms about the ground, since the middle of a tall screen is only sky.
pub fn zoom_by(factor: F64) {
  follow(Motion { x: @width / 2.0, y: min(@placement.y, @height), scale: factor })
}

// Where a cell's middle is in the whole picture, from 0 to 1 each way.
fn middle_of(spot: Spot) -> (F64, F64) {
  x = @overview.x + (left_of(spot) + cell_width / 2.0) * @overview.scale
  y = @overview.y + (top_of(spot) + cell_height / 2.0) * @overview.scale
  (x / @width, y / @height)
}

pub fn can_show(spot: Spot) -> Bool {
  (x, y) = middle_of(spot)
  0.0 <= x <= 1.0 and y >= 0.0
}

// Moves a cell toward the middle, as far as the picture's edges allow.
pub fn center_on(spot: Spot) {
  (x, y) = middle_of(spot)
  dx = (@closeup.x - x) * @width * @closeup.scale
  dy = (@closeup.y - y) * @height * @closeup.scale
  follow(Motion { x: @width / 2.0, y: @height / 2.0, dx, dy })
}

task show_each_palace_whole {
  restart on palaces.shown

  @closeup = Zoom()
}
