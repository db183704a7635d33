// Chooses the marks to draw over the palace, from what the builder is doing.
import ./art/cutaway { draw_ghost }
import ./art/overlays
import ./art/pen { Pen }
import ./builder
import ./drafts
import ./rules/spot { Spot, all_spots }

pub var shows_light_map = false

pub fn toggle_light_map() { @shows_light_map = not @shows_light_map }

live building_sites = find_building_sites()

fn find_building_sites() -> List<Spot> {
  piece = builder.tool.piece else return []
  if drafts.objection == :out_of_date { return [] }
  plan = drafts.pictured.plan()
  all_spots.filter(spot => not plan.pieces.has(spot) and plan.objection(spot, piece) is none)
}

pub fn draw_guides(pen: Pen, seconds: F64) {
  daylight = builder.foreseen.daylight
  for spot in @building_sites { overlays.draw_building_site(pen, spot, drafts.is_open) }
  if builder.aim is some(aim) {
    draw_target(pen, aim.spot)
    if daylight.plan.is_inside(aim.spot) { overlays.draw_ray(pen, daylight, aim.spot, seconds) }
  }

  if @shows_light_map { overlays.draw_light_map(pen, daylight) }
  overlays.draw_light_changes(pen, drafts.pictured.daylight, daylight)
}

fn draw_target(pen: Pen, spot: Spot) {
  if builder.prospect is :changed(palace) and builder.intent is some(:build(_, piece)) {
    draw_ghost(pen, palace, spot, piece)
  }

  is_refused = builder.prospect is :refused(_)
  if builder.intent is some(:turn_doors(west)) {
    overlays.draw_cursor(pen, west, is_wall: true, is_refused: is_refused)
  } else {
    overlays.draw_cursor(pen, spot, is_refused: is_refused)
  }
}
