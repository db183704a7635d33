// Light favors neither east nor west, so a plan's mirror image has the mirror image of its light.
// None of this is built into the page.
import ./light { Daylight, passage }
import ./paths { length_limit }
import ./plan { Plan }
import ./spot { Spot, column_count }

pub spec fn opposite(spot: Spot) -> Spot { Spot(column_count - 1 - spot.column, spot.story) }

// Doors are filed under the cell to their west, which in the image is opposite the cell to their
// east.
pub spec fn is_mirrored_plan(plan: Plan, image: Plan) -> Bool {
  has_pieces = every spot: Spot { image.pieces.get(opposite(spot)) == plan.pieces.get(spot) }
  has_pieces and every west: Spot {
    if west.east() is some(east) { image.doors.get(opposite(east)) == plan.doors.get(west) }
  }
}

proof fn plans_mirror_back(plan: Plan, image: Plan) {
  require is_mirrored_plan(plan, image)
  claim is_mirrored_plan(image, plan)
}

pub proof fn passages_match(plan: Plan, image: Plan, from: Spot, to: Spot) {
  require is_mirrored_plan(plan, image)
  claim passage(image, opposite(from), opposite(to)) == passage(plan, from, to)
}

proof fn image_is_as_bright(daylight: Daylight, image: Daylight, spot: Spot) {
  require is_mirrored_plan(daylight.plan, image.plan)
  claim image.at(opposite(spot)) >= daylight.at(spot)
  decreases length_limit(daylight, spot)

  if daylight.source(spot) is some(from) {
    passages_match(daylight.plan, image.plan, from, spot)
    image_is_as_bright(daylight, image, from)
  }
}

pub proof fn light_matches(daylight: Daylight, image: Daylight, spot: Spot) {
  require is_mirrored_plan(daylight.plan, image.plan)
  claim image.at(opposite(spot)) == daylight.at(spot)

  image_is_as_bright(daylight, image, spot)

  // A plan is the image of its own image.
  plans_mirror_back(daylight.plan, image.plan)

  // So it's no darker either.
  image_is_as_bright(image, daylight, opposite(spot))
}
