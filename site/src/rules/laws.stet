// The brief's rules about light, proved for every plan. None of this is built into the page.
import ./light { Daylight, full_daylight, light_along, passage }
import ./plan { Plan }
import ./spot { Spot, story_count }

// No path brings a cell more light than its brightness. `best_path` claims to bring exactly that
// much, so together they say that brightness is set by the best path to the sky.
pub proof fn no_path_is_brighter(daylight: Daylight, path: [Spot]) {
  claim if path.last() is some(end) { light_along(daylight.plan, path) <= daylight.at(end) }

  if path.size > 1 { no_path_is_brighter(daylight, path[..path.size - 1]) }
}

// Light weakens in every doorway, of whatever kind.
pub proof fn doorways_weaken(plan: Plan, from: Spot, to: Spot) {
  claim if from.story == to.story and passage(plan, from, to) is some(way) { way.loss >= 1 }
}

pub proof fn shut_doors_stop_light(plan: Plan, west: Spot, east: Spot) {
  claim if west.east() == east and plan.doors.get(west) == :shut {
    passage(plan, west, east) is none and passage(plan, east, west) is none
  }
}

pub spec fn is_open_above(plan: Plan, spot: Spot) -> Bool {
  every story in spot.story + 1..=story_count { not plan.is_room(Spot(spot.column, story)) }
}

// A light well has light exactly while every cell above it is open. So does any other open cell.
pub proof fn wells_need_open_sky(daylight: Daylight, spot: Spot) {
  require not daylight.plan.is_room(spot)
  claim if is_open_above(daylight.plan, spot) {
    daylight.at(spot) >= 4 + spot.story
  } else {
    daylight.at(spot) == 0
  }

  decreases story_count - spot.story

  if spot.above() is some(above) and not daylight.plan.is_room(above) {
    wells_need_open_sky(daylight, above)
  }
}

// Nothing is ever lit by a well that's been roofed over.
pub proof fn capped_wells_light_nothing(daylight: Daylight, well: Spot, other: Spot) {
  require daylight.plan.pieces.get(well) == :well and not is_open_above(daylight.plan, well)
  claim daylight.source(other) != well

  wells_need_open_sky(daylight, well)
}

// A piece that's added upstairs never brightens a lower story, or any open cell.
pub proof fn new_stories_only_shade(before: Daylight, after: Daylight, added: Spot, spot: Spot) {
  require not before.plan.pieces.has(added) and identical(after.plan.doors, before.plan.doors)
  require every other: Spot {
    other == added or after.plan.pieces.get(other) == before.plan.pieces.get(other)
  }

  require spot.story < added.story or not after.plan.is_room(spot)
  claim after.at(spot) <= before.at(spot)
  decreases (story_count - spot.story, full_daylight - after.at(spot))

  if after.source(spot) is some(source) { new_stories_only_shade(before, after, added, source) }
}
