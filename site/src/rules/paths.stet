// What light passes on its way to a cell, over all the paths that tie for its best.
import ./light { Daylight, light_along }
import ./plan { Plan }
import ./spot { Spot }

pub type Counted = rooms | well_stories

fn Counted.includes(self, plan: Plan, spot: Spot) -> Bool {
  match self {
    :rooms => plan.is_room(spot)
    :well_stories => plan.pieces.get(spot) == :well
  }
}

spec fn count_along(plan: Plan, counted: Counted, path: [Spot]) -> Int {
  path.count(spot => counted.includes(plan, spot))
}

// Whether a path brings a cell all of its brightness.
spec fn is_best_path(daylight: Daylight, path: [Spot], spot: Spot) -> Bool {
  path.last() == spot and light_along(daylight.plan, path) == daylight.at(spot)
}

pub spec fn a_best_path_has(daylight: Daylight, counted: Counted, spot: Spot, least: Int) -> Bool {
  any path: [Spot] {
    is_best_path(daylight, path, spot) and count_along(daylight.plan, counted, path) >= least
  }
}
