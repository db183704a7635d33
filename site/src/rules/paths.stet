// What light passes on its way to a cell, over all the paths that tie for its best.
import ./laws { no_path_is_brighter }
import ./light { Daylight, full_daylight, light_along, passage }
import ./plan { Plan }
import ./rulebook
import ./spot { Spot, story_count }

pub type Counted = rooms | well_stories

fn Counted.includes(self, plan: Plan, spot: Spot) -> Bool {
  claim if self == :rooms { result == rulebook.is_room(plan.pieces, spot) }
  claim if self == :well_stories { result == (plan.pieces.get(spot) == :well) }

  match self {
    :rooms => plan.is_room(spot)
    :well_stories => plan.pieces.get(spot) == :well
  }
}

spec fn count_along(plan: Plan, counted: Counted, path: [Spot]) -> Int {
  path.count(spot => counted.includes(plan, spot))
}

// Whether a path brings a cell all of its brightness.
spec fn is_best_path(daylight: Daylight, path: [Spot], spot: Spot) -> Bool {
  path.last() == spot and light_along(daylight.plan, path) == daylight.at(spot)
}

pub spec fn a_best_path_has(daylight: Daylight, counted: Counted, spot: Spot, least: Int) -> Bool {
  any path: [Spot] {
    is_best_path(daylight, path, spot) and count_along(daylight.plan, counted, path) >= least
  }
}

// The most rooms, or stories of well, on any one of a lit cell's best paths.
pub fn most_along(daylight: Daylight, counted: Counted, spot: Spot) -> Int {
  claim 0 <= result <= length_limit(daylight, spot)
  claim terminates
  decreases (length_limit(daylight, spot), 1)

  west = most_through(daylight, counted, spot.west(), spot)
  east = most_through(daylight, counted, spot.east(), spot)
  above = most_through(daylight, counted, spot.above(), spot)
  max(max(west, east), above) + Int(counted.includes(daylight.plan, spot))
}

// A neighbor counts for nothing unless it brings this cell all of its brightness.
fn most_through(daylight: Daylight, counted: Counted, neighbor: Spot?, spot: Spot) -> Int {
  claim 0 <= result < length_limit(daylight, spot)
  claim terminates
  decreases (length_limit(daylight, spot), 0)

  from = neighbor else return 0
  if is_lit_from(daylight, from, spot) { most_along(daylight, counted, from) } else { 0 }
}

pub fn is_lit_from(daylight: Daylight, from: Spot, spot: Spot) -> Bool {
  way = passage(daylight.plan, from, spot) else return false
  daylight.at(spot) == daylight.at(from) - way.loss
}

// Each step goes down a story or loses some light, so no best path has more cells than this.
pub spec fn length_limit(daylight: Daylight, spot: Spot) -> Int {
  1 + (story_count - spot.story) + (full_daylight - daylight.at(spot))
}

pub proof fn most_along_is_the_most(daylight: Daylight, counted: Counted, spot: Spot, least: Int) {
  about a_best_path_has
  claim if daylight.at(spot) > 0 {
    a_best_path_has(daylight, counted, spot, least)
      == (most_along(daylight, counted, spot) >= least)
  }

  if daylight.at(spot) > 0 {
    prove is_best_path(daylight, path_with_most(daylight, counted, spot), spot)
    prove every path: [Spot] {
      if is_best_path(daylight, path, spot) {
        count_along(daylight.plan, counted, path) <= most_along(daylight, counted, spot)
      }
    } by {
      no_best_path_has_more(daylight, counted, path, spot)
    }
  }
}

proof fn no_best_path_has_more(daylight: Daylight, counted: Counted, path: [Spot], spot: Spot) {
  require daylight.at(spot) > 0 and is_best_path(daylight, path, spot)
  claim count_along(daylight.plan, counted, path) <= most_along(daylight, counted, spot)

  if path.size > 1 {
    before = path[..path.size - 1]
    no_path_is_brighter(daylight, before)
    no_best_path_has_more(daylight, counted, before, path[path.size - 2])
  }
}

spec fn path_with_most(daylight: Daylight, counted: Counted, spot: Spot) -> [Spot] {
  require daylight.at(spot) > 0
  claim is_best_path(daylight, result, spot) and result.size <= length_limit(daylight, spot)
  claim count_along(daylight.plan, counted, result) == most_along(daylight, counted, spot)
  decreases length_limit(daylight, spot)

  before = most_along(daylight, counted, spot) - Int(counted.includes(daylight.plan, spot))
  source = [spot.west(), spot.east(), spot.above()].first_where(neighbor => {
    neighbor is some(from)
      and is_lit_from(daylight, from, spot)
      and most_along(daylight, counted, from) == before
  })

  if source is some(some(from)) { path_with_most(daylight, counted, from) + [spot] } else { [spot] }
}
