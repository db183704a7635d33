// How daylight finds its way through a plan. laws.stet proves that this keeps the brief's rules.
import ./plan { Plan }
import ./rulebook
import ./spot { Spot, spot_count, story_count }

pub const full_daylight = 10
pub const least_bright = 5
pub const most_dark = 2

pub type Brightness = Int where 0 <= it <= full_daylight
pub type Band = dark | dim | bright

pub fn band_of(brightness: Brightness) -> Band {
  claim (result == :bright) == (brightness >= 5)
  claim (result == :dark) == (brightness <= 2)

  if brightness >= least_bright { :bright } else if brightness > most_dark { :dim } else { :dark }
}

// The ways from one cell to the next, and how much light is lost on each.
pub table Passage | loss: Brightness {
  open_air        | 0
  walled_story    | 1
  roof_hatch      | 6
  columns         | 1
  folding_doors   | 1
  doorway         | 2
  narrow_door     | 4
}

// Light falls straight down or goes sideways into a room. Returns none if it can't take this step.
pub fn passage(plan: Plan, from: Spot, to: Spot) -> Passage? {
  claim match rulebook.loss(plan.pieces, plan.doors, from, to) {
    some(loss) => result is some(way) and way.loss == loss
    none => result is none
  }

  if to.above() == from { return way_down(plan, from, to) }
  if to.west() == from { return way_across(plan, from, to, from) }
  if to.east() == from { return way_across(plan, from, to, to) }
  none
}

fn way_down(plan: Plan, from: Spot, to: Spot) -> Passage? {
  if plan.is_room(from) { return none }
  if plan.is_room(to) { return :roof_hatch }
  is_walled = is_built(plan, from) or is_built(plan, from.west()) or is_built(plan, from.east())
  if is_walled { :walled_story } else { :open_air }
}

fn is_built(plan: Plan, place: Spot?) -> Bool { place is some(spot) and plan.pieces.has(spot) }

fn way_across(plan: Plan, from: Spot, to: Spot, west: Spot) -> Passage? {
  if not plan.is_room(to) { return none }
  match (plan.doors.get(west), plan.pieces.get(from), plan.pieces.get(to)) {
    (some(:shut), _, _) => none
    (some(:open), _, _) => :folding_doors
    (_, none | some(:well | :porch), some(:porch)) => :columns
    _ if not plan.is_inside(from) => none
    (_, some(:storeroom), _) | (_, _, some(:storeroom)) => :narrow_door
    else => :doorway
  }
}

type Levels = List<Brightness> where it.size == spot_count

// A plan and the light in each of its cells. They're kept together so that they can't disagree.
pub type Daylight { pub readonly plan: Plan, levels: Levels }
  claim every index in 0..spot_count {
    @levels[index] == best_offer(@plan, @levels, Spot.from_index(index))
  }

// Only the plan is saved, and the light is worked out again when that's read.
pub Daylight is StandIn {
  fn stand_in(self) -> Plan { copy @plan }
  fn from_stand_in(take plan: Plan) -> Daylight? { Daylight(plan) }
}

// Starts in the dark, and lets the light spread a cell at a time until nothing gets brighter.
pub fn Daylight.new(take plan: Plan) -> Daylight {
  claim identical(result.plan, plan)
  claim terminates

  var levels: Levels = List.filled(spot_count, 0)
  loop {
    invariant every index in 0..spot_count {
      levels[index] <= best_offer(plan, levels, Spot.from_index(index))
    }

    decreases spot_count * full_daylight - levels.sum(level => Int(level))

    next = List.filled_by(spot_count, index => best_offer(plan, levels, Spot.from_index(index)))
    if next == levels { return Daylight { plan, levels } }
    levels = next
  }
}

fn best_offer(plan: Plan, levels: Levels, spot: Spot) -> Brightness {
  if spot.is_sky() { return full_daylight }
  across = max(offer(plan, levels, spot.west(), spot), offer(plan, levels, spot.east(), spot))
  max(across, offer(plan, levels, spot.above(), spot))
}

// How much of a neighbor's light would reach this cell.
fn offer(plan: Plan, levels: Levels, neighbor: Spot?, spot: Spot) -> Brightness {
  from = neighbor else return 0
  way = passage(plan, from, spot) else return 0
  max(levels[from.index()] - way.loss, 0)
}

pub fn Daylight.at(self, spot: Spot) -> Brightness {
  claim result == best_offer(@plan, @levels, spot)

  @levels[spot.index()]
}

// A neighbor that this cell's light comes from. The sky has none, and nor does a black cell.
pub fn Daylight.source(self, spot: Spot) -> Spot? {
  claim (result is none) == (spot.is_sky() or @at(spot) == 0)
  claim if result is some(from) {
    passage(@plan, from, spot) is some(way) and @at(spot) == @at(from) - way.loss
  }

  level = @at(spot)
  if spot.is_sky() or level == 0 { return none }
  if offer(@plan, @levels, spot.west(), spot) == level { return spot.west() }
  if offer(@plan, @levels, spot.east(), spot) == level { return spot.east() }
  spot.above()
}

// The light that's left at the end of a path. It's 0 unless the path starts in the sky and can take
// every one of its steps.
pub spec fn light_along(plan: Plan, path: [Spot]) -> Int {
  end = path.last() else return 0
  if path.size == 1 { return rulebook.own_light(end) }
  loss = rulebook.loss(plan.pieces, plan.doors, path[path.size - 2], end) else return 0
  max(light_along(plan, path[..path.size - 1]) - loss, 0)
}

// The cells that the light passes on its way here, from the sky down. Where paths tie, this is just
// one of them, which will do for showing. A rule has to take in them all, as paths.stet does.
pub fn Daylight.best_path(self, spot: Spot) -> List<Spot> {
  claim result.last() == spot
  claim light_along(@plan, result) == @at(spot)
  claim terminates
  decreases (story_count - spot.story, full_daylight - @at(spot))

  from = @source(spot) else return [spot]
  var path = @best_path(from)
  path.push(spot)
  path
}
