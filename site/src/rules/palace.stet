// A palace at work: the masons change its plan, and the painters and porters follow the light.
import json { Json }
import ./draft { Draft }
import ./light { Brightness, Daylight, least_bright }
import ./oil { Jars, after_porters, capacity }
import ./plan { Plan, Refusal, Step, drops_only_loose_doors }
import ./rulebook
import ./spot { Spot }

part painting

pub const painter_count = 3
pub const strokes_per_fresco = 12

// The carpenters give a few sets of folding doors for nothing, and want oil in store for the rest.
pub const free_door_sets = 2
pub const jars_per_door_set = 6

pub type Strokes = Int where 0 <= it < strokes_per_fresco

// Everything that can happen to a palace. `work` is one beat of the workers' time.
pub type Change = step(Step) | build_draft(draft: Draft) | work

pub type Palace {
  pub readonly daylight: Daylight,
  // Each fresco remembers the light that it was finished in.
  pub readonly frescoes: Map<Spot, Brightness> = Map(),
  // The rooms that are being painted, and how far each painter has got.
  pub readonly painters: Map<Spot, Strokes> = Map(),
  pub readonly jars: Jars = Map(),
}
  // A fresco always has a wall to be on.
  claim every spot, _ in @frescoes { @daylight.plan.is_room(spot) }
  // No fresco was painted in poor light.
  claim every _, brightness in @frescoes { brightness >= least_bright }
  // Nobody works in poor light, or paints over a fresco.
  claim every spot, _ in @painters { is_bright_room(@daylight, spot) and not @frescoes.has(spot) }
  claim @painters.size <= painter_count
  claim every spot, count in @jars { count <= capacity(@daylight.plan, spot) }

pub Palace is Json

pub fn is_bright_room(daylight: Daylight, spot: Spot) -> Bool {
  claim result == (rulebook.is_room(daylight.plan.pieces, spot) and daylight.at(spot) >= 5)

  daylight.plan.is_room(spot) and daylight.at(spot) >= least_bright
}

pub fn Palace.new(take plan: Plan) -> Palace { Palace { daylight: Daylight(plan) } }

pub fn Palace.plan(self) -> read Plan { @daylight.plan }

pub fn Palace.jar_count(self) -> Int { @jars.values().sum(count => Int(count)) }

pub spec fn door_supply(palace: Palace) -> Int {
  rulebook.door_sets(palace.jars.values().sum(count => Int(count)))
}

pub fn Palace.paid_door_sets(self) -> Int { free_door_sets + @jar_count() / jars_per_door_set }

pub fn Palace.spare_door_sets(self) -> Int {
  claim result == max(door_supply(self) - @plan().doors.size, 0)

  max(@paid_door_sets() - @plan().doors.size, 0)
}

pub spec fn keeps_frescoes(before: Palace, after: Palace) -> Bool {
  every spot, fresco in before.frescoes { after.frescoes.get(spot) == fresco }
}

pub spec fn has_frescoes_of_both(palace: Palace, first: Palace, second: Palace) -> Bool {
  keeps_frescoes(first, palace)
    and keeps_frescoes(second, palace)
    and every spot, _ in palace.frescoes { first.frescoes.has(spot) or second.frescoes.has(spot) }
}

// No room that's left bare is brighter than one that a painter has just chosen.
spec fn passes_over_no_brighter_room(before: Palace, after: Palace) -> Bool {
  every chosen, _ in after.painters {
    before.painters.has(chosen) or every other: Spot {
      is_taken = after.frescoes.has(other) or after.painters.has(other)
      if after.plan().is_room(other) and not is_taken {
        after.daylight.at(other) <= after.daylight.at(chosen)
      }
    }
  }
}

spec fn needs_a_fresco(palace: Palace, spot: Spot) -> Bool {
  is_bright_room(palace.daylight, spot) and not palace.frescoes.has(spot)
}

// Each painter adds a stroke, and the twelfth finishes a fresco in the room's light. Any other room
// is at most begun.
spec fn paints_one_stroke(before: Palace, after: Palace) -> Bool {
  every spot: Spot { has_next_stroke(before, after, spot) }
}

spec fn has_next_stroke(before: Palace, after: Palace, spot: Spot) -> Bool {
  (painter, fresco) = (after.painters.get(spot), after.frescoes.get(spot))
  match before.painters.get(spot) {
    some(11) => fresco == after.daylight.at(spot)
    some(strokes) => painter == strokes + 1
    none => fresco == before.frescoes.get(spot) and (painter else 0) == 0
  }
}

// While a bright room is left bare, all three painters are busy, or one has only just begun.
spec fn sends_an_idle_painter(before: Palace, after: Palace) -> Bool {
  has_sent_one = any chosen, _ in after.painters { not before.painters.has(chosen) }
  has_sent_one or after.painters.size == 3 or every spot: Spot {
    if needs_a_fresco(after, spot) { after.painters.has(spot) }
  }
}

// The masons paint nothing, and only stop a painter whose light has failed.
spec fn leaves_the_painting_alone(before: Palace, after: Palace) -> Bool {
  identical(after.frescoes, before.frescoes) and every spot: Spot {
    if is_bright_room(after.daylight, spot) {
      after.painters.get(spot) == before.painters.get(spot)
    }
  }
}

pub spec fn is_fair(palace: Palace, change: Change) -> Bool {
  (pieces, doors) = (palace.plan().pieces, palace.plan().doors)
  match change {
    :step(:build(spot, piece)) =>
      rulebook.may_build(pieces, spot, piece) and not (piece == :well and palace.frescoes.has(spot))
    :step(:take_down(spot)) =>
      rulebook.may_take_down(pieces, spot) and not palace.frescoes.has(spot)
    :step(:turn_doors(west)) =>
      rulebook.has_doorway(pieces, west) and (doors.has(west) or doors.size < door_supply(palace))
    :build_draft(draft) => may_build_draft(palace, draft)
    :work => true
  }
}

spec fn may_build_draft(palace: Palace, draft: Draft) -> Bool {
  has_room_for_frescoes = every spot, _ in palace.frescoes {
    rulebook.is_room(draft.plan.pieces, spot)
  }

  hangs_no_doors = every west, _ in draft.plan.doors { palace.plan().doors.has(west) }
  draft.start == palace.plan()
    and draft.plan != palace.plan()
    and has_room_for_frescoes
    and (hangs_no_doors or draft.plan.doors.size <= door_supply(palace))
}

// The plan has changed as was asked, and in no other way.
pub spec fn is_carried_out(change: Change, before: Plan, after: Plan) -> Bool {
  if change is :build_draft(draft) { return after == draft.plan }
  has_pieces = every spot: Spot {
    after.pieces.get(spot) == match change {
      :step(:build(built, piece)) if built == spot => some(piece)
      :step(:take_down(removed)) if removed == spot => none
      else => before.pieces.get(spot)
    }
  }

  :step(:turn_doors(turned)) =
    change else return has_pieces and drops_only_loose_doors(before, after)

  has_pieces and every west: Spot {
    doors = before.doors.get(west)
    after.doors.get(west) == if west == turned { rulebook.turned(doors) } else { doors }
  }
}

// Jars stay where they are, unless their room is now too small for them.
spec fn clears_only_overfull_rooms(before: Palace, after: Palace) -> Bool {
  every spot: Spot {
    count = before.jars.get(spot) else 0
    (after.jars.get(spot) else 0) == if count <= capacity(after.plan(), spot) { count } else { 0 }
  }
}

// This is the only way for other files to change a palace.
pub fn Palace.apply(edit self, change: Change) {
  claim keeps_frescoes(old self, self)
  claim if fails { identical(self, old self) }
  claim @painters.size <= 3
  claim passes_over_no_brighter_room(old self, self)
  claim if change == :work {
    paints_one_stroke(old self, self) and sends_an_idle_painter(old self, self)
  } else {
    leaves_the_painting_alone(old self, self)
  }

  claim if change == :work { identical(@jars, after_porters(old @jars, old @daylight)) }
  claim if change != :work { clears_only_overfull_rooms(old self, self) }
  claim succeeds == is_fair(old self, change)
  claim if succeeds { is_carried_out(change, old @daylight.plan, @daylight.plan) }
  claim if succeeds and change is :build_draft(draft) {
    identical(self, (old self).as_drafted(draft))
  }

  // Whatever the move, nobody gets doors that the oil hasn't paid for.
  claim @plan().doors.size <= max(old @plan().doors.size, door_supply(old self))
  claim every west, _ in @plan().doors {
    (old @daylight.plan).doors.has(west) or @plan().doors.size <= door_supply(old self)
  }

  var plan = copy @daylight.plan
  match change {
    :step(step) => plan.take_step(step)
    :build_draft(draft) => return @build_draft(draft)
    :work => return @work()
  }

  if @frescoes.any((spot, _) => not plan.is_room(spot)) { fail Refusal.has_fresco }
  if plan.doors.size > @plan().doors.size and @spare_door_sets() == 0 { fail Refusal.no_doors_left }

  self = @with_plan(plan)
}

fn Palace.build_draft(edit self, draft: Draft) {
  claim @plan().doors.size <= max(old @plan().doors.size, door_supply(old self))

  if draft.objection(self) is some(refusal) { fail refusal }

  // A draft that hangs no doors has no more than the palace does.
  if draft.plan.doors.all((west, _) => @plan().doors.has(west)) {
    proof pigeonhole(draft.plan.doors.keys(), west => west, @plan().doors.keys())
  }

  self = @as_drafted(draft)
}

// What a draft shows, and what building it gives. One that can't be built may lack some frescoes.
pub fn Palace.as_drafted(self, draft: Draft) -> Palace {
  claim result.plan() == draft.plan

  @with_plan(draft.plan.in_order())
}

fn Palace.with_plan(self, take plan: Plan) -> Palace {
  spec has_room_for_frescoes = every spot, _ in @frescoes { (old plan).is_room(spot) }
  claim identical(result.plan(), old plan)
  claim if has_room_for_frescoes { leaves_the_painting_alone(self, result) }
  claim every spot, _ in result.painters { @painters.has(spot) }
  claim clears_only_overfull_rooms(self, result)

  daylight = Daylight(plan)
  var frescoes = copy @frescoes, painters = copy @painters, jars = copy @jars

  // Only the picture of a draft gets this far with a fresco that has no room.
  if frescoes.any((spot, _) => not daylight.plan.is_room(spot)) {
    frescoes.retain((spot, _) => daylight.plan.is_room(spot))
  }

  painters.retain((spot, _) => is_bright_room(daylight, spot))
  jars.retain((spot, count) => count <= capacity(daylight.plan, spot))
  Palace { daylight, frescoes, painters, jars }
}

pub fn Palace.after(self, change: Change) -> Palace {
  var changed = copy self
  changed.apply(change)
  changed
}

// Returns none unless each of the other's frescoes has a room here, and no different fresco in it.
pub fn Palace.with_frescoes_of(self, other: Palace) -> Palace? {
  claim if keeps_frescoes(other, self) { identical(result, some(self)) }
  claim if result is some(palace) {
    identical(palace.daylight, @daylight) and has_frescoes_of_both(palace, self, other)
  }

  var palace = copy self
  for spot, light in other.frescoes {
    if @frescoes.get(spot) == light { continue }
    if @frescoes.has(spot) or not @plan().is_room(spot) { return none }
    palace.painters.swap_remove(spot)
    palace.frescoes[spot] = light
  }

  palace
}

pub fn Palace.has_work(self) -> Bool {
  claim result == (@after(:work) != self)
  claim every spot: Spot {
    if needs_a_fresco(self, spot) { result }
  }

  var later = copy self
  later.work()
  prove every spot, strokes in @painters { later.painters.get(spot) != strokes }
  prove if later.painters == @painters { @painters.is_empty() and later.painters.is_empty() }
  later != self
}

fn Palace.work(edit self) {
  claim keeps_frescoes(old self, self)
  claim passes_over_no_brighter_room(old self, self)
  claim identical(@jars, after_porters(old @jars, old @daylight))
  claim identical(@daylight, old @daylight)
  claim paints_one_stroke(old self, self)
  claim sends_an_idle_painter(old self, self)

  @jars = after_porters(@jars, @daylight)
  @add_strokes()
  @send_painter()
}

fn Palace.add_strokes(edit self) {
  claim keeps_frescoes(old self, self)
  claim every spot, _ in @painters { (old @painters).has(spot) }
  claim identical(@jars, old @jars)
  claim paints_one_stroke(old self, self)

  spec before = self
  rooms = @painters.keys()
  for done, room in rooms {
    invariant every spot: Spot {
      if rooms[..done].has(spot) {
        has_next_stroke(before, self, spot)
      } else {
        @painters.get(spot) == before.painters.get(spot)
          and @frescoes.get(spot) == before.frescoes.get(spot)
      }
    }

    @add_stroke(room)
  }
}

fn Palace.add_stroke(edit self, spot: Spot) {
  strokes = @painters.get(spot) else return
  if strokes + 1 < strokes_per_fresco {
    @painters[spot] = strokes + 1
  } else {
    @painters.swap_remove(spot)
    @frescoes[spot] = @daylight.at(spot)
  }
}

// A room is bare until a painter has begun on it.
fn Palace.is_bare(self, spot: Spot) -> Bool {
  @plan().is_room(spot) and not @frescoes.has(spot) and not @painters.has(spot)
}

// Sends one idle painter to the brightest bare room, if that's bright enough.
fn Palace.send_painter(edit self) {
  spec before = old self

  // If a painter is idle and a bright room is bare, one is chosen.
  claim every spot: Spot {
    if before.painters.size < painter_count and before.is_bare(spot) {
      @daylight.at(spot) < least_bright or @painters.size == before.painters.size + 1
    }
  }

  claim passes_over_no_brighter_room(before, self)

  if @painters.size == painter_count { return }
  bare_rooms = @plan().pieces.keys().filter(spot => @is_bare(spot))
  brightest = bare_rooms.max_by(spot => @daylight.at(spot)) else return
  if @daylight.at(brightest) >= least_bright { @painters[brightest] = 0 }
}
