// A palace at work: the masons change its plan, and the painters follow the light.
import ./light { Brightness, Daylight, least_bright }
import ./plan { Piece, Plan, Refusal }
import ./spot { Spot }

pub const painter_count = 3
pub const strokes_per_fresco = 12

pub type Strokes = Int where 0 <= it < strokes_per_fresco

// Everything that can happen to a palace. `work` is one beat of the workers' time.
pub type Change =
  | build(spot: Spot, piece: Piece)
  | take_down(spot: Spot)
  | turn_doors(west: Spot)
  | work

pub type Palace {
  pub readonly daylight: Daylight,
  // Each fresco remembers the light that it was finished in.
  pub readonly frescoes: Map<Spot, Brightness> = Map(),
  // The rooms that are being painted, and how far each painter has got.
  pub readonly painters: Map<Spot, Strokes> = Map(),
}
  // A fresco always has a wall to be on.
  claim every spot, _ in @frescoes { @daylight.plan.is_room(spot) }
  // No fresco was painted in poor light.
  claim every _, brightness in @frescoes { brightness >= least_bright }
  // Nobody works in poor light, or paints over a fresco.
  claim every spot, _ in @painters { is_bright_room(@daylight, spot) and not @frescoes.has(spot) }
  claim @painters.size <= painter_count

fn is_bright_room(daylight: Daylight, spot: Spot) -> Bool {
  daylight.plan.is_room(spot) and daylight.at(spot) >= least_bright
}

pub fn Palace.new(take plan: Plan) -> Palace { Palace { daylight: Daylight(plan) } }

pub fn Palace.plan(self) -> read Plan { @daylight.plan }

pub spec fn keeps_frescoes(before: Palace, after: Palace) -> Bool {
  every spot, fresco in before.frescoes { after.frescoes.get(spot) == fresco }
}

// This is the only way for other files to change a palace.
pub fn Palace.apply(edit self, change: Change) {
  claim keeps_frescoes(old self, self)
  claim if fails { identical(self, old self) }

  var plan = copy @daylight.plan
  match change {
    :build(spot, piece) => plan.build(spot, piece)
    :take_down(spot) => plan.take_down(spot)
    :turn_doors(west) => plan.turn_doors(west)
    :work => return @work()
  }

  if @frescoes.any((spot, _) => not plan.is_room(spot)) { fail Refusal.has_fresco }

  daylight = Daylight(plan)
  @painters.retain((spot, _) => is_bright_room(daylight, spot))
  @daylight = daylight
}

fn Palace.work(edit self) {
  claim keeps_frescoes(old self, self)

  for spot in @painters.keys() { @add_stroke(spot) }
  @send_painter()
}

fn Palace.add_stroke(edit self, spot: Spot) {
  claim keeps_frescoes(old self, self)

  strokes = @painters.get(spot) else return
  if strokes + 1 < strokes_per_fresco {
    @painters[spot] = strokes + 1
  } else {
    @painters.swap_remove(spot)
    @frescoes[spot] = @daylight.at(spot)
  }
}

// A room is bare until a painter has begun on it.
fn Palace.is_bare(self, spot: Spot) -> Bool {
  @plan().is_room(spot) and not @frescoes.has(spot) and not @painters.has(spot)
}

// Sends one idle painter to the brightest bare room, if that's bright enough.
fn Palace.send_painter(edit self) {
  spec before = old self
  claim identical(self, Palace { ..before, painters: @painters })

  // No bare room is brighter than the one that's chosen.
  claim every chosen, _ in @painters {
    before.painters.has(chosen) or every other: Spot {
      if before.is_bare(other) { @daylight.at(other) <= @daylight.at(chosen) }
    }
  }

  // If a painter is idle and a bright room is bare, one is chosen.
  claim every spot: Spot {
    if before.painters.size < painter_count and before.is_bare(spot) {
      @daylight.at(spot) < least_bright or @painters.size == before.painters.size + 1
    }
  }

  if @painters.size == painter_count { return }
  bare_rooms = @plan().pieces.keys().filter(spot => @is_bare(spot))
  brightest = bare_rooms.max_by(spot => @daylight.at(spot)) else return
  if @daylight.at(brightest) >= least_bright { @painters[brightest] = 0 }
}
