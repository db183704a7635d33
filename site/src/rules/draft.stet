// A plan that's only on paper, and what stands in the way of building it.
import json { Json }
import ./mirroring { MirrorRefusal }
import ./palace { Palace, door_supply, is_carried_out, is_fair }
import ./plan { Plan, Refusal, Step, is_mirrored_from, is_symmetrical }
import ./rulebook
import ./spot { Spot, Wing }

// `start` is the palace's plan when the draft began.
pub data Draft { start: Plan, plan: Plan }

pub Draft is Json

// Why a draft can't be built. One that's out of date can't be changed either.
pub type DraftRefusal = out_of_date | nothing_drafted | painted_since | short_of_doors(sets: Int)

pub fn Draft.new(palace: Palace) -> Draft { Draft { start: palace.plan(), plan: palace.plan() } }

pub fn Draft.is_out_of_date(self, palace: Palace) -> Bool { @start != palace.plan() }

// The rules are those of a move, with the real palace's frescoes, except that doors cost nothing.
pub spec fn is_fair_step(draft: Draft, palace: Palace, step: Step) -> Bool {
  pieces = draft.plan.pieces
  draft.start == palace.plan() and match step {
    :build(spot, piece) =>
      rulebook.may_build(pieces, spot, piece) and not (piece == :well and palace.frescoes.has(spot))
    :take_down(spot) => rulebook.may_take_down(pieces, spot) and not palace.frescoes.has(spot)
    :turn_doors(west) => rulebook.has_doorway(pieces, west)
  }
}

pub fn Draft.after(self, palace: Palace, step: Step) -> Draft {
  claim succeeds == is_fair_step(self, palace, step)
  claim if succeeds {
    identical(result.start, @start) and is_carried_out(:step(step), @plan, result.plan)
  }

  if @is_out_of_date(palace) { fail DraftRefusal.out_of_date }
  var plan = copy @plan
  plan.take_step(step)

  // Only the step's own cell is judged, so that drafting goes on while a fresco lacks its room.
  if step is :build(spot, _) | :take_down(spot) {
    if palace.frescoes.has(spot) and not plan.is_room(spot) { fail Refusal.has_fresco }
  }

  Draft { ..self, plan }
}

pub spec fn is_fair_mirror(draft: Draft, palace: Palace, copied: Wing) -> Bool {
  spares_frescoes = every spot, _ in palace.frescoes {
    piece = rulebook.mirrored_piece(draft.plan.pieces, copied, spot)
    piece is some(:hall | :storeroom | :porch) or piece == draft.plan.pieces.get(spot)
  }

  draft.start == palace.plan() and not is_symmetrical(draft.plan) and spares_frescoes
}

// As with any other step, doors cost nothing, and only the cells that it changes are judged.
pub fn Draft.mirrored(self, palace: Palace, copied: Wing) -> Draft {
  claim succeeds == is_fair_mirror(self, palace, copied)
  claim if succeeds {
    identical(result.start, @start) and is_mirrored_from(copied, @plan, result.plan)
  }

  if @is_out_of_date(palace) { fail MirrorRefusal.draft_out_of_date }
  image = Draft { ..self, plan: @plan.mirrored(copied) }
  if image.plan == @plan { fail MirrorRefusal.wings_match }
  if image.clashes(palace).any(spot => image.plan.pieces.get(spot) != @plan.pieces.get(spot)) {
    fail MirrorRefusal.would_lose_fresco
  }

  image
}

// The cells that have a fresco, and in the draft a well or nothing.
pub fn Draft.clashes(self, palace: Palace) -> List<Spot> {
  claim every spot: Spot {
    result.has(spot) == (palace.frescoes.has(spot) and @plan.pieces.get(spot) is none | some(:well))
  }

  palace.frescoes.keys().filter(spot => not @plan.is_room(spot))
}

// Doors that are hung stay even if the oil goes, so a draft that hangs no others is never short.
pub fn Draft.door_sets_short(self, palace: Palace) -> Int {
  spec hangs_doors = any west, _ in @plan.doors { not palace.plan().doors.has(west) }
  claim result == if hangs_doors { max(@plan.doors.size - door_supply(palace), 0) } else { 0 }

  if @plan.doors.all((west, _) => palace.plan().doors.has(west)) { return 0 }
  max(@plan.doors.size - palace.paid_door_sets(), 0)
}

// Why this can't be built now, if it can't.
pub fn Draft.objection(self, palace: Palace) -> DraftRefusal? {
  claim (result is none) == is_fair(palace, :build_draft(self))

  if @is_out_of_date(palace) { return :out_of_date }
  if @plan == palace.plan() { return :nothing_drafted }
  if not @clashes(palace).is_empty() { return :painted_since }
  short = @door_sets_short(palace)
  if short > 0 { :short_of_doors(short) } else { none }
}
