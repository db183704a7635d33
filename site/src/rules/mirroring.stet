// Mirroring a wing of the palace itself, and what's proved of every mirror.
import ./draft { Draft, DraftRefusal }
import ./light { Daylight, passage }
import ./light_symmetry { light_matches, opposite }
import ./palace { Change, Palace, door_supply, is_fair }
import ./paths { length_limit }
import ./plan { is_mirrored_from, is_symmetrical }
import ./rulebook { is_on_side }
import ./spot { Spot, Wing }

pub type MirrorRefusal =
  | draft_out_of_date
  | wings_match
  | would_lose_fresco
  | short_of_doors(sets: Int)
  // Since the mirror was chosen, another tab has changed the palace, or put another on show.
  | changed_meanwhile

// What it means for a mirror that its move, which builds a draft, is refused.
pub table as_mirror_refusal(refusal: DraftRefusal) -> MirrorRefusal {
  :out_of_date          => :changed_meanwhile
  :nothing_drafted      => :wings_match
  :painted_since        => :would_lose_fresco
  :short_of_doors(sets) => :short_of_doors(sets)
}

spec fn may_mirror(palace: Palace, copied: Wing) -> Bool {
  plan = palace.plan()
  has_room_for_frescoes = every spot, _ in palace.frescoes {
    rulebook.mirrored_piece(plan.pieces, copied, spot) is some(:hall | :storeroom | :porch)
  }

  hangs_no_doors = every west: Spot {
    rulebook.mirrored_doors(plan.doors, copied, west) is none or plan.doors.has(west)
  }

  not is_symmetrical(plan)
    and has_room_for_frescoes
    and (hangs_no_doors or plan.mirrored(copied).doors.size <= door_supply(palace))
}

// The move is a draft of that one step, built at once. So only its end result counts, and it's
// refused if the plan changes between now and when it's made.
pub fn mirroring_move(palace: Palace, copied: Wing) -> Change {
  claim succeeds == may_mirror(palace, copied)
  claim if succeeds {
    is_fair(palace, result)
      and result is :build_draft(draft)
      and draft.start == palace.plan()
      and is_mirrored_from(copied, draft.start, draft.plan)
  }

  draft = Draft(palace).mirrored(palace, copied)
  if draft.objection(palace) is some(refusal) { fail as_mirror_refusal(refusal) }
  :build_draft(draft)
}

// This holds for the light of a draft as well as a palace's.
pub proof fn mirrored_wings_match(copied: Wing, before: Daylight, after: Daylight, spot: Spot) {
  require is_mirrored_from(copied, before.plan, after.plan)
  claim is_symmetrical(after.plan)
  claim after.at(opposite(spot)) == after.at(spot)

  light_matches(after, after, spot)
}

spec fn share_a_wing(wing: Wing, first: Daylight, second: Daylight) -> Bool {
  every spot: Spot {
    if is_on_side(spot, wing) {
      second.plan.pieces.get(spot) == first.plan.pieces.get(spot)
        and second.plan.doors.get(spot) == first.plan.doors.get(spot)
    }
  }
}

// No light crosses the court, so a wing's light doesn't depend on the other.
proof fn wing_is_as_bright(wing: Wing, first: Daylight, second: Daylight, spot: Spot) {
  require share_a_wing(wing, first, second) and is_on_side(spot, wing)
  claim second.at(spot) >= first.at(spot)
  decreases length_limit(first, spot)

  if first.source(spot) is some(from) {
    prove is_on_side(from, wing)
    prove passage(second.plan, from, spot) == passage(first.plan, from, spot)
    wing_is_as_bright(wing, first, second, from)
  }
}

pub proof fn copied_wing_keeps_its_light(
  copied: Wing,
  before: Daylight,
  after: Daylight,
  spot: Spot,
) {
  require is_mirrored_from(copied, before.plan, after.plan) and is_on_side(spot, copied)
  claim share_a_wing(copied, before, after) and after.at(spot) == before.at(spot)

  // It's at least as bright as it was, and it was at least as bright as it is.
  wing_is_as_bright(copied, before, after, spot)
  wing_is_as_bright(copied, after, before, spot)
}

// The palace may have worked on, or been changed, since the move was offered. This isn't built
// into the page, which takes these two steps with its question between them.
pub fn mirrored_later(offered: Palace, before: Palace, copied: Wing) -> Palace {
  claim if succeeds {
    before.plan() == offered.plan() and is_mirrored_from(copied, before.plan(), result.plan())
  }

  // Only pieces and doors are copied.
  claim if succeeds { identical(result.frescoes, before.frescoes) }
  claim if succeeds {
    every spot, _ in result.painters { before.painters.has(spot) }
  }

  claim if succeeds {
    every spot: Spot {
      (result.jars.get(spot) else 0) <= (before.jars.get(spot) else 0)
    }
  }

  claim if succeeds {
    every spot: Spot {
      if is_on_side(spot, copied) {
        result.painters.get(spot) == before.painters.get(spot)
          and (result.jars.get(spot) else 0) == (before.jars.get(spot) else 0)
      }
    }
  }

  after = before.after(mirroring_move(offered, copied))
  prove is_mirrored_from(copied, before.plan(), after.plan())
  prove every spot: Spot {
    if is_on_side(spot, copied) { after.daylight.at(spot) == before.daylight.at(spot) }
  } by {
    copied_wing_keeps_its_light(copied, before.daylight, after.daylight, spot)
  }

  after
}
