// Mirroring a wing of the palace itself.
import ./draft { Draft }
import ./palace { Change, Palace }
import ./spot { Wing }

// The move is a draft of that one step, built at once. So only its end result counts, and it's
// refused if the plan changes between now and when it's made.
pub fn mirroring_move(palace: Palace, copied: Wing) -> Change {
  draft = Draft(palace).mirrored(palace, copied)
  if draft.objection(palace) is some(refusal) { fail refusal }
  :build_draft(draft)
}
