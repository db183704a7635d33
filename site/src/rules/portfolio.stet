// One tab's drafts, at most one for each palace, and the steps that led to them. Nothing here can
// change a palace.
import extra/undo { History }
import ./draft { Draft }
import ./palace { Change, Palace }
import ./plan { Plan }

// Undo goes all the way back, so no step is forgotten.
type Sheet { draft: Draft, steps: History<Plan> = History<Plan>.new(max_steps: Size.max_items()) }

// Drafts are filed under their palace's place on the island.
pub type Portfolio { sheets: Map<Size, Sheet> = Map() }

pub fn Portfolio.new() -> Portfolio { Portfolio {} }

pub fn Portfolio.draft(self, index: Size) -> Draft? { (try @sheets.get(index)).draft }

pub fn Portfolio.open(edit self, index: Size, palace: Palace) {
  if @sheets.has(index) { return }
  @sheets[index] = Sheet { draft: Draft { start: palace.plan(), plan: palace.plan() } }
}

pub fn Portfolio.close(edit self, index: Size) { @sheets.swap_remove(index) }

pub fn Portfolio.take_step(edit self, index: Size, palace: Palace, step: Change) {
  claim if fails { identical(self, old self) }

  if not @sheets.has(index) { return }
  next = @sheets[index].draft.after(palace, step)
  edit sheet = @sheets[index]
  sheet.steps.record(replace(edit sheet.draft, next).plan)
}

pub fn Portfolio.can_undo(self, index: Size, palace: Palace) -> Bool {
  sheet = @sheets.get(index) else return false
  sheet.steps.can_undo() and not sheet.draft.is_out_of_date(palace)
}

pub fn Portfolio.can_redo(self, index: Size, palace: Palace) -> Bool {
  sheet = @sheets.get(index) else return false
  sheet.steps.can_redo() and not sheet.draft.is_out_of_date(palace)
}

pub fn Portfolio.undo(edit self, index: Size, palace: Palace) {
  if not @can_undo(index, palace) { return }
  edit sheet = @sheets[index]
  sheet.steps.undo(edit sheet.draft.plan)
}

pub fn Portfolio.redo(edit self, index: Size, palace: Palace) {
  if not @can_redo(index, palace) { return }
  edit sheet = @sheets[index]
  sheet.steps.redo(edit sheet.draft.plan)
}
