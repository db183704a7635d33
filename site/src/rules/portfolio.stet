// One tab's drafts, at most one for each palace, and the steps that led to them. Nothing here can
// change a palace.
import json { Json }
import extra/undo { History }
import ./draft { Draft, is_fair_mirror, is_fair_step }
import ./merging { Relocations }
import ./palace { Palace }
import ./plan { Plan, Step }
import ./spot { Wing }

// Undo goes all the way back, so no step is forgotten.
type Sheet { draft: Draft, steps: History<Plan> = History<Plan>.new(max_steps: Size.max_items()) }

// Drafts are filed under their palace's place on the island.
pub type Portfolio { sheets: Map<Size, Sheet> = Map() }

// What outlasts a reload, which the steps don't.
pub data Kept { drafts: Map<Size, Draft> = Map() }

pub Kept is Json { is_saved = true }

pub fn Portfolio.new(kept: Kept = Kept {}) -> Portfolio {
  Portfolio {
    sheets: Map.of(kept.drafts.keys(), index => (index, Sheet { draft: kept.drafts[index] })),
  }
}

pub fn Portfolio.kept(self) -> Kept {
  Kept { drafts: Map.of(@sheets.keys(), index => (index, copy @sheets[index].draft)) }
}

pub fn Portfolio.draft(self, index: Size) -> Draft? { (try @sheets.get(index)).draft }

spec fn leaves_the_others_alone(before: Portfolio, after: Portfolio, index: Size) -> Bool {
  every other: Size {
    other == index or identical(after.sheets.get(other), before.sheets.get(other))
  }
}

pub fn Portfolio.open(edit self, index: Size, palace: Palace) {
  claim leaves_the_others_alone(old self, self, index)
  claim @draft(index)
    == (old @draft(index) else Draft { start: palace.plan(), plan: palace.plan() })

  if @sheets.has(index) { return }
  @sheets[index] = Sheet { draft: Draft(palace) }
}

pub fn Portfolio.close(edit self, index: Size) {
  claim leaves_the_others_alone(old self, self, index) and @draft(index) is none

  @sheets.swap_remove(index)
}

// Takes up each draft that another page of this tab has opened, changed or closed since `known` was
// kept, and returns their palaces. Any other stays, since it may have steps that couldn't be kept.
pub fn Portfolio.adopt_changes(edit self, known: Kept, newest: Kept) -> List<Size> {
  claim every index: Size {
    draft = newest.drafts.get(index)
    if draft == known.drafts.get(index) {
      not result.has(index) and identical(@sheets.get(index), old @sheets.get(index))
    } else {
      result.has(index) and @draft(index) == draft
    }
  }

  changed = (known.drafts.keys() + newest.drafts.keys()).filter(
    index => newest.drafts.get(index) != known.drafts.get(index)
  )
  for done, index in changed {
    invariant every other: Size {
      if changed[..done].has(other) {
        @draft(other) == newest.drafts.get(other)
      } else {
        identical(@sheets.get(other), old @sheets.get(other))
      }
    }

    if newest.drafts.get(index) is some(draft) {
      @sheets[index] = Sheet { draft }
    } else {
      @close(index)
    }
  }

  changed
}

// Each draft goes where a merge has put its palace, which may be a place that another has just
// left.
pub fn Portfolio.follow(edit self, moved: Relocations) {
  var sheets = @sheets.filter((index, _) => not moved.new_places.has(index))
  for index, home in moved.new_places {
    if @sheets.get(index) is some(sheet) { sheets[home] = sheet }
  }

  @sheets = sheets
}

pub fn Portfolio.take_step(edit self, index: Size, palace: Palace, step: Step) {
  claim leaves_the_others_alone(old self, self, index)
  claim if fails { identical(self, old self) }
  claim if old @draft(index) is some(draft) { succeeds == is_fair_step(draft, palace, step) }
  claim if succeeds and old @draft(index) is some(draft) {
    @draft(index) == draft.after(palace, step)
  }

  if not @sheets.has(index) { return }
  next = @sheets[index].draft.after(palace, step)
  @sheets[index].step_to(next)
}

pub fn Portfolio.mirror(edit self, index: Size, palace: Palace, copied: Wing) {
  claim leaves_the_others_alone(old self, self, index)
  claim if fails { identical(self, old self) }
  claim if old @draft(index) is some(draft) { succeeds == is_fair_mirror(draft, palace, copied) }
  claim if succeeds and old @draft(index) is some(draft) {
    @draft(index) == draft.mirrored(palace, copied)
  }

  if not @sheets.has(index) { return }
  next = @sheets[index].draft.mirrored(palace, copied)
  @sheets[index].step_to(next)
}

fn Sheet.step_to(edit self, take next: Draft) { @steps.record(replace(edit @draft, next).plan) }

pub fn Portfolio.can_undo(self, index: Size, palace: Palace) -> Bool {
  sheet = @sheets.get(index) else return false
  sheet.steps.can_undo() and not sheet.draft.is_out_of_date(palace)
}

pub fn Portfolio.can_redo(self, index: Size, palace: Palace) -> Bool {
  sheet = @sheets.get(index) else return false
  sheet.steps.can_redo() and not sheet.draft.is_out_of_date(palace)
}

// A draft keeps its start, and one that's out of date doesn't change at all.
spec fn only_redraws(before: Portfolio, after: Portfolio, index: Size, palace: Palace) -> Bool {
  draft = before.draft(index) else return identical(after, before)
  after.draft(index)?.start == draft.start
    and (draft.start == palace.plan() or identical(after, before))
}

pub fn Portfolio.undo(edit self, index: Size, palace: Palace) {
  claim leaves_the_others_alone(old self, self, index)
    and only_redraws(old self, self, index, palace)

  if not @can_undo(index, palace) { return }
  edit sheet = @sheets[index]
  sheet.steps.undo(edit sheet.draft.plan)
}

pub fn Portfolio.redo(edit self, index: Size, palace: Palace) {
  claim leaves_the_others_alone(old self, self, index)
    and only_redraws(old self, self, index, palace)

  if not @can_redo(index, palace) { return }
  edit sheet = @sheets[index]
  sheet.steps.redo(edit sheet.draft.plan)
}
