// What the player can do with a draft. While the palace on show has one, the picture and the tools
// go by that.
import widgets/dialog
import ./kept_drafts
import ./palaces
import ./rules/ledger { Ledger }
import ./rules/palace { Palace }
import ./rules/plan { Step }
import ./rules/spot { Wing }

pub live current = kept_drafts.portfolio.draft(palaces.shown)
pub live is_open = @current is not none
pub live objection = if @current is some(draft) { draft.objection(palaces.palace) } else { none }
pub live can_undo = kept_drafts.portfolio.can_undo(palaces.shown, palaces.palace)
pub live can_redo = kept_drafts.portfolio.can_redo(palaces.shown, palaces.palace)

pub live pictured = if @current is some(draft) {
  palaces.palace.as_drafted(draft)
} else {
  palaces.palace
}

// What the picture would show after a tool had taken this step.
pub fn pictured_after(step: Step) -> Palace {
  draft = @current else return palaces.palace.after(:step(step))
  palaces.palace.as_drafted(draft.after(palaces.palace, step))
}

pub fn open() {
  claim palaces.save never called

  kept_drafts.revise(portfolio => portfolio.open(palaces.shown, palaces.palace))
}

pub fn take_step(step: Step) {
  claim palaces.save never called

  kept_drafts.revise(portfolio => portfolio.take_step(palaces.shown, palaces.palace, step))
}

pub fn mirror(copied: Wing) {
  claim palaces.save never called

  kept_drafts.revise(portfolio => portfolio.mirror(palaces.shown, palaces.palace, copied))
}

pub fn undo() {
  claim palaces.save never called

  kept_drafts.revise(portfolio => portfolio.undo(palaces.shown, palaces.palace))
}

pub fn redo() {
  claim palaces.save never called

  kept_drafts.revise(portfolio => portfolio.redo(palaces.shown, palaces.palace))
}

fn close(index: Size) { kept_drafts.revise(portfolio => portfolio.close(index)) }

// A refusal needs no answer here, since the page always shows the objection.
pub fn build() {
  kept_drafts.refresh()
  draft = copy @current else return
  index = palaces.apply(:build_draft(draft)) catch _ { return }
  close(index)
}

pub fn discard() {
  claim never uses Ledger.record

  (index, draft) = (palaces.shown, copy @current else return)
  if draft.plan != palaces.palace.plan() {
    is_sure = await dialog.confirm(
      "Discard your draft of {palaces.name}?",
      detail: "The palace will stay as it is.",
      accept: "Discard the draft",
      decline: "Keep it",
      is_destructive: true,
    )
    if not is_sure { return }
  }

  // Another tab may have put another palace on show meanwhile.
  kept_drafts.refresh()
  if kept_drafts.portfolio.draft(index) == draft { close(index) }
}
