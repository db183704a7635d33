// This tab's drafts. While the palace on show has one, the picture and the tools go by that.
import widgets/dialog
import ./palaces
import ./rules/palace { Change, Palace }
import ./rules/portfolio { Portfolio }

var portfolio = Portfolio()

pub live current = @portfolio.draft(palaces.shown)
pub live is_open = @current is not none
pub live objection = if @current is some(draft) { draft.objection(palaces.palace) } else { none }
pub live can_undo = @portfolio.can_undo(palaces.shown, palaces.palace)
pub live can_redo = @portfolio.can_redo(palaces.shown, palaces.palace)

pub live pictured = if @current is some(draft) {
  palaces.palace.as_drafted(draft)
} else {
  palaces.palace
}

// What the picture would show after a tool had made this change.
pub fn pictured_after(change: Change) -> Palace {
  draft = @current else return palaces.palace.after(change)
  palaces.palace.as_drafted(draft.after(palaces.palace, change))
}

pub fn open() { @portfolio.open(palaces.shown, palaces.palace) }
pub fn take_step(step: Change) { @portfolio.take_step(palaces.shown, palaces.palace, step) }
pub fn undo() { @portfolio.undo(palaces.shown, palaces.palace) }
pub fn redo() { @portfolio.redo(palaces.shown, palaces.palace) }

// A refusal needs no answer here, since the page always shows the objection.
pub fn build() {
  draft = copy @current else return
  index = palaces.apply(:build_draft(draft)) catch _ { return }
  @portfolio.close(index)
}

pub fn discard() {
  (index, draft) = (palaces.shown, copy @current else return)
  if draft.plan != palaces.palace.plan() {
    is_sure = await dialog.confirm(
      "Discard your draft of {palaces.name}?",
      detail: "The palace will stay as it is.",
      accept: "Discard the draft",
      decline: "Keep it",
      is_destructive: true,
    )
    if not is_sure { return }
  }

  // Another tab may have put another palace on show meanwhile.
  if @portfolio.draft(index) == draft { @portfolio.close(index) }
}
