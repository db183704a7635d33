// This tab's drafts. While the palace on show has one, the picture and the tools go by that.
import json
import router
import widgets/dialog
import widgets/toasts
import ./palaces
import ./rules/island { palace_name }
import ./rules/ledger { Ledger }
import ./rules/merging { Homes }
import ./rules/palace { Change, Palace }
import ./rules/portfolio { Kept, Portfolio }
import ./rules/spot { Wing }

const storage_key = "drafts"

var portfolio = Portfolio(kept: read_kept() else Kept {})
var is_unkept = false

pub live current = @portfolio.draft(palaces.shown)
pub live is_open = @current is not none
pub live objection = if @current is some(draft) { draft.objection(palaces.palace) } else { none }
pub live can_undo = @portfolio.can_undo(palaces.shown, palaces.palace)
pub live can_redo = @portfolio.can_redo(palaces.shown, palaces.palace)

pub live pictured = if @current is some(draft) {
  palaces.palace.as_drafted(draft)
} else {
  palaces.palace
}

// What the picture would show after a tool had made this change.
pub fn pictured_after(change: Change) -> Palace {
  draft = @current else return palaces.palace.after(change)
  palaces.palace.as_drafted(draft.after(palaces.palace, change))
}

// Returns none if there are drafts that can't be read.
fn read_kept() -> Kept? {
  json.try_decode<Kept>(Storage.get(:session, storage_key) else return Kept {})
}

// The session's storage is this tab's alone. The last draft's text is removed and not written over,
// since that works even while the storage is full.
fn keep() {
  claim before Storage.set(area, _, _) { area == :session }

  kept = @portfolio.kept()
  text = if kept.drafts.is_empty() { none } else { some(json.encode(kept)) }
  @is_unkept = not Storage.set(:session, storage_key, text) and text is not none
}

pub fn open() {
  claim palaces.save never called

  @portfolio.open(palaces.shown, palaces.palace)
  keep()
}

pub fn take_step(step: Change) {
  claim palaces.save never called

  @portfolio.take_step(palaces.shown, palaces.palace, step)
  keep()
}

pub fn mirror(copied: Wing) {
  claim palaces.save never called

  @portfolio.mirror(palaces.shown, palaces.palace, copied)
  keep()
}

pub fn undo() {
  claim palaces.save never called

  @portfolio.undo(palaces.shown, palaces.palace)
  keep()
}

pub fn redo() {
  claim palaces.save never called

  @portfolio.redo(palaces.shown, palaces.palace)
  keep()
}

// The page may stay with the other tab's palace, so the player is told where the draft is.
pub fn follow(homes: Homes) {
  for index, home in homes {
    if @portfolio.draft(index) is not none {
      toasts.show(
        "Your draft of {palace_name(index)} has gone with it to {palace_name(home)}.",
        duration: 0s,
      )
    }
  }

  @portfolio.follow(homes)
  keep()
}

fn close(index: Size) {
  @portfolio.close(index)
  keep()
}

// A refusal needs no answer here, since the page always shows the objection.
pub fn build() {
  draft = copy @current else return
  index = palaces.apply(:build_draft(draft)) catch _ { return }
  close(index)
}

pub fn discard() {
  claim never uses Ledger.take_step

  (index, draft) = (palaces.shown, copy @current else return)
  if draft.plan != palaces.palace.plan() {
    is_sure = await dialog.confirm(
      "Discard your draft of {palaces.name}?",
      detail: "The palace will stay as it is.",
      accept: "Discard the draft",
      decline: "Keep it",
      is_destructive: true,
    )
    if not is_sure { return }
  }

  // Another tab may have put another palace on show meanwhile.
  if @portfolio.draft(index) == draft { close(index) }
}

task keep_trying {
  run while @is_unkept

  loop {
    await sleep(500ms)
    keep()
  }
}

task guard_unkept_drafts {
  run while @is_unkept

  await router.ask_before_leaving("Your draft couldn't be kept. Leave anyway?")
}

task report_unkept_drafts {
  run while @is_unkept

  // Unlike a plain toast, this one goes when the task stops.
  _ = await toasts.show_with_button(
    "Your draft couldn't be kept on this device, so a reload would lose it.",
    "OK",
    kind: :error,
    duration: 0s,
  )
}

task report_unreadable_drafts {
  if read_kept() is none {
    toasts.show("This tab's drafts couldn't be read.", kind: :error)
  }
}
