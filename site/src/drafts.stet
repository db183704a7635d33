// This tab's drafts. While the palace on show has one, the picture and the tools go by that.
import browser
import json
import router
import widgets/dialog
import widgets/toasts
import ./palaces
import ./rules/island { palace_name }
import ./rules/ledger { Ledger }
import ./rules/merging { Relocations }
import ./rules/palace { Palace }
import ./rules/plan { Step }
import ./rules/portfolio { Kept, Portfolio }
import ./rules/spot { Wing }

const storage_key = "drafts"

var portfolio = Portfolio(kept: kept_in(stored_text()) else Kept {})
var is_unkept = false

// The storage's text, as this page last read or wrote it.
var known_text = stored_text()

var channel: BroadcastChannel? = none

pub live current = @portfolio.draft(palaces.shown)
pub live is_open = @current is not none
pub live objection = if @current is some(draft) { draft.objection(palaces.palace) } else { none }
pub live can_undo = @portfolio.can_undo(palaces.shown, palaces.palace)
pub live can_redo = @portfolio.can_redo(palaces.shown, palaces.palace)

pub live pictured = if @current is some(draft) {
  palaces.palace.as_drafted(draft)
} else {
  palaces.palace
}

// What the picture would show after a tool had taken this step.
pub fn pictured_after(step: Step) -> Palace {
  draft = @current else return palaces.palace.after(:step(step))
  palaces.palace.as_drafted(draft.after(palaces.palace, step))
}

fn stored_text() -> Text? { Storage.get(:session, storage_key) }

// Returns none if there are drafts that can't be read.
fn kept_in(stored: Text?) -> Kept? { json.try_decode<Kept>(stored else return Kept {}) }

// A tab's history can hold the game more than once, and Back or Forward wakes each page as it was
// left. This takes up what the others have drafted since, along with the save that they drafted on.
fn catch_up() {
  if stored_text() == @known_text { return }
  _ = palaces.catch_up()
  _ = take_up_newer()
}

// Returns the palaces whose drafts were replaced.
fn take_up_newer() -> List<Size> {
  known = kept_in(replace(edit @known_text, stored_text())) else Kept {}
  @portfolio.catch_up(known, kept_in(@known_text) else return [])
}

// The session's storage is this tab's alone. The last draft's text is removed and not written over,
// since that works even while the storage is full.
fn keep() {
  claim before Storage.set(area, _, _) { area == :session }

  kept = @portfolio.kept()
  text = if kept.drafts.is_empty() { none } else { some(json.encode(kept)) }
  @is_unkept = not Storage.set(:session, storage_key, text) and text is not none
  if @is_unkept or text == @known_text { return }
  @known_text = text
  if @channel is some(others) { others.post_message(none) }
}

pub fn open() {
  claim palaces.save never called

  catch_up()
  @portfolio.open(palaces.shown, palaces.palace)
  keep()
}

pub fn take_step(step: Step) {
  claim palaces.save never called

  catch_up()
  @portfolio.take_step(palaces.shown, palaces.palace, step)
  keep()
}

pub fn mirror(copied: Wing) {
  claim palaces.save never called

  catch_up()
  @portfolio.mirror(palaces.shown, palaces.palace, copied)
  keep()
}

pub fn undo() {
  claim palaces.save never called

  catch_up()
  @portfolio.undo(palaces.shown, palaces.palace)
  keep()
}

pub fn redo() {
  claim palaces.save never called

  catch_up()
  @portfolio.redo(palaces.shown, palaces.palace)
  keep()
}

// The page may stay with the other tab's palace, so the player is told where the draft is.
pub fn follow(moved: Relocations) {
  // What another page has drafted since was drawn on the save's palaces, which stay where they are.
  newer = take_up_newer()
  new_places =
    moved.new_places.filter((index, home) => not newer.has(index) and not newer.has(home))
  for index, home in new_places {
    if @portfolio.draft(index) is not none {
      toasts.show(
        "Your draft of {palace_name(index)} has gone with it to {palace_name(home)}.",
        duration: 0s,
      )
    }
  }

  @portfolio.follow(Relocations { new_places })
  keep()
}

fn close(index: Size) {
  @portfolio.close(index)
  keep()
}

// A refusal needs no answer here, since the page always shows the objection.
pub fn build() {
  catch_up()
  draft = copy @current else return
  index = palaces.apply(:build_draft(draft)) catch _ { return }
  close(index)
}

pub fn discard() {
  claim never uses Ledger.record

  (index, draft) = (palaces.shown, copy @current else return)
  if draft.plan != palaces.palace.plan() {
    is_sure = await dialog.confirm(
      "Discard your draft of {palaces.name}?",
      detail: "The palace will stay as it is.",
      accept: "Discard the draft",
      decline: "Keep it",
      is_destructive: true,
    )
    if not is_sure { return }
  }

  // Another tab may have put another palace on show meanwhile.
  catch_up()
  if @portfolio.draft(index) == draft { close(index) }
}

task keep_trying {
  run while @is_unkept

  loop {
    await sleep(500ms)
    catch_up()
    keep()
  }
}

task catch_up_on_waking {
  loop {
    await Window.wait_for(["pageshow"])
    catch_up()
  }
}

// If a visit to another site lies between two of a tab's pages, Chromium gives each its own copy of
// the session's storage, and the sleeping one's never learns of later drafts. But it drops a
// sleeping page that's sent a message, and loads it afresh. So each page listens, and `keep` sends
// one.
task listen_for_newer_drafts {
  others = BroadcastChannel(storage_key)
  @channel = others
  loop { _ = await others.next_message() }
}

task guard_unkept_drafts {
  run while @is_unkept

  await router.ask_before_leaving("Your draft couldn't be kept. Leave anyway?")
}

task report_unkept_drafts {
  run while @is_unkept

  // Unlike a plain toast, this one goes when the task stops.
  _ = await toasts.show_with_button(
    "Your draft couldn't be kept on this device, so a reload would lose it.",
    "OK",
    kind: :error,
    duration: 0s,
  )
}

task report_unreadable_drafts {
  if kept_in(@known_text) is none {
    toasts.show("This tab's drafts couldn't be read.", kind: :error)
  }
}
