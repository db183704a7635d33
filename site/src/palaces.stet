// The player's palaces, which are kept in the browser, and the clock that their workers keep.
import json
import router
import storage
import widgets/toasts
import ./kept_drafts
import ./rules/island { Island, palace_name }
import ./rules/ledger { Found, Ledger }
import ./rules/merging { Relocations }
import ./rules/palace { Change }

const beat = 500ms
const storage_key = "island"

// Whether another tab has saved since this one's last beat.
var has_heard_a_save = false

live saved = storage.slot(storage_key, Island(), area: :unsent, on.outside_change: hear_a_save())

// What this tab shows, and the text of the last save that it made or took up.
var held = Ledger(found_by_slot(), u32(Random.below(1 << 32)))
var known_text = stored_text()

pub live count = @held.island.palaces.size
pub live shown = @held.island.shown
pub live name = palace_name(@shown)
pub live palace = @held.island.palaces[@shown]
pub live earned = @held.island.ships(@shown)
live is_owed_a_ship = @held.island.owes_a_ship(@shown)
live is_unsaved = @saved.has_failed or @held.has_unsaved_work()

fn stored_text() -> Text? { Storage.get(:unsent, storage_key) }

fn found_by_slot() -> Found {
  if @saved.found is some(island) { return :saved(island) }
  if @saved.is_unreadable { :unreadable } else { :nothing }
}

fn found_in(stored: Text?) -> Found {
  text = stored else return :nothing
  :saved(json.try_decode<Island>(text) else return :unreadable)
}

// This is the only way to save the palaces, as app.stet claims.
fn save() {
  claim before Storage.set(_, _, _) { last Ledger.may_save returned true }

  if not @held.may_save() { return }
  @saved.set(@held.island)
  if @saved.has_failed { return @held.note_failure() }
  @held.note_saved()
  @known_text = stored_text()
}

fn hear_a_save() {
  @has_heard_a_save = true
  _ = take_up(found_by_slot())

  // If it was written over this tab's work, that's put back at once, even while the tab is hidden.
  if @held.has_unsaved_work() { save() }
}

// Takes up any save that the slot hasn't told of, as it doesn't once one of its own has failed.
pub fn look_for_a_newer_save() -> Relocations {
  text = stored_text()
  if text == @known_text { return Relocations {} }
  take_up(found_in(text))
}

fn take_up(take found: Found) -> Relocations {
  moved = @held.catch_up(found)
  @known_text = stored_text()
  for index, home in moved.new_places {
    toasts.show(
      "Another tab saved first, so this tab's {palace_name(index)} is kept as {palace_name(home)}.",
      duration: 0s,
    )
  }

  if not moved.is_empty() { kept_drafts.follow(moved) }
  moved
}

// Changes the palace on show, and returns its place, which a merge may just have changed.
pub fn apply(change: Change) -> ignorable Size {
  (shown_before, earned_before) = (@shown, copy @earned)
  index = look_for_a_newer_save().place_of(shown_before)
  @held.apply(index, change)
  save()

  // The newest save may have another palace on show.
  for commission in @held.island.ships(index) {
    if not earned_before.has(commission) {
      toasts.show("{commission.title} is earned. A ship sails in.")
    }
  }

  index
}

pub fn visit(index: Size) {
  home = look_for_a_newer_save().place_of(index)
  @held.visit(home)
  save()
}

pub fn found_palace() {
  _ = look_for_a_newer_save()
  @held.found_palace()
  save()
}

// A failed save is tried again, or a reload would cost an idle palace its newest frescoes.
fn needs_a_beat() -> Bool { @palace.has_work() or @is_owed_a_ship or @is_unsaved }

// Nobody works while the page is hidden, and nothing is saved while there's nothing to do.
// A ship that's owed waits for the next beat. After a crash, the newest save only comes back a
// moment after the page opens, so saving at once could write over it.
task keep_working {
  loop {
    await sleep(beat)

    // If every tab kept time, two would make the workers twice as fast.
    if replace(edit @has_heard_a_save, false) { continue }
    if not Window.is_visible() or not needs_a_beat() { continue }
    apply(:work) catch _ { panic("work is never refused") }
  }
}

task guard_unsaved_work {
  run while @is_unsaved

  await router.ask_before_leaving("Your palace couldn't be saved. Leave anyway?")
}

task report_unreadable_save {
  run while not @held.may_save()

  // Unlike a plain toast, this one goes when the task stops.
  _ = await toasts.show_with_button(
    "Your saved palaces couldn't be read, so this is a fresh start. Building will put them aside.",
    "OK",
    kind: :error,
    duration: 0s,
  )
}
