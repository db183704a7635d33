// This tab's drafts, which are kept in its own storage so that they outlast a reload.
import json
import router
import widgets/toasts
import ./back_and_forward
import ./palaces
import ./rules/island { palace_name }
import ./rules/merging { Relocations }
import ./rules/portfolio { Kept, Portfolio }

const storage_key = "drafts"

pub var portfolio = Portfolio(kept: kept_in(stored_text()) else Kept {})
var is_unkept = false

// The storage's text, as this page last read or wrote it.
var known_text = stored_text()

fn stored_text() -> Text? { Storage.get(:session, storage_key) }

// Returns none if there are drafts that can't be read.
fn kept_in(stored: Text?) -> Kept? { json.try_decode<Kept>(stored else return Kept {}) }

// This is the only way for other files to change the drafts, so none can build on older ones or
// forget to keep its own. `change` should read what's on show itself, since that may be newer too.
pub fn revise<E>(change: fn(edit Portfolio) fails E) {
  refresh()
  change(edit @portfolio)
  keep()
}

// Takes up what the tab's other pages have drafted while this one slept, along with the save that
// they drafted on.
pub fn refresh() {
  if stored_text() == @known_text { return }
  _ = palaces.look_for_a_newer_save()
  _ = adopt_newer_drafts()
}

// Returns the palaces whose drafts were replaced.
fn adopt_newer_drafts() -> List<Size> {
  known = kept_in(replace(edit @known_text, stored_text())) else Kept {}
  @portfolio.adopt_changes(known, kept_in(@known_text) else return [])
}

// The session's storage is this tab's alone. The last draft's text is removed and not written over,
// since that works even while the storage is full.
fn keep() {
  claim before Storage.set(area, _, _) { area == :session }

  kept = @portfolio.kept()
  text = if kept.drafts.is_empty() { none } else { some(json.encode(kept)) }
  @is_unkept = not Storage.set(:session, storage_key, text) and text is not none
  if @is_unkept or text == @known_text { return }
  @known_text = text
  back_and_forward.tell_sleeping_pages()
}

// Moves each draft to where a merge has put its palace. The page may stay with the other tab's
// palace, so the player is told where the draft is.
pub fn follow(moved: Relocations) {
  // This doesn't `refresh`, since it's called as the newest save is taken up, and has to know which
  // drafts are newer. Those were drawn on the save's palaces, which stay where they are.
  newer = adopt_newer_drafts()
  new_places =
    moved.new_places.filter((index, home) => not newer.has(index) and not newer.has(home))
  for index, home in new_places {
    if @portfolio.draft(index) is not none {
      toasts.show(
        "Your draft of {palace_name(index)} has gone with it to {palace_name(home)}.",
        duration: 0s,
      )
    }
  }

  @portfolio.follow(Relocations { new_places })
  keep()
}

task keep_trying {
  run while @is_unkept

  loop {
    await sleep(500ms)
    refresh()
    keep()
  }
}

task guard_unkept_drafts {
  run while @is_unkept

  await router.ask_before_leaving("Your draft couldn't be kept. Leave anyway?")
}

task report_unkept_drafts {
  run while @is_unkept

  // Unlike a plain toast, this one goes when the task stops.
  _ = await toasts.show_with_button(
    "Your draft couldn't be kept on this device, so a reload would lose it.",
    "OK",
    kind: :error,
    duration: 0s,
  )
}

task report_unreadable_drafts {
  if kept_in(@known_text) is none {
    toasts.show("This tab's drafts couldn't be read.", kind: :error)
  }
}
