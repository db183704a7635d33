// The player's palaces, which are kept in the browser, and the clock that their workers keep.
import storage
import ./rules/island { Island, palace_name }
import ./rules/palace { Change }

const beat = 500ms

live saved = storage.slot("island", Island(), area: :unsent)

pub live count = @saved.value.palaces.size
pub live shown = @saved.value.shown
pub live name = palace_name(@shown)
pub live palace = @saved.value.palaces[@shown]

// The change is made to the newest save, so it can't undo what another tab has done.
pub fn apply(change: Change) {
  index = @shown
  @saved.change(island => island.apply(index, change))
}

pub fn visit(index: Size) { @saved.change(island => island.visit(index)) }
pub fn found_palace() { @saved.change(island => island.found_palace()) }

// Nobody works while the page is hidden, and nothing is saved while there's no work.
task keep_working {
  loop {
    await sleep(beat)
    if not Window.is_visible() or not @palace.has_work() { continue }
    apply(:work) catch _ { panic("work is never refused") }
  }
}
