// The player's palaces, which are kept in the browser, and the clock that their workers keep.
import router
import storage
import widgets/toasts
import ./rules/commissions { Commission }
import ./rules/island {
  Island, gives_only_earned_ships, keeps_all_frescoes, keeps_all_ships, palace_name,
}
import ./rules/palace { Change }

const beat = 500ms

// Whether another tab has saved since this one's last beat.
var has_heard_a_save = false

live saved =
  storage.slot("island", Island(), area: :unsent, on.outside_change: @has_heard_a_save = true)

pub live count = @saved.value.palaces.size
pub live shown = @saved.value.shown
pub live name = palace_name(@shown)
pub live palace = @saved.value.palaces[@shown]
pub live earned = earned_by(@shown)
live is_owed_a_ship = @saved.value.owes_a_ship(@shown)

fn earned_by(index: Size) -> List<Commission> {
  Commission.all.filter(commission => @saved.value.has_earned(index, commission))
}

// This is the only way to save, as app.stet claims. The step is taken on the newest save, so it
// can't undo what another tab has done.
fn save<E>(step: pure fn(edit Island) fails E) {
  @saved.change(island => take_step(edit island, step))
}

fn take_step<E>(edit island: Island, step: pure fn(edit Island) fails E) {
  claim keeps_all_frescoes(old island, island)
  claim keeps_all_ships(old island, island)
  claim gives_only_earned_ships(old island, island)

  step(edit island)
}

pub fn apply(change: Change) {
  (index, earned_before) = (@shown, copy @earned)
  save(island => island.apply(index, change))

  // The newest save may have another palace on show.
  for commission in earned_by(index) {
    if not earned_before.has(commission) {
      toasts.show("{commission.title} is earned. A ship sails in.")
    }
  }
}

pub fn visit(index: Size) { save(island => island.visit(index)) }
pub fn found_palace() { save(island => island.found_palace()) }

// A failed save is tried again, or a reload would cost an idle palace its newest frescoes.
fn needs_a_beat() -> Bool { @palace.has_work() or @is_owed_a_ship or @saved.has_failed }

// Nobody works while the page is hidden, and nothing is saved while there's nothing to do.
// A ship that's owed waits for the next beat. After a crash, the newest save only comes back a
// moment after the page opens, so saving at once could write over it.
task keep_working {
  loop {
    await sleep(beat)

    // If every tab kept time, two would make the workers twice as fast.
    if replace(edit @has_heard_a_save, false) { continue }
    if not Window.is_visible() or not needs_a_beat() { continue }
    apply(:work) catch _ { panic("work is never refused") }
  }
}

task guard_unsaved_work {
  run while @saved.has_failed

  await router.ask_before_leaving("Your palace couldn't be saved. Leave anyway?")
}

task report_unreadable_save {
  run while @saved.is_unreadable

  toasts.show(
    "Your saved palaces couldn't be read, so this is a fresh start.",
    kind: :error,
    duration: 0s,
  )
}
