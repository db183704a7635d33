// Palace of Light Wells: build a Cretan palace, and watch it map its own daylight.
import icons { Icon }
import widgets/dialog
import widgets/toasts
import ./draft_bar { DraftBar }
import ./drafts
import ./herald { Herald }
import ./kept_drafts
import ./keys
import ./masthead { Masthead }
import ./palaces
import ./rules/rulebook
import ./stage { Stage }
import ./workbench { Workbench }

// Every handler and task saves the palaces through one function, and only after looking for a newer
// save. The only other write is of the drafts, to this tab's own storage.
claim never uses Storage.set except [palaces.save, kept_drafts.keep]

claim before palaces.save() {
  palaces.look_for_a_newer_save returned _ or palaces.take_up returned _
}

// A page that Back or Forward has woken may have older drafts than the storage, so it looks first.
claim before kept_drafts.keep() { Storage.get(area: :session) returned _ }

// The rulebook can only judge the code while the code doesn't lean on it. The exception is for
// Plan's claim about doors, which is tested whenever a save is read.
claim never uses rulebook.loss
claim never uses rulebook.is_room except [rulebook.has_doorway]

view Page() {
  <main
    class="light"
    class.drafting={drafts.is_open}
    on.keydown={if keys.action_for(event) is some(command) { keys.perform(command) }}
  >
    <Masthead/>
    <Herald/>
    <Stage/>
    if drafts.is_open { <DraftBar/> }
    <Workbench/>
    <dialog.ConfirmDialog/>
    <toasts.ToastList>
      view icon(kind) {
        <Icon name={if kind == :error { icons.triangle_alert } else { icons.sailboat }}/>
      }
    </toasts.ToastList>
  </main>
}
