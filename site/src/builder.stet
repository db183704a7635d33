// The tool that's in the player's hand, and where it's aimed.
import ./drafts
import ./mirrors
import ./palaces
import ./rules/draft { DraftRefusal }
import ./rules/palace { Palace }
import ./rules/plan { Refusal, Step }
import ./tools { Aim, Tool }
import ./words { draft_refusal_reason, refusal_reason }

// What would come of using the tool now.
pub type Prospect = nothing | refused(reason: Text) | changed(Palace)

pub var tool = Tool.look
pub var aim: Aim? = none

// The latest click, which is forgotten once the tool or its target changes.
type Click { step: Step, was_refused: Bool }
var click: Click? = none

pub live intent = intent_at(@aim)
pub live prospect = foresee()
pub live foreseen = if @prospect is :changed(palace) { palace } else { drafts.pictured }

fn intent_at(target: Aim?) -> Step? { @tool.step_at(drafts.pictured.plan(), try target) }

fn foresee() -> Prospect {
  step = @intent else return :nothing

  // After a click, the page shows what it did and not what a second one would do.
  if @click?.was_refused == false { return :nothing }
  has_clicked = @click is not none
  Prospect.changed(drafts.pictured_after(step)) catch failure {
    match failure {
      Refusal(refusal) if is_worth_saying(refusal, has_clicked) => :refused(refusal_reason(refusal))
      DraftRefusal(refusal) if has_clicked => :refused(draft_refusal_reason(refusal))
      else => :nothing
    }
  }
}

// A pointer that's only passing over the sky shouldn't be scolded.
table is_worth_saying(refusal: Refusal, has_clicked: Bool) -> Bool {
  :already_built | _ => false
  :too_heavy or :holds_others or :has_fresco or :no_doors_left | _ => true
  _              | _ => has_clicked
}

pub fn choose(chosen: Tool) {
  @tool = chosen
  @click = none
}

pub fn take_aim(target: Aim?) {
  @aim = target
  if @intent != @click?.step { @click = none }
}

pub fn use_tool() {
  mirrors.forget_refusal()
  step = @intent else return
  @click = Click { step, was_refused: false }
  take_step(step) catch _ { @click = Click { step, was_refused: true } }
}

fn take_step(step: Step) {
  claim if old drafts.is_open { palaces.apply never called }

  if drafts.is_open { drafts.take_step(step) } else { palaces.apply(:step(step)) }
}

// A finger or the keys leave the aim where it was, and a preview there would look like the very
// piece that's just gone.
pub fn show_what_was_done() {
  @click = @intent.map(step => Click { step, was_refused: false })
}

pub fn open_draft() {
  drafts.open()
  Window.focus("moving")
}

pub fn undo() {
  drafts.undo()
  show_what_was_done()
}

pub fn redo() {
  drafts.redo()
  show_what_was_done()
}

pub fn build_draft() {
  drafts.build()
  leave_draft()
}

pub action discard_draft() {
  skip if running

  await drafts.discard()
  leave_draft()
}

// The button that had the focus has gone.
fn leave_draft() {
  if drafts.is_open { return }
  show_what_was_done()
  Window.focus("moving")
}

pub fn begin_new_palace() {
  palaces.found_palace()
  choose(:hall)

  // If the focus stayed on the menu's button, the arrows would open that again.
  Window.focus("moving")
}
