// The tool that's in the player's hand, and where it's aimed.
import ./drafts
import ./mirrors
import ./palaces
import ./rules/draft { DraftRefusal }
import ./rules/palace { Palace }
import ./rules/plan { Refusal, Step }
import ./tools { Aim, Tool }
import ./viewport
import ./words { draft_refusal_reason, refusal_reason }

// What would come of using the tool now.
pub type Prospect = nothing | refused(reason: Text) | changed(Palace)

pub var tool = Tool.look
pub var aim: Aim? = none

// What the page shows at the aim. It previews a step until that's been taken or refused, and then
// goes by the outcome until the tool or its target changes.
type Feedback = preview | no_preview_of(Step) | refusal_of(Step)
var feedback = Feedback.preview

pub live intent = intent_at(@aim)
pub live prospect = foresee()
pub live foreseen = if @prospect is :changed(palace) { palace } else { drafts.pictured }

fn intent_at(target: Aim?) -> Step? { @tool.step_at(drafts.pictured.plan(), try target) }

fn foresee() -> Prospect {
  step = @intent else return :nothing
  if @feedback is :no_preview_of(_) { return :nothing }
  was_tried = @feedback is :refusal_of(_)
  Prospect.changed(drafts.pictured_after(step)) catch failure {
    match failure {
      Refusal(refusal) if is_worth_saying(refusal, was_tried) => :refused(refusal_reason(refusal))
      DraftRefusal(refusal) if was_tried => :refused(draft_refusal_reason(refusal))
      else => :nothing
    }
  }
}

// A pointer that's only passing over the sky shouldn't be scolded.
table is_worth_saying(refusal: Refusal, was_tried: Bool) -> Bool {
  :already_built | _ => false
  :too_heavy or :holds_others or :has_fresco or :no_doors_left | _ => true
  _              | _ => was_tried
}

pub fn choose(chosen: Tool) {
  @tool = chosen
  @feedback = :preview
}

pub fn take_aim(target: Aim?) {
  @aim = target
  if @feedback is :no_preview_of(step) | :refusal_of(step) and @intent != step {
    @feedback = :preview
  }
}

pub fn use_tool() {
  mirrors.forget_refusal()
  step = @intent else return

  // The page shows what the tool did, and not what using it again would do.
  @feedback = :no_preview_of(step)
  take_step(step) catch _ { @feedback = :refusal_of(step) }
}

fn take_step(step: Step) {
  claim if old drafts.is_open { palaces.apply never called }

  if drafts.is_open { drafts.take_step(step) } else { palaces.apply(:step(step)) }
}

// A finger or the keys leave the aim where it was, and a preview there would look like the very
// piece that's just gone.
pub fn hide_preview() {
  @feedback = if @intent is some(step) { :no_preview_of(step) } else { :preview }
}

pub fn open_draft() {
  drafts.open()
  viewport.focus_picture()
}

pub fn undo() {
  drafts.undo()
  hide_preview()
}

pub fn redo() {
  drafts.redo()
  hide_preview()
}

pub fn build_draft() {
  drafts.build()
  leave_draft()
}

pub action discard_draft() {
  skip if running

  await drafts.discard()
  leave_draft()
}

// The button that had the focus has gone.
fn leave_draft() {
  if drafts.is_open { return }
  hide_preview()
  viewport.focus_picture()
}

pub fn begin_new_palace() {
  palaces.found_palace()
  choose(:hall)

  // If the focus stayed on the menu's button, the arrows would open that again.
  viewport.focus_picture()
}
