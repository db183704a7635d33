// The tool that's in the player's hand, and where it's aimed.
import ./palaces
import ./rules/palace { Change, Palace }
import ./rules/plan { Refusal }
import ./tools { Aim, Tool }

// What would come of using the tool now.
pub type Prospect = nothing | refused(Refusal) | changed(Palace)

pub var tool = Tool.look
pub var aim: Aim? = none

// The latest click, which is forgotten once the tool or its target changes.
type Click { change: Change, was_refused: Bool }
var click: Click? = none

pub live intent = intent_at(@aim)
pub live prospect = foresee()
pub live foreseen = if @prospect is :changed(palace) { palace } else { palaces.palace }

fn intent_at(target: Aim?) -> Change? { @tool.change_at(palaces.palace.plan(), try target) }

fn foresee() -> Prospect {
  change = @intent else return :nothing

  // After a click, the page shows what it did and not what a second one would do.
  if @click?.was_refused == false { return :nothing }
  Prospect.changed(palaces.palace.after(change)) catch refusal {
    if is_worth_saying(refusal, @click is not none) { :refused(refusal) } else { :nothing }
  }
}

// A pointer that's only passing over the sky shouldn't be scolded.
table is_worth_saying(refusal: Refusal, has_clicked: Bool) -> Bool {
  :already_built | _ => false
  :too_heavy or :holds_others or :has_fresco or :no_doors_left | _ => true
  _              | _ => has_clicked
}

pub fn choose(chosen: Tool) {
  @tool = chosen
  @click = none
}

pub fn take_aim(target: Aim?) {
  @aim = target
  if @intent != @click?.change { @click = none }
}

pub fn use_tool() {
  change = @intent else return
  @click = Click { change, was_refused: false }
  palaces.apply(change) catch _ { @click = Click { change, was_refused: true } }
}

pub fn begin_new_palace() {
  palaces.found_palace()
  choose(:hall)

  // If the focus stayed on the menu's button, the arrows would open that again.
  Window.focus("moving")
}
