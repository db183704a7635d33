// The tool that's in the player's hand, and where it's aimed.
import ./palaces
import ./rules/palace { Change, Palace }
import ./rules/plan { Refusal }
import ./tools { Aim, Tool }

// What would come of using the tool now.
pub type Prospect = nothing | refused(Refusal) | changed(Palace)

pub var tool = Tool.look
pub var aim: Aim? = none

// After a click, the page shows what it did and not what a second one would do.
var just_made: Change? = none

pub live intent = intent_at(@aim)
pub live prospect = foresee()

fn intent_at(target: Aim?) -> Change? { @tool.change_at(palaces.palace.plan(), try target) }

fn foresee() -> Prospect {
  change = @intent else return :nothing
  if @just_made == change { return :nothing }
  Prospect.changed(palaces.palace.after(change)) catch refusal {
    if refusal == :already_built { :nothing } else { :refused(refusal) }
  }
}

pub fn choose(chosen: Tool) {
  @tool = chosen
  @just_made = none
}

pub fn take_aim(target: Aim?) {
  @aim = target
  if @intent != @just_made { @just_made = none }
}

pub fn use_tool() {
  change = @intent else return
  @just_made = change

  // The prospect then says why it was refused.
  palaces.apply(change) catch _ { @just_made = none }
}

pub fn begin_new_palace() {
  palaces.found_palace()
  choose(:hall)
}
