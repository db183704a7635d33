// The whole palace can be built from the keyboard.
import widgets/menus
import widgets/shortcuts { Command, Listener }
import ./aiming
import ./builder
import ./drafts
import ./guides
import ./tools { Tool }
import ./viewport

pub type Action =
  | choose(Tool)
  | step(east: Int, up: Int)
  | zoom_in
  | zoom_out
  | light_map
  | mirror
  | draft
  | undo
  | redo
  | build_draft
  | discard_draft

const other_commands: List<Command<Action>> = [
  Command { id: :step(-1, 0), label: "Aim west", keys: "left" },
  Command { id: :step(1, 0), label: "Aim east", keys: "right" },
  Command { id: :step(0, 1), label: "Aim higher", keys: "up" },
  Command { id: :step(0, -1), label: "Aim lower", keys: "down" },
  Command { id: :zoom_in, label: "Zoom in", keys: "plus" },
  Command { id: :zoom_out, label: "Zoom out", keys: "-" },
  Command { id: :light_map, label: "Light map", keys: "m" },
  Command { id: :mirror, label: "Mirror a wing", keys: "shift+m" },
  Command { id: :draft, label: "Open a draft", keys: "d" },
]

// Outside a draft, these keys are left to the browser.
const draft_commands: List<Command<Action>> = [
  Command { id: :undo, label: "Undo in a draft", keys: "mod+z" },
  Command { id: :redo, label: "Redo in a draft", keys: "mod+shift+z" },
  Command { id: :build_draft, label: "Build the draft", keys: "shift+b" },
  Command { id: :discard_draft, label: "Discard the draft", keys: "shift+x" },
]

const everyday_commands: List<Command<Action>> = Tool.all.map(tool_command) + other_commands
pub const commands: List<Command<Action>> = everyday_commands + draft_commands

// Many keyboards need Shift for a plus. The list of keys needn't show that twice.
const shifted: List<Command<Action>> = [
  Command { id: :zoom_in, label: "Zoom in", keys: "shift+plus" },
]

var listener = Listener()

fn tool_command(tool: Tool) -> Command<Action> {
  Command { id: :choose(tool), label: tool.label, keys: "{Int(tool) + 1}" }
}

pub fn action_for(event: KeyEvent) -> Action? {
  usable = if drafts.is_open { commands } else { everyday_commands }
  @listener.press(event, usable + shifted)
}

pub fn perform(command: Action) {
  match command {
    :choose(tool) => builder.choose(tool)
    :step(east, up) => aiming.step(east, up)
    :zoom_in => viewport.zoom_by(2)
    :zoom_out => viewport.zoom_by(0.5)
    :light_map => guides.toggle_light_map()
    :mirror => menus.open_menu("mirror")
    :draft => builder.open_draft()
    :undo => builder.undo()
    :redo => builder.redo()
    :build_draft => builder.build_draft()
    :discard_draft => builder.discard_draft()
  }
}
