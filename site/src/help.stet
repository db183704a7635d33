// The rules, as a player needs them. The numbers come from the code that applies them.
import widgets/shortcuts
import ./keys
import ./rules/light { Passage, full_daylight, least_bright, most_dark }
import ./rules/palace { free_door_sets, jars_per_door_set }
import ./tablet { Tablet }

table passage_description(way: Passage) -> Str {
  :open_air      => "Falling through open air"
  :walled_story  => "Falling past a story of wall, in a well or outdoors"
  :roof_hatch    => "The hatch in a roof that has no room on it"
  :columns       => "Into a porch, from outdoors, a well or another porch"
  :folding_doors => "Open folding doors (shut ones let nothing through)"
  :doorway       => "A plain doorway"
  :narrow_door   => "A storeroom's narrow door"
}

pub view Help(on.close) {
  <Tablet title="How the light works" on.close={on.close()}>
    <p>
      "The sky has a light of {full_daylight}. It falls straight down, and then goes sideways from "
      "room to room. Each room gets whatever is left along its best path. Outer walls let none in, "
      "and a light well works only while every cell above it is open."
    </p>
    <ul class="losses">
      for way in Passage.all.filter(way => way.loss > 0).sorted_by(way => way.loss) {
        <li><b>"−{way.loss}"</b>" {passage_description(way)}"</li>
      }
    </ul>
    <p>
      <b>"Bright rooms ({least_bright} or more) "</b>
      "are painted, the brightest first. A finished fresco is never erased, so its room can be "
      "rebuilt as another room, but not taken down."
    </p>
    <p>
      <b>"Dark rooms ({most_dark} or less) "</b>
      "fill with oil. You have {free_door_sets} sets of folding doors, and one more for every "
      "{jars_per_door_set} jars in store."
    </p>
    <p>
      <b>"A draft "</b>
      "lets you design before the painters start. Choose Draft, and the tools change only a drawing, "
      "in its own light, while the real palace works on. The masons' rules still hold, but you may "
      "hang any number of doors. Undo and Redo go through your steps, and Discard throws it away."
    </p>
    <p>
      <b>"Build it "</b>
      "makes the whole draft real as one move. It's refused if nothing differs, if a fresco has "
      "since been finished where the draft has no room (marked “!”), if the oil in store doesn't pay "
      "for new doors, or if another tab has changed the palace. Each tab keeps its own draft of each "
      "palace, until the tab is closed."
    </p>
    <p>
      <b>"Mirror "</b>
      "replaces one wing with the mirror image of the other's pieces and doors, as one move, or as "
      "one step in a draft. It's refused if the wings already match, if a fresco would lose its "
      "room, or, outside a draft, if the oil in store doesn't pay for new doors."
    </p>
    <details>
      <summary>"Keys"</summary>
      <p>"Aim with the arrows, and press Enter or Space to use the tool."</p>
      <shortcuts.Sheet commands={keys.commands}/>
    </details>
  </Tablet>
}
