// What the page says about tools and cells.
import ./rules/draft { DraftRefusal }
import ./rules/mirroring { MirrorRefusal }
import ./rules/palace { jars_per_door_set }
import ./rules/plan { Refusal }
import ./rules/spot { Wing }
import ./tools { Tool }

pub table tool_hint(tool: Tool) -> Str {
  :look      => "Point at a room, or tap it, to trace its daylight back to the sky."
  :hall      => "Build outward from the court, or on a roof. Each doorway takes 2 from the light."
  :storeroom => "It holds 9 jars once it's dark. Its narrow doors take 4 from the light."
  :porch     => "It takes in light from outside and loses only 1, but can carry only another porch."
  :well      => "It lights the rooms to each side, for as long as every cell above it is open."
  :doors     => "Hang them open in a doorway, and it takes only 1. Click again to shut them, and again to remove."
  :take_down => "Remove a piece that holds nothing up and has no fresco."
}

pub table refusal_reason(refusal: Refusal) -> Text {
  :over_court    => "The court stays open, for the bull-leapers."
  :too_high      => "Six stories are as high as the masons dare to go."
  :too_far       => "The hilltop ends here."
  :unsupported   => "Build next to the palace on the ground, or on top of it."
  :too_heavy     => "A porch's columns can carry only another porch."
  :already_built => "That's already here."
  :nothing_there => "There's nothing here to take down."
  :holds_others  => "Take down what's above and beyond it first."
  :no_doorway    => "Doors need a doorway, between a room and another room, a well or the court."
  :has_fresco    => "A finished fresco is never erased, so this has to stay a room."
  :no_doors_left => "The carpenters make another set of doors for every {jars_per_door_set} jars in store."
}

pub table draft_refusal_reason(refusal: DraftRefusal) -> Text {
  :out_of_date          => "Another tab has changed this palace, so the draft can only be looked at or discarded."
  :nothing_drafted      => "The draft is the same as the palace, so there's nothing to build."
  :painted_since        => "A fresco has since been finished in each cell marked “!”. Put a room back there."
  :short_of_doors(sets) => "It's {sets.with_noun("set", "sets")} of doors short. Remove some, or store more oil."
}

pub fn mirror_refusal_reason(refusal: MirrorRefusal, copied: Wing) -> Text {
  match refusal {
    :draft_out_of_date => draft_refusal_reason(:out_of_date)
    :wings_match => "The wings already match."
    :would_lose_fresco => "A fresco in the {copied.other().name} wing would lose its room, and frescoes are never erased."
    :short_of_doors(sets) => draft_refusal_reason(:short_of_doors(sets))
    :changed_meanwhile => "Another tab has just changed what's on show."
  }
}
