// What Mirror's two choices do: a step in a draft, and otherwise a move that may ask first.
import widgets/dialog
import widgets/toasts
import ./builder
import ./drafts
import ./palaces
import ./rules/draft { DraftRefusal }
import ./rules/mirroring { MirrorRefusal, as_mirror_refusal, mirroring_move }
import ./rules/spot { Wing }
import ./viewport
import ./words { mirror_refusal_reason }

pub data Refused { copied: Wing, refusal: MirrorRefusal }

// The latest choice, if it was refused. It's shown beside the tools until the player goes on.
pub var refused: Refused? = none

pub fn forget_refusal() { @refused = none }

task forget_when_anything_changes {
  restart on builder.tool, builder.aim, palaces.shown, drafts.is_open, drafts.pictured.plan()

  forget_refusal()
}

pub action mirror(copied: Wing) {
  skip if running

  forget_refusal()

  // If the focus stayed on the menu's button, the arrows would open that again.
  viewport.focus_picture()
  await copy_wing(copied) catch refusal { @refused = Refused { copied, refusal } }
}

fn copy_wing(copied: Wing) {
  if drafts.is_open {
    drafts.mirror(copied)
    return builder.hide_preview()
  }

  (index, move) = (palaces.shown, mirroring_move(palaces.palace, copied))
  if palaces.palace.plan().has_wing(copied.other()) and not await is_sure(copied) { return }

  // Another tab may have put another palace on show meanwhile.
  if palaces.shown != index { return report_late(:changed_meanwhile, copied) }
  palaces.apply(move) catch failure {
    DraftRefusal(refusal) = failure else panic("the masons only refuse a tool's step")
    return report_late(as_mirror_refusal(refusal), copied)
  }

  builder.hide_preview()
}

fn is_sure(copied: Wing) -> Bool {
  await dialog.confirm(
    "Replace the {copied.other().name} wing of {palaces.name}?",
    detail: if palaces.palace.plan().has_wing(copied) {
      "It will become the mirror image of the {copied.name} wing. There's no Undo."
    } else {
      "It will all be taken down, since the {copied.name} wing is empty. There's no Undo."
    },
    accept: "Replace it",
    decline: "Keep it",
    is_destructive: true,
  )
}

// The question leaves the pointer over the picture, where a nudge would change the words beside the
// tools. So this takes a toast.
fn report_late(refusal: MirrorRefusal, copied: Wing) {
  toasts.show("Not mirrored. {mirror_refusal_reason(refusal, copied)}", kind: :error, duration: 10s)
}
