// The blue band under a draft: what would come of building it, and its buttons.
import icons { Icon }
import ./builder
import ./drafts
import ./palaces
import ./rules/forecast { frescoes_shaded, rooms_in }
import ./taps
import ./words { draft_refusal_reason }

pub view DraftBar() {
  <section class="draft-bar" aria-label="Your draft">
    <div class="words" role="status">
      <Forecast/>
      if drafts.objection is some(refusal) {
        <p class="verdict" class.obstacle={refusal != :nothing_drafted}>
          {draft_refusal_reason(refusal)}
        </p>
      } else {
        <p class="verdict">"Ready to build. Until then, it's only on paper."</p>
      }
    </div>
    <div class="buttons">
      <button
        aria-label="Undo"
        disabled={not drafts.can_undo}
        on.click={if not taps.is_stray_click(event) { builder.undo() }}
      >
        <Icon name={icons.undo_2}/>
        <span>"Undo"</span>
      </button>
      <button
        aria-label="Redo"
        disabled={not drafts.can_redo}
        on.click={if not taps.is_stray_click(event) { builder.redo() }}
      >
        <Icon name={icons.redo_2}/>
        <span>"Redo"</span>
      </button>
      <button on.click={builder.discard_draft()}>"Discard"</button>
      <button
        class="build"
        disabled={drafts.objection is not none}
        on.click={if not taps.is_stray_click(event) { builder.build_draft() }}
      >
        "Build it"
      </button>
    </div>
  </section>
}

view Forecast() {
  live shaded = frescoes_shaded(palaces.palace, drafts.pictured.daylight)

  light = drafts.pictured.daylight

  <p class="forecast">
    <strong>"Draft: "</strong>
    "{rooms_in(light, :bright)} bright, {rooms_in(light, :dim)} dim and {rooms_in(light, :dark)} dark. "
    <span class.obstacle={@shaded > 0}>
      "{@shaded.with_noun("fresco", "frescoes")} would lose bright light."
    </span>
  </p>
}
