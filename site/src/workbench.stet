// The bar along the bottom of the page: the tools, and a few words on what they're aimed at.
import browser
import icons { Icon }
import widgets/floating { Placement }
import widgets/menus
import ./art/emblems { paint_emblem }
import ./builder
import ./drafts
import ./mirrors
import ./palaces
import ./reading { fate, headline, revision_note, route }
import ./rules/spot { Wing }
import ./tools { Tool }
import ./words { mirror_refusal_reason, tool_hint }

pub view Workbench() {
  <footer class="workbench">
    <div class="tools" role="group" aria-label="Tools">
      for tool in Tool.all { <ToolButton tool={tool}/> }
      <MirrorMenu/>
    </div>
    <Readout/>
  </footer>
}

view ToolButton(tool: Tool) {
  <button
    class="plain tool"
    aria-label={tool.label}
    aria-pressed={tool == builder.tool}
    on.click={builder.choose(tool)}
  >
    match tool {
      :look => <span class="emblem"><Icon name={icons.eye}/></span>
      :take_down => <span class="emblem"><Icon name={icons.pickaxe}/></span>
      else => <canvas
        class="emblem"
        width="120"
        height="100"
        aria-hidden="true"
        on.mount={paint_emblem(element, tool.piece)}
      ></canvas>
    }
    {tool.label}
    if tool == :doors {
      <small class="spare">{door_supply()}</small>
    }
  </button>
}

// The choices open sideways, over the words or the tools, so that they cover no cell.
view MirrorMenu() {
  <menus.Menu
    id="mirror"
    class="plain mirror"
    placement={Placement { side: :right, align: :center }}
  >
    view label() {
      <span class="emblem"><Icon name={icons.flip_vertical_2}/></span>
      "Mirror"
    }
    for copied in [Wing.east, Wing.west] {
      <menus.MenuItem class="choice" on.click={mirrors.mirror(copied)}>
        "Copy {copied.name} to {copied.other().name}"
      </menus.MenuItem>
    }
  </menus.Menu>
}

// A draft's doors are counted against the real palace's oil.
fn door_supply() -> Text {
  draft = drafts.current else return "{palaces.palace.spare_door_sets()} left"
  short = draft.door_sets_short(palaces.palace)
  if short > 0 { return "{short} short" }
  "{max(palaces.palace.paid_door_sets() - draft.plan.doors.size, 0)} left"
}

// A preview isn't in the draft yet, so it has no note.
fn note_on_the_aim() -> Text? {
  if builder.prospect is :changed(_) { return none }
  revision_note(palaces.palace, try drafts.current, (try builder.aim).spot)
}

view Readout() {
  live note = note_on_the_aim()

  <div class="readout" role="status">
    if mirrors.refused is some(refused) {
      <h2>"Can't copy {refused.copied.name} to {refused.copied.other().name}"</h2>
      <p class="refusal">{mirror_refusal_reason(refused.refusal, refused.copied)}</p>
    } else if builder.prospect is :refused(reason) {
      <h2>"Not here"</h2>
      <p class="refusal">{reason}</p>
    } else if builder.aim is some(aim) and builder.foreseen.plan().is_inside(aim.spot) {
      <h2>
        {headline(builder.foreseen.daylight, aim.spot)}
        if builder.prospect is :changed(_) { <small>" if you click"</small> }
      </h2>
      <p>{route(builder.foreseen.daylight, aim.spot)}</p>
      <p class="muted">
        if @note is some(note) { "{note} " }
        {fate(builder.foreseen, aim.spot)}
      </p>
    } else {
      <h2>{builder.tool.label}</h2>
      <p>{@note else tool_hint(builder.tool)}</p>
    }
  </div>
}
