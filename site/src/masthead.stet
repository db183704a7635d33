// The bar along the top of the page.
import icons { Icon }
import widgets/menus
import ./builder
import ./drafts
import ./guides
import ./help { Help }
import ./palaces
import ./portrait
import ./rules/island { palace_name }

pub view Masthead() {
  var shows_help = false

  <header>
    <h1>"Palace of Light Wells"</h1>
    <Tally/>
    <PalaceMenu/>
    <button class="ghost draft" disabled={drafts.is_open} on.click={builder.open_draft()}>
      <Icon name={icons.drafting_compass}/>
      "Draft"
    </button>
    <button
      class="ghost"
      aria-label="Light map"
      aria-pressed={guides.shows_light_map}
      on.click={guides.toggle_light_map()}
    >
      <Icon name={icons.sun}/>
      <span class="wide-only">"Light map"</span>
    </button>
    <button class="ghost" aria-label="Save a picture" on.click={portrait.download()}>
      <Icon name={icons.image_down}/>
      <span class="wide-only">"Save a picture"</span>
    </button>
    <button class="ghost" aria-label="Rules" on.click={@shows_help = true}>
      <Icon name={icons.scroll_text}/>
      <span class="wide-only">"Rules"</span>
    </button>
  </header>
  if @shows_help { <Help on.close={@shows_help = false}/> }
}

view Tally() {
  <ul class="tally">
    <li>{palaces.palace.plan().rooms().size.with_noun("room", "rooms")}</li>
    <li>{palaces.palace.frescoes.size.with_noun("fresco", "frescoes")}</li>
    <li>{palaces.palace.jar_count().with_noun("jar", "jars")}</li>
  </ul>
}

view PalaceMenu() {
  <menus.Menu class="palace-menu">
    view label() {
      {palaces.name}
      <Icon name={icons.chevron_down}/>
    }
    for index in 0..palaces.count {
      <menus.RadioItem checked={index == palaces.shown} on.click={palaces.visit(index)}>
        {palace_name(index)}
      </menus.RadioItem>
    }
    <menus.MenuItem on.click={builder.begin_new_palace()}>"Found a new palace"</menus.MenuItem>
  </menus.Menu>
}
