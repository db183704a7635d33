// Steps that the page tests share.
import json
import test_tabs { BoundingBox, BrowserTab, TestColor, css, open_blank_tab, open_tab, role, wait }
import ./camera { fit }
import ./rules/draft { Draft }
import ./rules/island { Island }
import ./rules/palace { Palace }
import ./rules/plan { Plan }
import ./rules/portfolio { Kept }
import ./rules/spot { Spot }

pub const stage = css("#moving")
pub const frame = 250ms
pub const not_saved = "Your changes couldn't be saved on this device."
pub const ready = "Ready to build. Until then, it's only on paper."

pub fn open_page() -> BrowserTab {
  tab = open_tab("/")
  tab.set_frame_rate(4)
  wait(frame)
  tab
}

pub fn open_empty_court() -> BrowserTab {
  tab = open_page()
  tab.click("Knossos")
  tab.click("Found a new palace")
  wait(frame)
  tab
}

pub fn draft_on_empty_court() -> BrowserTab {
  tab = open_empty_court()
  tab.click("Draft")
  wait(frame)
  tab
}

// Opens the page afresh on this text, whether or not it's a save that can be read.
pub fn open_save(saved: Str) -> BrowserTab {
  tab = open_page()
  tab.store(:unsent, "island", saved)
  expect stored_island(tab) == saved
  tab.reload()
  tab.set_frame_rate(1)
  wait(1s)
  tab
}

pub fn open_window(width: Int, height: Int, island: Island, is_touched: Bool = true) -> BrowserTab {
  tab = open_blank_tab()
  if is_touched { tab.add_touch_screen() }
  tab.resize(width, height)
  tab.visit("/")
  tab.set_frame_rate(4)
  save_from_another_tab(tab, island)
  wait(frame)
  tab
}

// `east(1)` is E1, the ground cell just east of the court, and `east(1, story: 1)` is on top of it.
// A distance of 0 is the court's own last cell on that side.
pub fn east(distance: Int, story: Int = 0) -> Spot { Spot(10 + distance, story) }
pub fn west(distance: Int, story: Int = 0) -> Spot { Spot(8 - distance, story) }
pub const mid_court = Spot(9, 0)

// What the picture has been fitted to. The default suits any palace that's within two cells of the
// court and three stories high, and has no draft.
pub data Framing { plan: Plan = Plan(), drafted: Plan? = none }

// Where a point of a cell is in the picture, before any zoom. `x` and `y` count from the cell's top
// left corner, and a cell is 120 by 100. Those are written out here, so that they check the page's.
fn locate(picture: BoundingBox, framing: Framing, spot: Spot, x: F64, y: F64) -> (F64, F64) {
  camera = fit(framing.plan, picture.width, picture.height, drafted: framing.drafted)
  (across, down) = (F64((spot.column - 9) * 120 - 60) + x, F64(-100 - spot.story * 100) + y)
  (camera.x + across * camera.scale, camera.y + down * camera.scale)
}

pub fn place(
  tab: BrowserTab,
  spot: Spot,
  x: F64 = 70.0,
  y: F64 = 50.0,
  framing: Framing = Framing {},
) -> (F64, F64) {
  locate(tab.bounding_box(stage), framing, spot, x, y)
}

// The whole cell, in the window and not in the picture.
pub fn cell_box(picture: BoundingBox, framing: Framing, spot: Spot) -> BoundingBox {
  (left, top) = locate(picture, framing, spot, 0, 0)
  (right, bottom) = locate(picture, framing, spot, 120, 100)
  BoundingBox { x: picture.x + left, y: picture.y + top, width: right - left, height: bottom - top }
}

pub fn point(tab: BrowserTab, spot: Spot, x: F64 = 70.0) {
  (left, top) = place(tab, spot, x: x)
  tab.point_at(stage, left, top)
}

// Uses a tool by the pointer.
pub fn use(tab: BrowserTab, tool: Str, spot: Spot, x: F64 = 70.0) {
  tab.click(tool)
  point(tab, spot, x: x)
  tab.pointer_down()
  tab.pointer_up()
}

pub fn press_all(tab: BrowserTab, names: Str) {
  for name in names.words() { tab.press(name) }
}

pub fn color(
  tab: BrowserTab,
  canvas: Str,
  spot: Spot,
  x: F64,
  y: F64,
  framing: Framing = Framing {},
) -> TestColor {
  (left, top) = place(tab, spot, x: x, y: y, framing: framing)
  tab.color_at(css(canvas), left, top)
}

pub fn tally(tab: BrowserTab) -> Text { tab.texts(css(".tally li")).join(", ") }
pub fn readout(tab: BrowserTab) -> List<Text> { tab.texts(css(".readout > *")) }

// Opens the menu of palaces, whose button has the name of the one on show, and closes it again.
pub fn palaces_in_menu(tab: BrowserTab, shown: Str) -> List<Text> {
  tab.click(shown)
  names = tab.texts(role(:menuitemradio))
  tab.press("escape")
  names
}

pub fn stored_island(tab: BrowserTab) -> Text {
  tab.stored(:unsent, "island") else panic("nothing was saved")
}

fn island_in(saved: Str) -> Island { json.decode<Island>(saved) }

pub fn saved_island(tab: BrowserTab) -> Island { island_in(stored_island(tab)) }

// These two are of Phaistos, the first palace that a player founds.
pub fn saved_palace(tab: BrowserTab) -> Palace { saved_island(tab).palaces[1] }
pub fn saved_plan(tab: BrowserTab) -> Plan { saved_palace(tab).plan() }

pub fn stored_drafts(tab: BrowserTab) -> Map<Size, Draft> {
  json.decode<Kept>(tab.stored(:session, "drafts") else return Map()).drafts
}

pub fn save_from_another_tab(tab: BrowserTab, island: Island, is_heard: Bool = true) {
  tab.store(:unsent, "island", json.encode(island), is_heard: is_heard)
}

// All of a save but its count of each tab's beats, since a tab's id is random.
pub fn without_beats(saved: Str) -> Text {
  var island = island_in(saved), version = island.version()
  version.counted_beats.clear()
  island.set_version(version)
  json.encode(island)
}

// Uses a tool by the keys, so it works however far the picture has widened. Doors go in the cell's
// east wall.
pub fn at(tab: BrowserTab, tool: Str, spot: Spot) {
  tab.click(tool)

  // A pointer that leaves the picture drops the aim, and the first arrow then starts it at E1.
  tab.point_at(stage, 1, 1)
  tab.hover(css(".readout"))
  steps = spot.column - east(1).column
  across = if steps >= 0 { "right ".repeat(steps) } else { "left ".repeat(-steps) }
  press_all(tab, "right " + across + "up ".repeat(spot.story) + "enter")
}

// The light that the trace gives for each of these cells, or none if there's nothing in it.
pub fn lights(tab: BrowserTab, cells: [Spot]) -> List<Int?> {
  cells.map(spot => {
    at(tab, "Look", spot)
    (try readout(tab)[0].cut_text("light ").1).cut(',').0.to_int()
  })
}

pub fn forecast(tab: BrowserTab) -> Text { tab.texts(css(".forecast")).join("") }
pub fn verdict(tab: BrowserTab) -> Text { tab.texts(css(".verdict")).join("") }
