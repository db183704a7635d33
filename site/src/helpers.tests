// Steps that the page tests share.
import json
import test_tabs { BrowserTab, TestColor, css, open_tab, wait }
import ./camera { fit }
import ./rules/island { Island }
import ./rules/sketch { plan_from }

pub const stage = css("#moving")
pub const frame = 250ms
pub const not_saved = "Your changes couldn't be saved on this device."

pub fn open_page() -> BrowserTab {
  tab = open_tab("/")
  tab.set_frame_rate(4)
  wait(frame)
  tab
}

pub fn open_empty_court() -> BrowserTab {
  tab = open_page()
  tab.click("Knossos")
  tab.click("Found a new palace")
  wait(frame)
  tab
}

// Where a point of a cell is on the screen, for a palace within two cells of the court and three
// stories high. `east` counts from the court's east side, so 0 is the cell beside it.
pub fn place(tab: BrowserTab, east: Int, story: Int, x: F64 = 70.0, y: F64 = 50.0) -> (F64, F64) {
  box = tab.bounding_box(stage)
  camera = fit(plan_from(". . ."), box.width, box.height)
  (across, down) = (180.0 + F64(east * 120) + x, F64(-100 - story * 100) + y)
  (camera.x + across * camera.scale, camera.y + down * camera.scale)
}

pub fn point(tab: BrowserTab, east: Int, story: Int, x: F64 = 70.0) {
  (left, top) = place(tab, east, story, x: x)
  tab.point_at(stage, left, top)
}

pub fn use(tab: BrowserTab, tool: Str, east: Int, story: Int, x: F64 = 70.0) {
  tab.click(tool)
  point(tab, east, story, x: x)
  tab.pointer_down()
  tab.pointer_up()
}

pub fn press_all(tab: BrowserTab, names: Str) {
  for name in names.words() { tab.press(name) }
}

pub fn color(tab: BrowserTab, canvas: Str, east: Int, story: Int, x: F64, y: F64) -> TestColor {
  (left, top) = place(tab, east, story, x: x, y: y)
  tab.color_at(css(canvas), left, top)
}

pub fn tally(tab: BrowserTab) -> Text { tab.texts(css(".tally li")).join(", ") }
pub fn readout(tab: BrowserTab) -> List<Text> { tab.texts(css(".readout > *")) }

pub fn stored_island(tab: BrowserTab) -> Text {
  tab.stored(:unsent, "island") else panic("nothing was saved")
}

// All of a save but its count of each tab's beats, since a tab's id is random.
pub fn without_beats(saved: Str) -> Text {
  var island = json.decode<Island>(saved), version = island.version()
  version.late_beats.clear()
  island.set_version(version)
  json.encode(island)
}

pub fn draft_on_empty_court() -> BrowserTab {
  tab = open_empty_court()
  tab.click("Draft")
  wait(frame)
  tab
}

// Uses a tool by the keys, so it works however far the picture has widened. `east` counts as the
// ticket's cases do, so 1 is the cell beside the court. Doors go in the cell's east wall.
pub fn at(tab: BrowserTab, tool: Str, east: Int, story: Int = 0) {
  tab.click(tool)

  // A pointer that leaves the picture drops the aim, and the first arrow then starts it afresh.
  tab.point_at(stage, 1, 1)
  tab.hover(css(".readout"))
  across = if east > 0 { "right ".repeat(east) } else { "right " + "left ".repeat(1 - east) }
  press_all(tab, across + "up ".repeat(story) + "enter")
}

// The light that the trace gives for each of these cells, or none if there's nothing in it.
pub fn lights(tab: BrowserTab, cells: [Int], story: Int = 0) -> List<Int?> {
  cells.map(east => {
    at(tab, "Look", east, story)
    (try readout(tab)[0].cut_text("light ").1).cut(',').0.to_int()
  })
}

pub fn forecast(tab: BrowserTab) -> Text { tab.texts(css(".forecast")).join("") }
pub fn verdict(tab: BrowserTab) -> Text { tab.texts(css(".verdict")).join("") }
