// What the picture and the words beside it show of a draft.
import test_tabs { BrowserTab, TestColor, becomes_true, css, wait }
import ./camera { cell_height, cell_width, fit }
import ./helpers { at, draft_on_empty_court, frame, open_empty_court, readout, stage }
import ./rules/plan { Plan }

with test_tabs

const added = TestColor { r: 111, g: 227, b: 255, a: 255 }
const changed = TestColor { r: 255, g: 207, b: 77, a: 255 }
const removed = TestColor { r: 255, g: 157, b: 138, a: 255 }
const alarm = TestColor { r: 229, g: 40, b: 27, a: 255 }
const night = TestColor { r: 30, g: 20, b: 51, a: 255 }

// A point of a cell in a small draft, where 1 is the cell beside the court.
fn color(tab: BrowserTab, canvas: Str, east: Int, story: Int, x: F64, y: F64) -> TestColor {
  box = tab.bounding_box(stage)
  camera = fit(Plan(), box.width, box.height, drafted: Plan())
  (across, down) = (60.0 + F64(east) * cell_width + x, y - F64(story + 1) * cell_height)
  tab.color_at(css(canvas), camera.x + across * camera.scale, camera.y + down * camera.scale)
}

// The color of a piece's sign, and of the one on the doors to its east.
fn piece_sign(tab: BrowserTab, east: Int) -> TestColor { color(tab, "#still", east, 0, 33, 20) }
fn door_sign(tab: BrowserTab, east: Int) -> TestColor { color(tab, "#still", east, 0, 128, 59.5) }

fn words_at(tab: BrowserTab, east: Int) -> Text {
  at(tab, "Look", east)
  readout(tab).last() else ""
}

test "pieces and doors are marked as added, changed or removed, until they're built" {
  set_time_limit(120s)
  tab = open_empty_court()
  for east in 1..=3 { at(tab, "Hall", east) }
  for east in [0, 1] { at(tab, "Doors", east) }
  tab.click("Draft")
  at(tab, "Take down", 3)
  at(tab, "Porch", 2)
  at(tab, "Hall", -3)
  for east in [0, 1, 1, -3] { at(tab, "Doors", east) }
  wait(frame)
  expect [-3, 2, 3].map(east => piece_sign(tab, east)) == [added, changed, removed]
  expect [-3, 0, 1].map(east => door_sign(tab, east)) == [added, changed, removed]
  expect not [added, changed, removed].has(piece_sign(tab, 1))
  expect [-3, 2, 3].map(east => words_at(tab, east)) == [
    "Added in the draft. Bright enough for a fresco.",
    "Changed in the draft. Bright enough for a fresco.",
    "Removed in the draft.",
  ]

  earth = color(tab, "#still", 1, -1, 30, 54)
  expect earth.b > earth.r
  for label in ["Build it", "Draft"] { tab.click(label) }
  wait(frame)
  expect piece_sign(tab, -3) != added and door_sign(tab, 0) != changed
}

test "each fresco that the draft has no room for is marked, until one is put back" {
  set_time_limit(120s)
  tab = open_empty_court()
  for east in [1, 2] { at(tab, "Hall", east) }
  tab.click("Draft")
  at(tab, "Take down", 2)
  at(tab, "Light well", 1)
  wait(frame)
  expect color(tab, "#still", 1, 0, 72, 44) != alarm
  wait(8s)
  expect [1, 2].map(east => color(tab, "#still", east, 0, 72, 44)) == [alarm, alarm]
  expect words_at(tab, 2) == "A fresco has been finished here, so it needs a room."
  at(tab, "Porch", 1)
  wait(frame)
  expect [1, 2].map(east => color(tab, "#still", east, 0, 72, 44) == alarm) == [false, true]
}

test "the picture, the preview and the light map go by the draft's own light" {
  set_time_limit(120s)
  tab = draft_on_empty_court()
  at(tab, "Light well", 1)
  at(tab, "Storeroom", 2)
  at(tab, "Hall", 2, 1)
  tab.press("left")
  wait(frame)
  expect readout(tab)[0] == "Hall: light 4, dim if you click"

  // This point of the storeroom's wall is halfway between two lines of the hatching.
  expect color(tab, "#moving", 2, 0, 38, 40) == night and color(tab, "#still", 2, 0, 69, 21).r > 150
  for key in ["enter", "m"] { tab.press(key) }
  wait(frame)
  expect color(tab, "#moving", 2, 0, 38, 40).a == 0 and color(tab, "#still", 2, 0, 69, 21).r < 70
  expect color(tab, "#moving", 2, 0, 70, 84) == night
}

test "a saved picture is of the real palace" {
  set_time_limit(120s)
  tab = open_empty_court()
  for count in 1..=2 {
    tab.click("Save a picture")
    expect becomes_true(10s, () => tab.downloads().size == count)
    if count == 1 {
      tab.click("Draft")
      at(tab, "Hall", 1)
    }
  }

  expect tab.downloads()[0].body == tab.downloads()[1].body
}
