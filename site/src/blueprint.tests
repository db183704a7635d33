// What the picture and the words beside it show of a draft.
import test_tabs { BrowserTab, TestColor, becomes_true, wait }
import ./helpers {
  Framing, at, color, draft_on_empty_court, east, frame, open_empty_court, readout, west,
}
import ./rules/plan { Plan }
import ./rules/spot { Spot }

with test_tabs

const added = TestColor { r: 111, g: 227, b: 255, a: 255 }
const changed = TestColor { r: 255, g: 207, b: 77, a: 255 }
const removed = TestColor { r: 255, g: 157, b: 138, a: 255 }
const alarm = TestColor { r: 229, g: 40, b: 27, a: 255 }
const night = TestColor { r: 30, g: 20, b: 51, a: 255 }

// Even a small draft's picture is wider than an empty court's.
fn draft_color(tab: BrowserTab, canvas: Str, spot: Spot, x: F64, y: F64) -> TestColor {
  color(tab, canvas, spot, x, y, framing: Framing { drafted: Plan() })
}

// The color of a piece's sign, and of the one on the doors to its east.
fn piece_sign(tab: BrowserTab, spot: Spot) -> TestColor { draft_color(tab, "#still", spot, 33, 20) }

fn door_sign(tab: BrowserTab, spot: Spot) -> TestColor {
  draft_color(tab, "#still", spot, 128, 59.5)
}

fn words_at(tab: BrowserTab, spot: Spot) -> Text {
  at(tab, "Look", spot)
  readout(tab).last() else ""
}

test "pieces and doors are marked as added, changed or removed, until they're built" {
  set_time_limit(120s)
  tab = open_empty_court()
  for distance in 1..=3 { at(tab, "Hall", east(distance)) }
  for spot in [east(0), east(1)] { at(tab, "Doors", spot) }
  tab.click("Draft")
  at(tab, "Take down", east(3))
  at(tab, "Porch", east(2))
  at(tab, "Hall", west(1))
  for spot in [east(0), east(1), east(1), west(1)] { at(tab, "Doors", spot) }
  wait(frame)
  expect [west(1), east(2), east(3)].map(spot => piece_sign(tab, spot)) == [added, changed, removed]
  expect [west(1), east(0), east(1)].map(spot => door_sign(tab, spot)) == [added, changed, removed]
  expect not [added, changed, removed].has(piece_sign(tab, east(1)))
  expect [west(1), east(2), east(3)].map(spot => words_at(tab, spot)) == [
    "Added in the draft. Bright enough for a fresco.",
    "Changed in the draft. Bright enough for a fresco.",
    "Removed in the draft.",
  ]

  // This point is in the ground below the cell.
  earth = draft_color(tab, "#still", east(1), 30, 154)
  expect earth.b > earth.r
  for label in ["Build it", "Draft"] { tab.click(label) }
  wait(frame)
  expect piece_sign(tab, west(1)) != added and door_sign(tab, east(0)) != changed
}

test "each fresco that the draft has no room for is marked, until one is put back" {
  set_time_limit(120s)
  tab = open_empty_court()
  for spot in [east(1), east(2)] { at(tab, "Hall", spot) }
  tab.click("Draft")
  at(tab, "Take down", east(2))
  at(tab, "Light well", east(1))
  wait(frame)
  expect draft_color(tab, "#still", east(1), 72, 44) != alarm
  wait(8s)
  expect [east(1), east(2)].map(spot => draft_color(tab, "#still", spot, 72, 44)) == [alarm, alarm]
  expect words_at(tab, east(2)) == "A fresco has been finished here, so it needs a room."
  at(tab, "Porch", east(1))
  wait(frame)
  expect [east(1), east(2)].map(spot => draft_color(tab, "#still", spot, 72, 44) == alarm)
    == [false, true]
}

test "the picture, the preview and the light map go by the draft's own light" {
  set_time_limit(120s)
  tab = draft_on_empty_court()
  at(tab, "Light well", east(1))
  at(tab, "Storeroom", east(2))
  at(tab, "Hall", east(2, story: 1))
  tab.press("left")
  wait(frame)
  expect readout(tab)[0] == "Hall: light 4, dim if you click"

  // This point of the storeroom's wall is halfway between two lines of the hatching.
  expect draft_color(tab, "#moving", east(2), 38, 40) == night
    and draft_color(tab, "#still", east(2), 69, 21).r > 150
  for key in ["enter", "m"] { tab.press(key) }
  wait(frame)
  expect draft_color(tab, "#moving", east(2), 38, 40).a == 0
    and draft_color(tab, "#still", east(2), 69, 21).r < 70
  expect draft_color(tab, "#moving", east(2), 70, 84) == night
}

test "a draft's light is traced down a well, and along a row of porches" {
  set_time_limit(120s)
  tab = draft_on_empty_court()
  for story in 0..3 { at(tab, "Light well", east(1, story: story)) }
  for distance in 2..=6 { at(tab, "Porch", east(distance)) }
  at(tab, "Look", east(1))
  expect readout(tab) == [
    "Light well: light 8",
    "Sky 10 → 2 walled stories (−2)",
    "Added in the draft. It's open to the sky.",
  ]
  at(tab, "Look", east(2))
  expect readout(tab)[..2]
    == ["Porch: light 7, bright", "Sky 10 → 2 walled stories (−2) → columns (−1)"]
  at(tab, "Look", east(4))
  expect readout(tab)[..2] == ["Porch: light 7, bright", "Sky 10 → 3 rows of columns (−3)"]
}

test "a saved picture is of the real palace" {
  set_time_limit(120s)
  tab = open_empty_court()
  for count in 1..=2 {
    tab.click("Save a picture")
    expect becomes_true(10s, () => tab.downloads().size == count)
    if count == 1 {
      tab.click("Draft")
      at(tab, "Hall", east(1))
    }
  }

  expect tab.downloads()[0].body == tab.downloads()[1].body
}
