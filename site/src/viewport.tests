import test_tabs { BrowserTab, css, wait }
import ./helpers {
  east, open_empty_court, open_page, place, point, press_all, readout, stage, tally, use,
}

with test_tabs

test "after a zoom and a drag, a click builds in the cell that's under it" {
  set_time_limit(120s)
  tab = open_empty_court()
  (x, y) = place(tab, east(1))
  tab.click("Zoom in")
  tab.point_at(stage, x - 150.0, y)
  tab.pointer_down()
  tab.point_at(stage, x - 450.0, y)
  tab.pointer_up()
  expect tally(tab) == "0 rooms, 0 frescoes, 0 jars"

  // This would be past the cell without the zoom, and short of it without the drag.
  tab.point_at(stage, x + 80.0, y)
  tab.pointer_down()
  tab.pointer_up()
  expect readout(tab)[0] == "Hall: light 8, bright"

  tab.click("Phaistos")
  tab.click("Knossos")
  expect tab.is_disabled("Zoom out")
}

// The tool that's left in hand would rebuild either room, if a gesture were taken for a click.
fn open_hall_and_porch() -> BrowserTab {
  tab = open_empty_court()
  use(tab, "Hall", east(1))
  use(tab, "Porch", east(2))
  tab.click("Storeroom")
  tab
}

// What's at five places on the screen. Before any zoom, they're 250, 150 and 5 units west of the
// wall between the two rooms, and 5 and 150 east of it. A cell is 120 wide.
fn cells_across(tab: BrowserTab) -> List<Text> {
  tab.click("Look")
  [-250.0, -150.0, -5.0, 5.0, 150.0].map(offset => {
    point(tab, east(2), x: offset)
    "{readout(tab)[0].cut(':').0}"
  })
}

// Over the open air, the readout only names the tool.
const whole: List<Text> = ["Court", "Court", "Hall", "Porch", "Look"]
const closer: List<Text> = ["Court", "Hall", "Hall", "Porch", "Porch"]

fn pinch(tab: BrowserTab, from_gap: F64, to_gap: F64) {
  (x, y) = place(tab, east(2), x: 0)
  sides = [(1, -0.5), (2, 0.5)]
  for (finger, side) in sides {
    tab.finger_down(stage, x + side * from_gap, y, finger: finger)
  }

  for (finger, side) in sides { tab.finger_move(stage, x + side * to_gap, y, finger: finger) }
  for (finger, _) in sides { tab.finger_up(finger: finger) }
}

test "a pinch zooms in about the fingers, and out again, and builds nothing" {
  set_time_limit(120s)
  tab = open_hall_and_porch()
  pinch(tab, 80, 80)
  pinch(tab, 80, 140)
  expect cells_across(tab) == closer and tab.is_enabled("Zoom out")
  pinch(tab, 200, 40)
  expect cells_across(tab) == whole and tab.is_disabled("Zoom out")
}

test "a touch that's interrupted builds nothing, and the next tap does" {
  set_time_limit(120s)
  tab = open_empty_court()
  (x, y) = place(tab, east(1))
  tab.finger_down(stage, x, y)
  tab.cancel_touch()
  expect tally(tab) == "0 rooms, 0 frescoes, 0 jars"
  tab.finger_down(stage, x, y, finger: 2)
  tab.finger_up(finger: 2)
  expect tally(tab) == "1 room, 0 frescoes, 0 jars"
}

test "the wheel zooms in and out, as far as the limits" {
  set_time_limit(120s)
  tab = open_hall_and_porch()

  // The wheel turns over the middle of the court, so the wing moves east as it grows.
  tab.scroll_by(stage, 0, -100)
  expect cells_across(tab) == ["Court", "Court", "Hall", "Hall", "Porch"]
  for _ in 0..12 { tab.scroll_by(stage, 0, -100) }
  expect tab.is_disabled("Zoom in") and tab.is_enabled("Zoom out")
  for _ in 0..13 { tab.scroll_by(stage, 0, 100) }
  expect tab.is_enabled("Zoom in") and tab.is_disabled("Zoom out")
  expect cells_across(tab) == whole
}

test "a click builds the room that was foretold, though a key has zoomed in since" {
  set_time_limit(120s)
  tab = open_empty_court()
  use(tab, "Porch", east(1))
  tab.click("Hall")
  point(tab, east(2), x: 100)
  tab.press("+")
  wait(helpers.frame)
  foretold = readout(tab)[0]
  tab.pointer_down()
  tab.pointer_up()
  expect foretold == "{readout(tab)[0]} if you click"
}

type Shift = zoom_key | zoom_button | longer_wing | wider_window

// Moves the picture, and not the pointer. The aim is on the third cell, with a storeroom in hand.
fn shift_picture(tab: BrowserTab, shift: Shift) {
  match shift {
    :zoom_key => tab.press("+")
    :zoom_button => tab.press_in("Zoom in", "enter")
    :longer_wing => tab.press_in(stage, "enter")
    :wider_window => tab.resize(1700, 800)
  }

  wait(500ms)
}

test "however the picture moves, the pointer aims at what's now under it" {
  set_time_limit(120s)
  tab = open_hall_and_porch()
  (x, y) = place(tab, east(3), x: 5)
  tab.point_at(stage, x, y)
  shift_picture(tab, each(Shift.all))
  said = readout(tab)
  tab.point_at(stage, x + 1.0, y)
  expect said == readout(tab)
}

// Searches the screen with the pointer.
fn shows_cell(tab: BrowserTab, headline: Str) -> Bool {
  box = tab.bounding_box(stage)
  for row in [0.7, 0.5, 0.3] {
    for column in 1..10 {
      tab.point_at(stage, box.width * F64(column) / 10.0, box.height * row)
      if readout(tab)[0].starts_with(headline) { return true }
    }
  }

  false
}

test "however the picture moves, the cell that the keys aim at stays in view" {
  set_time_limit(120s)
  tab = open_empty_court()
  tab.resize(400, 800)
  wait(500ms)
  shift = each(Shift.all)
  if shift is :longer_wing | :wider_window { press_all(tab, "+ + +") }
  press_all(tab, "4 right enter right enter 3 right")
  shift_picture(tab, shift)

  // Beside two porches, only the third cell would make so dim a storeroom.
  expect shows_cell(tab, "Storeroom: light 4")
}

test "the page fits a phone" {
  set_time_limit(120s)
  tab = open_page()
  tab.resize(360, 740)
  wait(1s)
  expect not tab.overflows_horizontally(css("html"))
}
