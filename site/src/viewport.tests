import test_tabs { css, wait }
import ./helpers { open_empty_court, open_page, place, readout, stage, tally }

with test_tabs

test "after a zoom and a drag, a click builds in the cell that's under it" {
  set_time_limit(120s)
  tab = open_empty_court()
  (x, y) = place(tab, 0, 0)
  tab.click("Zoom in")
  tab.point_at(stage, x - 150.0, y)
  tab.pointer_down()
  tab.point_at(stage, x - 450.0, y)
  tab.pointer_up()
  expect tally(tab) == "0 rooms, 0 frescoes, 0 jars"

  // This would be past the cell without the zoom, and short of it without the drag.
  tab.point_at(stage, x + 80.0, y)
  tab.pointer_down()
  tab.pointer_up()
  expect readout(tab)[0] == "Hall: light 8, bright"

  tab.click("Phaistos")
  tab.click("Knossos")
  expect tab.is_disabled("Zoom out")
}

test "the page fits a phone" {
  set_time_limit(120s)
  tab = open_page()
  tab.resize(360, 740)
  wait(1s)
  expect not tab.overflows_horizontally(css("html"))
}
