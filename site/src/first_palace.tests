// The example in README.md, click for click. If this has to change, change that too.
import test_tabs { BrowserTab, wait }
import ./helpers { Framing, east, frame, open_page, place, readout, saved_plan, stage, tally }
import ./rules/spot { Spot }

with test_tabs

// The picture widens as the wing grows.
fn point_at(tab: BrowserTab, spot: Spot) {
  wait(frame)
  (x, y) = place(tab, spot, framing: Framing { plan: saved_plan(tab) })
  tab.point_at(stage, x, y)
}

fn click(tab: BrowserTab, spot: Spot) {
  point_at(tab, spot)
  tab.pointer_down()
  tab.pointer_up()
}

test "a newcomer's first palace goes as README.md says" {
  set_time_limit(120s)
  tab = open_page()
  tab.click("Build your own")
  expect tab.is_visible("Phaistos") and tab.attribute("Hall", "aria-pressed") == "true"

  point_at(tab, east(1))
  expect readout(tab)[0] == "Hall: light 8, bright if you click"

  click(tab, east(1))
  wait(7s)
  expect readout(tab)[2] == "A fresco of the bull-leapers, painted in light 8."
  expect tab.is_visible("First Light is earned. A ship sails in.")

  for spot in [east(2), east(3)] { click(tab, spot) }
  point_at(tab, east(3))
  expect readout(tab)[0] == "Hall: light 4, dim"

  tab.click("Light well")
  click(tab, east(4))
  tab.click("Look")
  point_at(tab, east(3))
  expect readout(tab)[..2] == ["Hall: light 8, bright", "Sky 10 → doorway (−2)"]
  wait(7s)
  expect tally(tab) == "3 rooms, 3 frescoes, 0 jars"
}
