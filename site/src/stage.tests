import test_tabs { BrowserTab, TestColor, becomes_true, wait }
import ./helpers { color, east, frame, mid_court, open_empty_court, press_all, tally, west }

with test_tabs

// Points across the court, at the height of the bull's body.
fn bull_run(tab: BrowserTab) -> List<TestColor> {
  [west(0), mid_court, east(0)].map(spot => color(tab, "#moving", spot, 60, 70))
}

test "with reduced motion the bull stands still in mid-court, and the painters work on" {
  set_time_limit(120s)
  tab = open_empty_court()
  tab.set_reduced_motion(true)
  wait(frame)
  first = bull_run(tab)
  expect first.map(point => point.a) == [0, 255, 0]
  for _ in 0..3 {
    wait(1s)
    expect bull_run(tab) == first
  }

  press_all(tab, "right enter")
  wait(7s)
  expect tally(tab) == "1 room, 1 fresco, 0 jars"
}

test "the bull runs again once reduced motion is turned off" {
  set_time_limit(120s)
  tab = open_empty_court()
  tab.set_reduced_motion(true)
  wait(frame)
  tab.set_reduced_motion(false)
  expect becomes_true(5s, () => bull_run(tab)[1].a == 0)
}
