import test_tabs { becomes_true, css, open_tab, wait }

test "the canvas has sky at the top, and earth at the bottom" with test_tabs {
  set_time_limit(120s)
  tab = open_tab("/")
  wait(100ms)
  sky = tab.color_at(css("#still"), 20, 5)
  earth = tab.color_at(css("#still"), 20, tab.bounding_box(css("#still")).height - 3.0)
  expect sky.b > sky.r and earth.r > earth.b
}

test "a new palace starts empty, and the old one is still there after a reload" with test_tabs {
  set_time_limit(120s)
  tab = open_tab("/")
  tab.click("Knossos")
  tab.click("Found a new palace")
  tab.reload()
  expect tab.texts(css(".tally li")) == ["0 rooms", "0 frescoes", "0 jars"]
  tab.click("Phaistos")
  tab.click("Knossos")
  expect tab.texts(css(".tally li")) == ["43 rooms", "27 frescoes", "63 jars"]
}

test "the rules list what each passage takes" with test_tabs {
  set_time_limit(120s)
  tab = open_tab("/")
  tab.click("Rules")
  expect tab.texts(css(".losses b")) == ["−1", "−1", "−1", "−2", "−4", "−6"]
  expect tab.is_visible("−2 A plain doorway")
  expect tab.screen().contains("makes the whole draft real as one move")
  expect tab.screen().contains("replaces one wing with the mirror image")
  tab.press("escape")
  expect not tab.is_visible("−2 A plain doorway")
}

test "the palace can be saved as a large picture" with test_tabs {
  set_time_limit(120s)
  tab = open_tab("/")
  tab.set_frame_rate(4)
  tab.click("Save a picture")
  expect becomes_true(10s, () => tab.downloads().size == 1)
  picture = tab.downloads()[0]
  expect picture.name == "Knossos.png"

  // A PNG file gives its width and height at these offsets.
  expect picture.body.be32(16) == 2400 and picture.body.be32(20) == 1100
}

test "random use breaks nothing" with test_tabs {
  set_time_limit(120s)
  tab = open_tab("/")
  tab.set_frame_rate(2)
  tab.run_random_steps(30)
}
