import test_tabs { BrowserTab, wait }
import ./helpers {
  east, frame, open_empty_court, open_page, point, press_all, readout, stage, tally,
}

with test_tabs

test "a wing can be built, and its doors hung, without a pointer" {
  set_time_limit(120s)
  tab = open_empty_court()
  press_all(tab, "right enter right enter right space")
  expect readout(tab)[0] == "Hall: light 4, dim"
  press_all(tab, "6 enter")
  expect readout(tab)[..2]
    == ["Hall: light 5, bright", "Sky 10 → 2 doorways (−4) → folding doors (−1)"]
  expect tab.is_visible("The Inner Room is earned. A ship sails in.")
}

test "the aim stops at the edges of the picture" {
  set_time_limit(120s)
  tab = open_empty_court()
  press_all(tab, "up up up up up up up down down down down enter")
  expect tally(tab) == "1 room, 0 frescoes, 0 jars"
}

test "the arrows still aim in a new palace, after a walk to the far end of Knossos" {
  set_time_limit(120s)
  tab = open_page()
  press_all(tab, "right ".repeat(7))
  tab.press_in("Build your own", "enter")
  press_all(tab, "left enter")
  expect tally(tab) == "1 room, 0 frescoes, 0 jars"
}

// Goes down to the ground, and then as far as it can each way.
fn walks_through_the_court(tab: BrowserTab) -> Bool {
  press_all(tab, "down ".repeat(6))
  ("left ".repeat(8) + "right ".repeat(8)).words().list().any(name => {
    tab.press(name)
    readout(tab)[0].starts_with("Court")
  })
}

test "wherever the aim is when the picture shrinks, the arrows can bring it back to the court" {
  set_time_limit(120s)
  tab = open_page()
  press_all(tab, each("right ".repeat(7), "left ".repeat(11), "right ".repeat(4) + "up ".repeat(5)))
  tab.press_in("Build your own", "enter")
  if each(false, true) { tab.resize(400, 800) }
  wait(frame)
  expect walks_through_the_court(tab)
}

test "aiming by key leaves a picture that isn't zoomed where it was" {
  set_time_limit(120s)
  tab = open_empty_court()
  press_all(tab, "right enter 1")
  point(tab, east(1))
  expect readout(tab)[0] == "Hall: light 8, bright"
}

test "keys zoom in and out, and turn the light map on" {
  set_time_limit(120s)
  tab = open_empty_court()
  tab.press("+")
  expect tab.is_enabled("Zoom out")
  tab.press("-")
  expect tab.is_disabled("Zoom out") and tab.attribute("Light map", "aria-pressed") == "false"
  tab.press("m")
  expect tab.attribute("Light map", "aria-pressed") == "true"
}

test "a draft's buttons can be reached with Tab, and its question answered by keys" {
  set_time_limit(120s)
  tab = open_empty_court()
  press_all(tab, "d right enter shift+x")
  expect tab.is_visible("Discard your draft of Phaistos?")
  press_all(tab, "escape right enter")
  expect List.filled(8, 0).any(_ => {
    tab.press("tab")
    tab.is_focused("Build it")
  })

  tab.press("enter")
  expect tally(tab) == "2 rooms, 0 frescoes, 0 jars"
  press_all(tab, "control+z right enter")
  expect tally(tab) == "3 rooms, 0 frescoes, 0 jars"
}

test "Mirror opens by its key or by Tab, its question is answered by keys, and the aim stays" {
  set_time_limit(120s)
  tab = open_empty_court()
  press_all(tab, "right enter right enter")
  if each(true, false) {
    tab.press("shift+m")
  } else {
    expect List.filled(12, 0).any(_ => {
      tab.press("tab")
      tab.is_focused("Mirror")
    })

    tab.press("enter")
  }

  press_all(tab, "down enter")
  expect tab.is_visible("Replace the east wing of Phaistos?")
  press_all(tab, "escape right enter")
  expect tally(tab) == "3 rooms, 0 frescoes, 0 jars"
  expect tab.attribute("Light map", "aria-pressed") == "false"
  press_all(tab, "shift+m down enter tab enter")
  expect tally(tab) == "0 rooms, 0 frescoes, 0 jars" and tab.is_focused(stage)
}
