import test_tabs { css, wait }
import ./helpers {
  color, east, frame, open_empty_court, open_page, open_save, press_all, stored_island, tally, use,
  without_beats,
}

test "a newcomer founds a palace, and its first fresco brings a ship" with test_tabs {
  set_time_limit(120s)
  tab = open_page()
  tab.click("Build your own")
  wait(frame)
  expect tab.texts(css(".herald strong, .progress")) == ["First Light.", "0 of 1"]
  sea = color(tab, "#still", east(0, story: 1), 13, 33)

  use(tab, "Hall", east(1))
  wait(7s)
  sail = color(tab, "#still", east(0, story: 1), 13, 33)
  expect sea.b > sea.r and sail.r > sail.b
  expect tab.is_visible("First Light is earned. A ship sails in.")

  tab.reload()
  expect tab.texts(css(".herald strong, .progress")) == ["Oil for the Winter.", "0 of 9"]
  tab.click("1 of 12 ships")
  expect tab.texts(css("dialog .progress"))[..6]
    == ["Earned", "0 of 9", "1 of 3", "0 of 4", "0 of 4", "1 of 4"]
  tab.click("Close")

  tab.click("Phaistos")
  tab.click("Found a new palace")
  expect tab.is_visible("0 of 12 ships") and tally(tab) == "0 rooms, 0 frescoes, 0 jars"
}

test "a well counts on both sides of the court, and the list explains ties" with test_tabs {
  set_time_limit(120s)
  tab = open_empty_court()
  press_all(tab, "right enter right 5 enter right 2 enter")
  press_all(tab, "left left left left left left enter left 5 enter")
  tab.click(css(".herald button"))
  expect tab.texts(css("dialog .progress"))[3] == "3 of 4"
  expect tab.has_text(css("dialog"), "the queen credits whichever serves you best")
  expect tab.has_text(css("dialog"), "down the most stories of well, or through the most rooms")
  expect tab.has_text(css("dialog"), "less than the room's brightness counts for nothing")
  tab.click("Close")

  press_all(tab, "left 2 enter")
  expect tab.is_visible("A Piece of the Sky is earned. A ship sails in.")
}

test "once every commission is earned, the queen says so" with test_tabs {
  set_time_limit(120s)
  tab = open_page()
  tab.click("Build your own")
  saved = tab.stored(:unsent, "island") else panic("nothing was saved")
  earned = Commission.all.map(commission => `[1,"` + commission.name + `"],`).join("")
  tab.store(:unsent, "island", saved.replace(`"earned":[`, `"earned":[` + earned))
  wait(frame)
  expect tab.texts(css(".herald strong, .herald button"))
    == ["The whole fleet is in.", "12 of 12 ships"]
}

// An earlier page saved this. Phaistos is on show, with a hall, a well and a hall in each wing. Its
// four frescoes are finished, and it meets A Piece of the Sky, but has only earned First Light.
const owed_a_ship: [u8] = embed "samples/owed_a_ship.json"

test "a saved palace gets the ship that it's owed, and nothing else changes" with test_tabs {
  set_time_limit(120s)
  saved = owed_a_ship.trim().utf8_lossy()
  tab = open_save(saved)
  expect tab.is_visible("2 of 12 ships") and tally(tab) == "4 rooms, 4 frescoes, 0 jars"
  expect tab.is_visible("A Piece of the Sky is earned. A ship sails in.")
  expect without_beats(stored_island(tab))
    == without_beats(saved.replace(`[1,"first_light"]`, `[1,"first_light"],[1,"well_rooms"]`))
}

test "a palace that isn't on show gets its ship when it's visited, in every tab" with test_tabs {
  set_time_limit(120s)
  first = open_save(owed_a_ship.utf8_lossy().replace(`"shown":1`, `"shown":0`))
  second = open_page()
  expect first.is_visible("5 of 12 ships")
  first.click("Knossos")
  first.click("Phaistos")
  wait(1s)
  for tab in [first, second] { expect tab.is_visible("2 of 12 ships") }
}
