// What becomes of a save that the page can't read.
import test_tabs { BrowserTab, role, wait }
import ./helpers { open_page, open_save, press_all, readout, stage, stored_island, tally }

with test_tabs

fn put_aside(tab: BrowserTab) -> Text? { tab.stored(:unsent, "island.unread") }
fn warns(tab: BrowserTab) -> Bool { tab.screen().contains("Your saved palaces couldn't be read") }

test "a save that can't be read stays until a palace is founded" {
  set_time_limit(120s)
  tab = open_save("not a palace")
  tab.press("right")
  expect readout(tab)[0] == "Hall: light 7, bright"
  tab.click("Light map")
  press_all(tab, "7 up up enter")
  expect tab.is_visible("A finished fresco is never erased, so this has to stay a room.")
  wait(1m)
  tab.reload()
  expect stored_island(tab) == "not a palace" and put_aside(tab) is none and warns(tab)

  tab.click("Build your own")
  expect put_aside(tab) == "not a palace" and not warns(tab)
  tab.reload()
  expect tab.is_visible("Phaistos") and not warns(tab) and tab.browser_messages() == []
}

// How a tab meets the save. One that has unsaved work isn't told of it by the slot.
type Meeting = on_opening | heard | unheard | with_unsaved_work

fn meet(meeting: Meeting, saved: Str) -> BrowserTab {
  if meeting == :on_opening { return open_save(saved) }
  tab = open_page()
  tab.set_frame_rate(1)
  if meeting == :with_unsaved_work {
    tab.set_storage_full(true)
    press_all(tab, "6 right enter")
    tab.set_storage_full(false)
  }

  tab.store(:unsent, "island", saved, is_heard: meeting != :unheard)
  tab
}

test "however a tab meets such a save, only a move or a founding puts it aside" {
  set_time_limit(120s)
  tab = meet(each(Meeting.all), "rubble")
  tab.click("Knossos")
  tab.click(role(:menuitemradio, "Knossos"))
  tab.focus(stage)
  press_all(tab, "m + - 7 right enter")
  tab.hide()
  tab.show()
  wait(2s)
  expect stored_island(tab) == "rubble" and put_aside(tab) is none and warns(tab)
  expect tab.screen().contains("Building will put them aside.")

  if each(true, false) { press_all(tab, "3 enter") } else { tab.click("Build your own") }
  expect stored_island(tab) != "rubble" and put_aside(tab) == "rubble" and not warns(tab)
}

test "a move that's made while the storage is full puts it aside once there's room" {
  set_time_limit(120s)
  tab = open_save("rubble")
  tab.set_storage_full(true)
  tab.click("Build your own")
  wait(1s)
  expect stored_island(tab) == "rubble"
  tab.set_storage_full(false)
  wait(1s)
  tab.reload()
  expect put_aside(tab) == "rubble" and tab.is_visible("Phaistos")
}

test "the painters work on meanwhile, and a founding saves their frescoes for every tab" {
  set_time_limit(120s)
  first = open_save("rubble")
  wait(7s)
  painted = tally(first)
  second = open_page()
  expect warns(second) and tally(second) != painted
  for label in ["Build your own", "Phaistos", "Knossos"] { first.click(label) }
  expect tally(second) == painted and not warns(second)
}
