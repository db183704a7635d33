// What becomes of a save that the page can't read.
import test_tabs { BrowserTab, wait }
import ./helpers { open_page, press_all, readout, stored_island }

with test_tabs

fn open_save(saved: Str) -> BrowserTab {
  tab = open_page()
  tab.store(:unsent, "island", saved)
  tab.reload()
  tab.set_frame_rate(1)
  wait(1s)
  tab
}

fn put_aside(tab: BrowserTab) -> Text? { tab.stored(:unsent, "island.unread") }
fn warns(tab: BrowserTab) -> Bool { tab.screen().contains("Your saved palaces couldn't be read") }

test "a save that can't be read stays until a palace is founded" {
  set_time_limit(120s)
  tab = open_save("not a palace")
  tab.press("right")
  expect readout(tab)[0] == "Hall: light 7, bright"
  tab.click("Light map")
  press_all(tab, "7 up up enter")
  expect tab.is_visible("A finished fresco is never erased, so this has to stay a room.")
  wait(1m)
  tab.reload()
  expect stored_island(tab) == "not a palace" and put_aside(tab) is none and warns(tab)

  tab.click("Build your own")
  expect put_aside(tab) == "not a palace" and not warns(tab)
  tab.reload()
  expect tab.is_visible("Phaistos") and not warns(tab) and tab.browser_messages() == []
}
