import test_tabs { BrowserTab, wait }
import ./helpers {
  east, not_saved, open_empty_court, open_page, press_all, save_from_another_tab, saved_island,
  stored_island, tally,
}
import ./rules/commissions { Commission }
import ./rules/version { Work }

with test_tabs

test "two tabs build one palace, and neither loses the other's work" {
  set_time_limit(120s)
  first = open_empty_court()
  second = open_page()
  press_all(first, "right")
  press_all(second, "4 left left left left left")
  for tab in [first, second] { tab.press("enter") }
  wait(8s)
  second.reload()
  for tab in [first, second] { expect tally(tab) == "2 rooms, 2 frescoes, 0 jars" }
}

// The tab still shows a bare hall, though the newest save has its fresco and a ship.
fn open_stale_tab() -> BrowserTab {
  tab = open_empty_court()
  press_all(tab, "right enter")
  bare = stored_island(tab)
  wait(7s)
  painted = stored_island(tab)

  // The page that finished the fresco would put it back.
  tab.reload()
  tab.press("right")
  tab.store(:unsent, "island", bare)
  tab.store(:unsent, "island", painted, is_heard: false)
  expect tally(tab) == "1 room, 0 frescoes, 0 jars" and tab.is_visible("0 of 12 ships")
  tab
}

test "a tab that hasn't heard of a fresco can't take its room down" {
  set_time_limit(120s)
  tab = open_stale_tab()
  newest = stored_island(tab)
  press_all(tab, "7 enter")
  expect stored_island(tab) == newest
  expect tab.is_visible("A finished fresco is never erased, so this has to stay a room.")
}

test "a tab that hasn't heard of a fresco and a ship keeps them when it founds a palace" {
  set_time_limit(120s)
  tab = open_stale_tab()
  tab.click("Phaistos")
  tab.click("Found a new palace")
  tab.reload()
  tab.click("Malia")
  tab.click("Phaistos")
  expect tally(tab) == "1 room, 1 fresco, 0 jars" and tab.is_visible("1 of 12 ships")
}

fn announced(tab: BrowserTab) -> List<Commission> {
  screen = tab.screen()
  Commission.all.filter(commission => screen.contains("{commission.title} is earned."))
}

test "a tab that hasn't heard of a visit to Knossos doesn't announce its ships" {
  set_time_limit(120s)
  tab = open_empty_court()
  visiting = stored_island(tab).replace(`"shown":1`, `"shown":0`)
  tab.store(:unsent, "island", visiting, is_heard: false)
  press_all(tab, "right enter")
  expect announced(tab) == []
}

test "whatever a tab has missed, a move announces just the ships that its own palace gains" {
  set_time_limit(120s)
  tab = open_empty_court()
  press_all(tab, "right enter right enter right enter 6")
  var newest = saved_island(tab)
  match each(0..3) {
    0 => newest.found_palace(Work { tab: 0, number: 1 })
    1 => newest.visit(0)
    else => newest.apply(0, :step(:build(east(5, story: 4), :hall)))
  }

  save_from_another_tab(tab, newest, is_heard: false)
  tab.press("enter")
  expect announced(tab) == [:inner_room]
}

test "a fresco that's finished while the storage is full is saved once there's room" {
  set_time_limit(120s)
  tab = open_empty_court()
  press_all(tab, "right enter")
  tab.set_storage_full(true)
  wait(8s)
  expect tally(tab) == "1 room, 1 fresco, 0 jars" and tab.screen().contains(not_saved)
  tab.set_storage_full(false)
  wait(1s)
  expect not tab.screen().contains(not_saved)
  tab.reload()
  expect tally(tab) == "1 room, 1 fresco, 0 jars" and tab.is_visible("1 of 12 ships")
}

test "trying a save again doesn't bring back a notice that's been dismissed" {
  set_time_limit(120s)
  tab = open_empty_court()
  tab.set_storage_full(true)
  press_all(tab, "5 right enter")
  wait(1s)
  tab.click("Dismiss")
  wait(2s)
  expect not tab.screen().contains(not_saved)
}

test "the browser asks before a reload loses a room that couldn't be saved" {
  set_time_limit(120s)
  tab = open_empty_court()
  tab.set_storage_full(true)
  press_all(tab, "right enter")
  wait(1s)
  tab.click("Dismiss")
  tab.reload()
  expect tab.browser_messages() == ["Leave site?"]
}

type Shortage = absent | lasting | over | over_while_hidden

test "the browser asks before leaving exactly when that would lose something" {
  set_time_limit(120s)
  tab = open_empty_court()
  shortage = each(Shortage.all)
  tab.set_storage_full(shortage != :absent)
  press_all(tab, each("right", "right enter"))
  if shortage == :over_while_hidden { tab.hide() }
  tab.set_storage_full(shortage == :lasting)
  wait(1s)
  built = tally(tab)
  tab.reload()
  expect tab.browser_messages().has("Leave site?") == (tally(tab) != built)
}

// The painter comes at the next beat, which is up to half a second after the room is built.
test "a fresco takes six seconds, however many tabs show it" {
  set_time_limit(120s)
  tab = open_empty_court()
  others = List.filled_by(each(0, 1, 2), _ => open_page())
  press_all(tab, "right enter")
  wait(5900ms)
  expect tally(tab) == "1 room, 0 frescoes, 0 jars"
  wait(700ms)
  for shown in others + [tab] { expect tally(shown) == "1 room, 1 fresco, 0 jars" }
}

test "work goes on in another tab, when the one that kept time is closed" {
  set_time_limit(120s)
  (first, second) = (open_empty_court(), open_page())
  press_all(first, "right enter")
  wait(3s)
  first.close()
  wait(4s)
  expect tally(second) == "1 room, 1 fresco, 0 jars"
}

test "nobody works while the page is hidden, or in a palace that isn't on show" {
  set_time_limit(120s)
  tab = open_empty_court()
  press_all(tab, "right enter")
  tab.hide()
  wait(7s)
  tab.show()
  for label in ["Phaistos", "Knossos"] { tab.click(label) }
  wait(7s)
  for label in ["Knossos", "Phaistos"] { tab.click(label) }
  expect tally(tab) == "1 room, 0 frescoes, 0 jars"
  wait(7s)
  expect tally(tab) == "1 room, 1 fresco, 0 jars"
}
