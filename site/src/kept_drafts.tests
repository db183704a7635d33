// What becomes of a draft after a reload, in other tabs, and when the storage lets it down.
import json
import test_tabs { BrowserTab, wait }
import ./helpers {
  at, draft_on_empty_court, east, forecast, lights, open_empty_court, open_page, palaces_in_menu,
  readout, ready, save_from_another_tab, saved_island, stored_drafts, stored_island, tally, verdict,
  west,
}
import ./rules/draft { Draft }
import ./rules/island { Island }
import ./rules/portfolio { Kept }
import ./rules/sketch { plan_from }

with test_tabs

const out_of_date =
  "Another tab has changed this palace, so the draft can only be looked at or discarded."

fn reload(tab: BrowserTab) {
  tab.reload()
  tab.set_frame_rate(4)
  wait(250ms)
}

fn has_draft(tab: BrowserTab) -> Bool { tab.is_visible("Build it") }
fn warns(tab: BrowserTab) -> Bool { tab.screen().contains("Your draft couldn't be kept") }

// A hall beside the court, and a draft of another beyond it.
fn draft_second_hall() -> BrowserTab {
  tab = open_empty_court()
  at(tab, "Hall", east(1))
  tab.click("Draft")
  at(tab, "Hall", east(2))
  tab
}

test "a draft outlasts a visit and a reload, but not another tab's move" {
  set_time_limit(120s)
  first = draft_second_hall()
  for label in ["Phaistos", "Knossos"] { first.click(label) }
  expect not has_draft(first)
  for label in ["Knossos", "Phaistos"] { first.click(label) }
  expect first.is_enabled("Undo")
  reload(first)
  expect has_draft(first) and lights(first, [east(2)]) == [6]

  second = open_page()
  expect tally(second).starts_with("1 room,") and not has_draft(second)
  at(second, "Porch", west(1))
  expect first.is_disabled("Build it") and verdict(first) == out_of_date
  at(first, "Hall", east(3))
  expect readout(first)[1] == out_of_date and lights(first, [east(2), east(3)]) == [6, none]

  for label in ["Discard", "Discard the draft"] { first.click(label) }
  for tab in [first, second] {
    expect lights(tab, [west(1), east(1), east(2)]) == [9, 8, none]
  }

  reload(first)
  expect not has_draft(first)
}

test "a draft can go on, once another tab has changed the palace back" {
  set_time_limit(120s)
  first = draft_on_empty_court()
  at(first, "Hall", east(1))
  second = open_page()
  at(second, "Light well", east(1))
  expect verdict(first) == out_of_date
  expect first.is_disabled("Undo") and first.is_disabled("Build it")
  at(second, "Take down", east(1))
  expect verdict(first) == ready and first.is_enabled("Undo") and first.is_enabled("Build it")
  first.click("Build it")
  for tab in [first, second] { expect tally(tab).starts_with("1 room,") }
}

test "founding a palace goes to an empty court, even one that has a draft" {
  set_time_limit(120s)
  tab = draft_on_empty_court()
  at(tab, "Hall", east(1))
  for label in ["Phaistos", "Knossos", "Knossos", "Found a new palace"] { tab.click(label) }
  expect tally(tab) == "0 rooms, 0 frescoes, 0 jars"
  expect forecast(tab).starts_with("Draft: 1 bright, 0 dim and 0 dark.")
  expect palaces_in_menu(tab, "Phaistos") == ["Knossos", "Phaistos"]
}

test "a save that can't be read is left alone until a draft is built" {
  set_time_limit(120s)
  tab = open_page()
  tab.store(:unsent, "island", "not a palace")
  reload(tab)
  tab.set_frame_rate(1)
  tab.click("Draft")
  at(tab, "Porch", west(7, story: 2))
  wait(1m)
  expect stored_island(tab) == "not a palace" and tab.stored(:unsent, "island.unread") is none
  tab.click("Build it")
  expect tab.stored(:unsent, "island.unread") == "not a palace"
  tab.reload()
  expect tally(tab).starts_with("44 rooms,") and not has_draft(tab)
}

test "two tabs draft apart, and only the first to build gets its way" {
  set_time_limit(120s)
  (first, second) = (draft_on_empty_court(), open_page())
  second.click("Draft")
  at(first, "Hall", east(1))
  at(second, "Porch", east(1))
  for tab in [first, second] { reload(tab) }
  expect lights(first, [east(1)]) == [8] and lights(second, [east(1)]) == [9]
  second.click("Build it")
  expect verdict(first) == out_of_date and tally(first) == tally(second)
}

test "Build it goes by the newest save, even one that the tab hasn't heard of" {
  set_time_limit(120s)
  tab = open_empty_court()
  at(tab, "Hall", east(1))
  tab.click("Draft")
  at(tab, "Light well", east(1))
  var newest = saved_island(tab)
  has_moved = each(true, false)
  if has_moved { newest.apply(1, :step(:build(west(1), :porch))) }
  for _ in 0..13 { newest.apply(1, :work) }
  save_from_another_tab(tab, newest, is_heard: false)
  tab.click("Build it")
  expect stored_island(tab) == json.encode(newest)
  expect verdict(tab).starts_with(if has_moved { "Another tab" } else { "A fresco" })
}

test "each palace has its own draft, and another tab's visit doesn't mix them up" {
  set_time_limit(120s)
  tab = draft_second_hall()
  for label in ["Phaistos", "Knossos", "Draft"] { tab.click(label) }
  at(tab, "Porch", west(7, story: 2))
  var newest = saved_island(tab)
  newest.visit(1)
  is_built = each(true, false)
  if not is_built { tab.click("Discard") }
  save_from_another_tab(tab, newest, is_heard: not is_built)
  tab.click(if is_built { "Build it" } else { "Discard the draft" })
  expect forecast(tab).starts_with("Draft: 2 bright") and tally(tab).starts_with("1 room,")
  for label in ["Phaistos", "Knossos"] { tab.click(label) }
  expect not has_draft(tab) and tally(tab).starts_with(if is_built { "44" } else { "43" })
}

test "a draft goes with its palace, when that's kept as a further one" {
  set_time_limit(120s)
  (first, second) = (open_empty_court(), open_page())
  first.set_storage_full(true)
  at(second, "Porch", east(1))
  second.click("Draft")
  at(second, "Hall", east(2))
  first.set_storage_full(false)
  at(first, "Hall", east(1))

  // The merge comes with the next beat, or with Build it itself.
  if each(true, false) {
    wait(1s)
    expect second.is_visible("Your draft of Phaistos has gone with it to Malia.")
    reload(second)
  }

  second.click("Build it")
  palaces = saved_island(second).palaces[1..]
  expect palaces.map(palace => palace.plan().pieces.values()) == [[:hall], [:porch, :hall]]
  expect not has_draft(second) and second.stored(:session, "drafts") is none
}

test "the page says while a draft can't be kept, and keeps it once there's room" {
  set_time_limit(120s)
  tab = draft_on_empty_court()
  tab.set_storage_full(true)
  at(tab, "Hall", east(1))
  wait(1s)
  expect warns(tab) and lights(tab, [east(1)]) == [8]
  finds_room = each(true, false)
  tab.set_storage_full(not finds_room)
  wait(1s)
  expect warns(tab) == not finds_room
  reload(tab)
  expect tab.browser_messages().has("Leave site?") == not finds_room
  expect lights(tab, [east(1)]) == [if finds_room { 8 } else { none }]
}

test "a draft that's discarded while the storage is full doesn't come back" {
  set_time_limit(120s)
  tab = draft_on_empty_court()
  tab.set_storage_full(true)
  at(tab, "Hall", east(1))
  for label in ["Discard", "Discard the draft"] { tab.click(label) }
  expect not warns(tab)
  reload(tab)
  expect not has_draft(tab) and tab.browser_messages() == []
}

test "a kept draft that the masons would refuse isn't read, and the page says so" {
  set_time_limit(120s)
  tab = draft_second_hall()
  kept = tab.stored(:session, "drafts") else panic("nothing was kept")
  expect kept.contains(`"column":12`)
  tab.store(:session, "drafts", kept.replace(`"column":12`, `"column":14`))
  reload(tab)
  expect not has_draft(tab) and tab.is_visible("This tab's drafts couldn't be read.")
}

// As another page in the tab's history would, while this one slept.
fn draft_in_another_page(tab: BrowserTab, index: Size, draft: Draft) {
  var drafts = stored_drafts(tab)
  drafts[index] = draft
  tab.store(:session, "drafts", json.encode(Kept { drafts }), is_heard: false)
}

test "steps that couldn't be kept stay, beside another page's newer draft of another palace" {
  set_time_limit(120s)
  tab = draft_on_empty_court()
  tab.set_storage_full(true)
  at(tab, "Hall", east(1))
  tab.set_storage_full(false)
  newer = Draft { start: Island().palaces[0].plan(), plan: plan_from(". . . P") }
  draft_in_another_page(tab, 0, newer)
  wait(1s)
  expect stored_drafts(tab)[0] == newer and stored_drafts(tab)[1].plan == plan_from(". . . H")
}

test "another page's newer draft stays with the save's palace, when this page's is kept apart" {
  set_time_limit(120s)
  tab = open_empty_court()
  var newest = saved_island(tab)
  tab.set_storage_full(true)
  at(tab, "Porch", east(1))
  tab.click("Draft")
  tab.set_storage_full(false)
  newest.apply(1, :step(:build(east(1), :well)))
  save_from_another_tab(tab, newest, is_heard: false)
  newer = Draft { start: plan_from(". . . W"), plan: plan_from(". . . W H") }
  draft_in_another_page(tab, 1, newer)
  tab.press("shift+b")
  wait(1s)
  expect tab.screen().contains("kept as Malia")
  expect stored_drafts(tab).keys() == [1] and stored_drafts(tab)[1] == newer
}
