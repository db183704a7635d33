// Mirroring a wing, in a draft and outside one, and what can stand in a mirror's way.
import test_tabs { BrowserTab, css, wait }
import ./helpers {
  at, draft_on_empty_court, east, forecast, lights, open_empty_court, open_page, readout,
  save_from_another_tab, saved_plan, stored_island, tally, west,
}
import ./rules/island { Island }
import ./rules/palace { Palace }
import ./rules/sketch { plan_from }

with test_tabs

const wings_match = "The wings already match."
const question = "Replace the west wing of Phaistos?"

fn choose(tab: BrowserTab, choice: Str = "Copy east to west") {
  for label in ["Mirror", choice] { tab.click(label) }
}

fn is_asking(tab: BrowserTab) -> Bool { tab.count(css("dialog")) > 0 }

test "an empty wing is filled without asking, and then painted in its own time" {
  set_time_limit(120s)
  tab = draft_on_empty_court()
  for story in 0..2 {
    for index, tool in ["Hall", "Light well", "Hall"] {
      at(tab, tool, east(index + 1, story: story))
    }
  }

  tab.click("Build it")
  tab.set_frame_rate(1)
  wait(15s)
  expect tally(tab) == "4 rooms, 4 frescoes, 0 jars"
  choose(tab)
  expect not is_asking(tab) and tally(tab) == "8 rooms, 4 frescoes, 0 jars"
  expect lights(tab, [west(1), west(3)]) == [7, 7]
  expect lights(tab, [west(1, story: 1), west(3, story: 1)]) == [8, 8]
  wait(30s)
  expect tally(tab) == "8 rooms, 8 frescoes, 0 jars"
  for way in ["east to west", "west to east"] {
    choose(tab, "Copy {way}")
    expect not is_asking(tab) and readout(tab) == ["Can't copy {way}", wings_match]
  }
}

test "an empty court's wings already match, which is said until the player goes on" {
  set_time_limit(120s)
  tab = if each(true, false) { open_empty_court() } else { draft_on_empty_court() }
  for (choice, key) in [("Copy east to west", "right"), ("Copy west to east", "1")] {
    choose(tab, choice)
    wait(1s)
    expect not is_asking(tab) and tab.is_visible(wings_match)
    tab.press(key)
    expect not tab.is_visible(wings_match)
  }
}

test "shut doors are copied, and paid for" {
  set_time_limit(120s)
  tab = open_empty_court()
  for distance in 1..=3 { at(tab, "Hall", west(distance)) }
  for _ in 0..2 { at(tab, "Doors", west(2)) }
  choose(tab, "Copy west to east")
  expect lights(tab, [east(1), east(2), east(3)]) == [8, 4, 4] and tab.is_visible("0 left")
  expect saved_plan(tab) == plan_from("H H|H . . . H|H H")
}

test "doors onto the court are copied, and a reload and a second tab show the new wing" {
  set_time_limit(120s)
  tab = open_empty_court()
  for distance in 1..=3 { at(tab, "Hall", east(distance)) }
  at(tab, "Doors", east(0))
  choose(tab)
  cells = [west(1), west(2), west(3)]
  expect saved_plan(tab) == plan_from("H H H/. . ./H H H") and lights(tab, cells) == [9, 7, 5]
  tab.reload()
  for window in [tab, open_page()] { expect lights(window, cells) == [9, 7, 5] }
}

test "a wing that isn't empty only gives way after a yes, and its ship stays" {
  set_time_limit(120s)
  tab = draft_on_empty_court()
  for distance in 1..=2 {
    for story in 0..3 { at(tab, "Storeroom", west(distance, story: story)) }
    at(tab, "Hall", east(distance))
  }

  tab.click("Build it")
  wait(8s)
  expect tally(tab) == "8 rooms, 2 frescoes, 27 jars" and tab.is_visible("2 of 12 ships")
  choose(tab)
  expect is_asking(tab) and tab.is_visible(question)
  tab.click("Keep it")
  expect tally(tab) == "8 rooms, 2 frescoes, 27 jars"
  choose(tab)
  tab.click("Replace it")
  expect tally(tab) == "4 rooms, 2 frescoes, 0 jars" and tab.is_visible("2 of 12 ships")
  expect saved_plan(tab) == plan_from("H H . . . H H") and lights(tab, [west(1), west(2)]) == [8, 6]
}

test "a mirror earns its ship at once" {
  set_time_limit(120s)
  tab = open_empty_court()
  for story in 0..2 { at(tab, "Porch", east(1, story: story)) }
  choose(tab)
  expect tab.is_visible("The Grandstand is earned. A ship sails in.")
}

test "in a draft it's one step, which doesn't ask and outlasts a reload" {
  set_time_limit(120s)
  tab = draft_on_empty_court()
  for index, tool in ["Porch", "Hall", "Storeroom"] { at(tab, tool, east(index + 1)) }
  at(tab, "Light well", west(1))
  choose(tab)
  cells = [west(1), west(2), west(3)]
  expect not is_asking(tab) and lights(tab, cells) == [9, 7, 4]
  expect forecast(tab).starts_with("Draft: 4 bright, 2 dim and 0 dark.")
  expect tally(tab) == "0 rooms, 0 frescoes, 0 jars"
  tab.click("Undo")
  expect lights(tab, cells[1..]) == [none, none] and lights(tab, [west(1)]) == [10]
  expect readout(tab)[0].starts_with("Light well")
  if each(true, false) {
    tab.click("Redo")
  } else {
    choose(tab)
    tab.reload()
  }

  tab.click("Build it")
  expect tally(tab) == "6 rooms, 0 frescoes, 0 jars"
}

test "a fresco that would lose its room stops a mirror, in a draft or outside one, with no question" {
  set_time_limit(120s)
  tab = open_empty_court()
  at(tab, "Hall", west(1))
  at(tab, "Light well", east(1))
  wait(7s)
  if each(true, false) { tab.click("Draft") }
  choose(tab)
  expect readout(tab)[1]
    == "A fresco in the west wing would lose its room, and frescoes are never erased."
  expect not is_asking(tab) and lights(tab, [west(1)]) == [8]
}

test "doors that the oil doesn't pay for stop a mirror, but not in a draft" {
  set_time_limit(120s)
  tab = open_empty_court()
  for spot in [east(1), east(2)] { at(tab, "Hall", spot) }
  for spot in [east(0), east(1)] { at(tab, "Doors", spot) }
  at(tab, "Hall", west(1))
  choose(tab)

  // The painters' beats don't take the reason away.
  wait(2s)
  expect readout(tab)[1] == "It's 2 sets of doors short. Remove some, or store more oil."
  expect not is_asking(tab) and saved_plan(tab) == plan_from("H . . ./H/H")
  tab.click("Draft")
  choose(tab)
  expect lights(tab, [west(1), west(2)]) == [9, 8] and tab.is_visible("2 short")
}

test "a fresco that's finished while the question is open stops the mirror" {
  set_time_limit(120s)
  tab = open_empty_court()
  at(tab, "Hall", west(1))
  choose(tab)
  expect tab.screen().contains("It will all be taken down, since the east wing is empty.")
  wait(7s)
  tab.click("Replace it")
  expect tally(tab) == "1 room, 1 fresco, 0 jars"
  expect tab.screen().contains("Not mirrored. A fresco in the west wing would lose its room")
}

test "a yes doesn't cover what another tab has built or put on show since the question" {
  set_time_limit(120s)
  tab = open_empty_court()
  at(tab, "Light well", west(1))
  other = open_page()
  choose(tab)

  // The new palace has the very plan that was asked about.
  if each(true, false) {
    for label in ["Phaistos", "Found a new palace"] { other.click(label) }
    at(other, "Light well", west(1))
  } else {
    at(other, "Light well", west(2))
  }

  saved = stored_island(other)
  tab.click("Replace it")
  expect tab.is_visible("Not mirrored. Another tab has just changed what's on show.")
  expect stored_island(tab) == saved
}

test "a draft that's out of date isn't mirrored" {
  set_time_limit(120s)
  tab = draft_on_empty_court()
  at(tab, "Hall", east(1))
  at(open_page(), "Light well", east(1))
  choose(tab)
  expect readout(tab)[1].starts_with("Another tab has changed this palace")
  expect lights(tab, [west(1), east(1)]) == [none, 8]
}

test "the largest wing, with doors in every doorway, replaces another that's as large" {
  set_time_limit(120s)
  stories = "S S S S S S S . . . S|S|S|S|S|S|S\n".repeat(5)
  var palace = Palace(plan_from(stories + "S S S S S S S . . .|S|S|S|S|S|S|S"))
  for _ in 0..9 { palace.apply(:work) }
  var island = Island()
  island.take_in(1, palace, [], island.identity(1))
  island.visit(1)
  tab = open_page()
  save_from_another_tab(tab, island)
  is_drafting = each(true, false)
  if is_drafting { tab.click("Draft") }
  choose(tab)
  tab.click(if is_drafting { "Build it" } else { "Replace it" })
  mirrored = "S|S|S|S|S|S|S . . . S|S|S|S|S|S|S\n".repeat(5) + "S|S|S|S|S|S|S|. . .|S|S|S|S|S|S|S"
  expect saved_plan(tab) == plan_from(mirrored) and tally(tab) == "84 rooms, 0 frescoes, 630 jars"
}
