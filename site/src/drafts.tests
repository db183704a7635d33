// Drafting, undoing, building and discarding, within one opening of the page.
import test_tabs { css, open_tab, role, wait }
import ./helpers {
  at, draft_on_empty_court, east, forecast, lights, open_empty_court, press_all, readout, ready,
  saved_island, saved_palace, stored_island, tally, verdict, without_beats,
}

with test_tabs

test "a drafted wing waits on paper, and is then painted in its finished light" {
  set_time_limit(120s)
  tab = draft_on_empty_court()
  saved = stored_island(tab)
  for story in 0..2 {
    for index, tool in ["Hall", "Light well", "Hall"] {
      at(tab, tool, east(index + 1, story: story))
    }
  }

  expect lights(tab, [east(1), east(3)]) == [7, 7]
    and lights(tab, [east(1, story: 1), east(3, story: 1)]) == [8, 8]
  expect forecast(tab) == "Draft: 4 bright, 0 dim and 0 dark. 0 frescoes would lose bright light."
  tab.set_frame_rate(1)
  wait(1m)
  expect tally(tab) == "0 rooms, 0 frescoes, 0 jars" and tab.is_visible("0 of 12 ships")
  expect stored_island(tab) == saved and verdict(tab) == ready

  tab.click("Build it")
  expect tally(tab) == "4 rooms, 0 frescoes, 0 jars" and not tab.is_visible("Build it")
  expect tab.is_visible("A Piece of the Sky is earned. A ship sails in.")
  wait(1100ms)
  expect saved_palace(tab).painters.keys() == [east(1, story: 1), east(3, story: 1)]
  wait(15s)
  expect saved_palace(tab).frescoes.values() == [8, 8, 7, 7]
}

test "the steps on the way cost no jars, and earn no ship" {
  set_time_limit(120s)
  tab = open_empty_court()
  for index, tool in ["Hall", "Hall", "Hall", "Storeroom"] { at(tab, tool, east(index + 1)) }
  at(tab, "Storeroom", east(4, story: 1))
  wait(8s)
  expect tally(tab) == "5 rooms, 2 frescoes, 9 jars" and tab.is_visible("2 of 12 ships")

  tab.click("Draft")
  at(tab, "Doors", east(0))
  expect lights(tab, [east(1), east(2), east(3)]) == [9, 7, 5]
  wait(1s)
  at(tab, "Doors", east(0))
  expect lights(tab, [east(1), east(2), east(3)]) == [4, 4, 4]
  expect forecast(tab) == "Draft: 0 bright, 4 dim and 1 dark. 2 frescoes would lose bright light."
  for tool in ["Hall", "Storeroom"] { at(tab, tool, east(4)) }
  tab.click("Build it")
  expect tally(tab) == "5 rooms, 2 frescoes, 9 jars" and tab.is_visible("2 of 12 ships")
  expect lights(tab, [east(1), east(2), east(3)]) == [4, 4, 4] and not tab.is_visible("Build it")
  expect saved_island(tab).ships(1) == [:first_light, :oil_store]
}

test "Undo and Redo go through the accepted steps, and a new step ends Redo" {
  set_time_limit(120s)
  tab = draft_on_empty_court()
  for spot in [east(1), east(2), east(5)] { at(tab, "Hall", spot) }
  expect tab.is_visible("Build next to the palace on the ground, or on top of it.")
  at(tab, "Porch", east(1, story: 1))
  for _ in 0..2 { tab.click("Undo") }
  expect lights(tab, [east(1), east(2)]) == [8, none] and lights(tab, [east(1, story: 1)]) == [none]
  tab.click("Redo")
  expect lights(tab, [east(1), east(2)]) == [8, 6] and tab.is_enabled("Redo")
  at(tab, "Light well", east(3))
  expect tab.is_disabled("Redo")
  for _ in 0..3 { tab.click("Undo") }
  expect lights(tab, [east(1)]) == [none]
    and tab.is_disabled("Undo")
    and tab.is_disabled("Build it")
  expect verdict(tab) == "The draft is the same as the palace, so there's nothing to build."
  tab.click("Discard")
  expect tab.count(role(:dialog)) == 0 and not tab.is_visible("Build it")
}

test "a draft may hang doors that the oil doesn't pay for, but can't be built with them" {
  set_time_limit(120s)
  tab = draft_on_empty_court()
  for distance in 1..=3 { at(tab, "Hall", east(distance)) }
  for distance in 0..3 { at(tab, "Doors", east(distance)) }
  expect lights(tab, [east(1), east(2), east(3)]) == [9, 8, 7] and tab.is_visible("1 short")
  expect verdict(tab) == "It's 1 set of doors short. Remove some, or store more oil."
  expect tab.is_disabled("Build it") and tally(tab) == "0 rooms, 0 frescoes, 0 jars"
  tab.click("Undo")
  expect lights(tab, [east(1), east(2), east(3)]) == [9, 8, 6]
  tab.click("Build it")
  expect tally(tab) == "3 rooms, 0 frescoes, 0 jars" and tab.is_visible("0 left")
  expect tab.is_visible("The Inner Room is earned. A ship sails in.")
}

test "a fresco that's finished under a drafted well has to be given a room again" {
  set_time_limit(120s)
  tab = open_empty_court()
  at(tab, "Hall", east(1))
  tab.click("Draft")
  at(tab, "Light well", east(1))
  at(tab, "Hall", east(2))
  expect verdict(tab) == ready
  wait(7s)
  expect tally(tab) == "1 room, 1 fresco, 0 jars" and tab.is_disabled("Build it")
  expect verdict(tab).starts_with("A fresco has since been finished")
  at(tab, "Hall", east(3))
  expect forecast(tab) == "Draft: 2 bright, 0 dim and 0 dark. 1 fresco would lose bright light."
  at(tab, "Porch", east(1))
  tab.click("Build it")
  expect tally(tab) == "3 rooms, 1 fresco, 0 jars"
    and lights(tab, [east(3), east(2), east(1)]) == [5, 7, 9]
  expect readout(tab)[2] == "A fresco of the bull-leapers, painted in light 8."
}

test "Discard asks before it throws a change away" {
  set_time_limit(120s)
  tab = draft_on_empty_court()
  at(tab, "Hall", east(1))
  tab.click("Discard")
  expect tab.is_visible("Discard your draft of Phaistos?")
  tab.click("Keep it")
  expect lights(tab, [east(1)]) == [8]
  for label in ["Discard", "Discard the draft"] { tab.click(label) }
  expect lights(tab, [east(1)]) == [none] and not tab.is_visible("Build it")
  tab.click("Draft")
  expect tab.is_disabled("Undo") and tab.is_disabled("Redo")
}

test "a step that's been undone isn't previewed, as if it were still there" {
  set_time_limit(120s)
  tab = draft_on_empty_court()
  for _ in 0..2 { at(tab, "Hall", east(1)) }
  tab.press_in("Undo", "enter")
  expect readout(tab)[0] == "Hall" and tab.count(css(".readout small")) == 0
}

test "the real palace works on beat for beat, just as it does in a browser with no draft" {
  set_time_limit(120s)
  (tab, plain) = (open_tab("/"), open_tab("/", browser: "plain"))
  for window in [tab, plain] {
    window.set_frame_rate(1)
    window.resize(480, 600)
  }

  wait(1s)
  first = tally(tab)

  // This shuts light out of the east wing, and lets it into the storerooms.
  press_all(tab, "d 6 right enter")
  for keys in ["right right enter", "control+z", "right enter enter", "5 left up up up enter"] {
    press_all(tab, keys)
    wait(3s)
    expect without_beats(stored_island(tab)) == without_beats(stored_island(plain))
    expect tally(tab) == tally(plain)
  }

  expect tally(tab) != first and tab.is_enabled("Undo")
}
