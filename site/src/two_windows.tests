// A window hears of another's save a few milliseconds late, and may save over it meanwhile.
import test_tabs { BrowserTab, open_tab, wait }
import ./helpers {
  east, open_empty_court, open_page, press_all, save_from_another_tab, saved_island, saved_plan,
  stored_island, tally,
}
import ./rules/plan { Doors }
import ./rules/sketch { plan_from }

with test_tabs

test "a hall stays, though another window's painters saved before it had heard of that" {
  set_time_limit(120s)
  tab = open_empty_court()
  press_all(tab, "right enter")
  var behind = saved_island(tab)
  press_all(tab, "right enter")
  behind.apply(1, :work)
  save_from_another_tab(tab, behind)
  expect tally(tab) == "2 rooms, 0 frescoes, 0 jars"
  tab.reload()
  expect tally(tab) == "2 rooms, 0 frescoes, 0 jars"
}

// This window has a storage of its own, so it's as late as a test likes.
fn open_late_window(saved: Str) -> BrowserTab {
  late = open_tab("/", browser: "late")
  late.set_frame_rate(1)
  late.store(:unsent, "island", saved)
  late
}

type Doing = build | take_down | hang_doors | many_moves | visit | found

fn do(tab: BrowserTab, doing: Doing) {
  match doing {
    :build => press_all(tab, "right enter")
    :take_down => press_all(tab, "7 enter")
    :hang_doors => press_all(tab, "6 enter")
    :many_moves => press_all(tab, "3 enter 4 enter ".repeat(10))
    :visit => for label in ["Phaistos", "Knossos"] { tab.click(label) }
    :found => for label in ["Phaistos", "Found a new palace"] { tab.click(label) }
  }
}

test "whatever the player does, and for whatever reason an idle window saves over it, it stays" {
  set_time_limit(120s)
  tab = open_empty_court()
  press_all(tab, "right enter")
  idle = open_late_window(stored_island(tab))
  do(tab, each(Doing.all))
  done = saved_island(tab)

  // It saves a beat, or the work that it's been holding while the storage was full.
  idle.set_storage_full(each(false, true))
  wait(1s)
  idle.set_storage_full(false)
  wait(500ms)
  tab.hide()
  tab.store(:unsent, "island", stored_island(idle))

  now = saved_island(tab)
  expect now.shown == done.shown
  expect now.palaces.map(palace => copy palace.plan())
    == done.palaces.map(palace => copy palace.plan())
}

test "two windows that find room at the same moment both keep their work" {
  set_time_limit(120s)
  tab = open_empty_court()
  late = open_late_window(stored_island(tab))
  for window in [tab, late] { window.set_storage_full(true) }
  press_all(tab, "2 right enter")
  press_all(late, "4 right enter")
  wait(7s)
  for window in [tab, late] { window.set_storage_full(false) }
  wait(500ms)
  tab.store(:unsent, "island", stored_island(late))
  expect saved_island(tab).palaces[1..].map(palace => palace.frescoes.values()) == [[9], [8]]
}

// The tab has finished and saved a hall's fresco, and the late window still has the hall bare.
fn paint_ahead_of_a_late_window() -> (BrowserTab, BrowserTab) {
  tab = open_empty_court()
  tab.set_frame_rate(1)
  press_all(tab, "right enter")
  bare = stored_island(tab)
  wait(7s)
  expect tally(tab) == "1 room, 1 fresco, 0 jars" and tab.is_visible("1 of 12 ships")
  (tab, open_late_window(bare))
}

test "a fresco and its ship are kept as a further palace, if a late window takes the room down" {
  set_time_limit(120s)
  (tab, late) = paint_ahead_of_a_late_window()
  press_all(late, "7 right enter")
  tab.store(:unsent, "island", stored_island(late))
  expect tab.is_visible("Another tab saved first, so this tab's Phaistos is kept as Malia.")
  for _ in 0..2 {
    expect tally(tab) == "0 rooms, 0 frescoes, 0 jars" and tab.is_visible("0 of 12 ships")
    for label in ["Phaistos", "Malia"] { tab.click(label) }
    expect tally(tab) == "1 room, 1 fresco, 0 jars" and tab.is_visible("1 of 12 ships")
    for label in ["Malia", "Phaistos"] { tab.click(label) }
    tab.reload()
  }
}

test "a fresco and its ship come back at once, if a late window builds beside them" {
  set_time_limit(120s)
  (tab, late) = paint_ahead_of_a_late_window()
  press_all(late, "5 right left left left left enter")
  tab.store(:unsent, "island", stored_island(late))
  expect tally(tab) == "1 room, 1 fresco, 0 jars" and tab.is_visible("1 of 12 ships")
  saved = saved_island(tab)
  expect saved.palaces.size == 2 and saved.palaces[1].plan() == plan_from("W . . . H")
  expect saved.palaces[1].frescoes.size == 1 and saved.ships(1) == [:first_light]
}

test "two hundred moves in one of two windows all stay" {
  set_time_limit(10m)
  (tab, idle) = (open_empty_court(), open_page())

  // Small windows are quicker to draw.
  for window in [tab, idle] {
    window.set_frame_rate(1)
    window.resize(240, 600)
  }

  // Each turn of these doors lets light into a storeroom or shuts it out, so someone always has
  // work.
  press_all(tab, "3 right enter up enter down 6")
  for move in 0..200 {
    tab.press("enter")
    wait(Duration.from_ms(move * 37 % 150))
    doors = saved_plan(idle).doors.get(east(0))
    expect doors == [some(Doors.open), some(Doors.shut), none][move % 3]
  }

  expect tally(idle) == tally(tab) and saved_island(idle).palaces.size == 2
}
