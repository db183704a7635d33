// What becomes of the work that several tabs do while the storage is full.
import test_tabs { BrowserTab, wait }
import ./helpers {
  at, east, not_saved, open_empty_court, open_page, palaces_in_menu, press_all, saved_island,
  saved_plan, tally, verdict, west,
}
import ./rules/sketch { plan_from }

with test_tabs

// Each saved palace after Knossos, as its rooms from west to east with the light of their frescoes,
// and whether it has the ship for its first.
fn saved_palaces(tab: BrowserTab) -> List<Text> {
  island = saved_island(tab)
  var descriptions = List<Text>()
  for index in 1..island.palaces.size {
    palace = island.palaces[index]
    var parts = List<Text>()
    for spot in palace.plan().rooms().sorted_by(room => room.column) {
      piece = palace.plan().pieces.get(spot) else panic("a room is a piece")
      parts.push("{piece.name} {palace.frescoes.get(spot).map(light => "{light}") else "bare"}")
    }

    if island.has_earned(index, :first_light) { parts.push("ship") }
    descriptions.push(parts.join(", "))
  }

  descriptions
}

test "a second hall and its fresco are saved, though an idle tab found room first" {
  set_time_limit(120s)
  first = open_empty_court()
  press_all(first, "right enter")
  first.hide()
  second = open_page()
  second.set_storage_full(true)
  press_all(second, "2 right right enter")
  wait(8s)
  expect tally(second) == "2 rooms, 2 frescoes, 0 jars" and second.screen().contains(not_saved)

  second.hide()
  first.show()
  first.set_storage_full(false)
  wait(each(1s, 8s))
  first.hide()
  second.show()
  wait(2s)
  expect not second.screen().contains(not_saved)
  second.reload()
  expect saved_palaces(second) == ["hall 8, hall 6, ship"]
  expect tally(second) == "2 rooms, 2 frescoes, 0 jars" and second.is_visible("1 of 12 ships")
}

// Frees the storage, and shows the tabs one at a time, so that they find room in this order.
fn find_room(tabs: [BrowserTab]) {
  for tab in tabs { tab.hide() }
  tabs[0].set_storage_full(false)
  for tab in tabs {
    tab.show()
    wait(2s)
    expect not tab.screen().contains(not_saved)
  }
}

// What a tab does beside a hall that's still being painted, and the palace that it then has.
table Deed   | keys: Str             | outcome: Str {
  nothing    | ""                    | "hall 8, ship"
  add_hall   | "2 right right enter" | "hall 8, hall 6, ship"
  make_porch | "4 right enter"       | "porch 9, ship"
}

test "whatever two tabs do, and whichever finds room first, the work of each is saved once" {
  set_time_limit(120s)
  first = open_empty_court()
  press_all(first, "right enter")
  first.reload()
  second = open_page()
  for tab in [first, second] { tab.set_frame_rate(1) }
  second.set_storage_full(true)
  deeds = [each(Deed.all), each(Deed.all)]
  press_all(first, deeds[0].keys)
  press_all(second, deeds[1].keys)
  wait(8s)
  find_room([first, second])

  // The palace with two halls has all that the one with a single hall has.
  needed = deeds.filter(deed => deed != :nothing or not deeds.has(:add_hall))
  saved = saved_palaces(first)
  expect saved.size == Set.of(needed).size and needed.all(deed => saved.has(deed.outcome))
  expect second.screen().contains("kept as Malia") == (saved.size == 2)
  expect tally(first) == tally(second)
}

test "a hall and a porch in the same cell are kept as two palaces, and no more come later" {
  set_time_limit(120s)
  tabs = [open_empty_court(), open_page()]
  for tab in tabs { tab.set_frame_rate(1) }
  tabs[0].set_storage_full(true)
  press_all(tabs[0], "2 right enter")
  press_all(tabs[1], "4 right enter")
  wait(8s)
  winner = each(0, 1)
  find_room([tabs[winner], tabs[1 - winner]])
  for pause in [0s, 1m] {
    wait(pause)
    for tab in tabs { tab.reload() }
    expect saved_palaces(tabs[0]).sorted() == ["hall 8, ship", "porch 9, ship"]
  }
}

test "two windows that finish the same fresco add no palace" {
  set_time_limit(120s)
  tabs = [open_empty_court(), open_page()]
  press_all(tabs[0], "right enter")
  tabs[0].set_storage_full(true)
  wait(8s)
  for tab in tabs { expect tab.screen().contains(not_saved) }
  tabs[0].set_storage_full(false)
  wait(2s)
  for tab in tabs {
    expect tally(tab) == "1 room, 1 fresco, 0 jars" and not tab.screen().contains(not_saved)
  }

  expect saved_palaces(tabs[0]) == ["hall 8, ship"]
}

test "a move that's made as room is found goes to the tab's own palace, wherever that's kept" {
  set_time_limit(120s)
  (first, second) = (open_empty_court(), open_page())
  first.set_storage_full(true)
  press_all(second, "4 right enter")
  first.set_storage_full(false)
  press_all(first, "right enter")
  press_all(second, "right enter")
  expect saved_palaces(second) == ["hall bare", "porch bare, porch bare"]
  expect second.is_visible("Another tab saved first, so this tab's Phaistos is kept as Malia.")
}

test "a visit that couldn't be saved gives way to another tab's, and adds no palace" {
  set_time_limit(120s)
  first = open_empty_court()
  at(first, "Light well", east(1))
  for label in ["Phaistos", "Found a new palace"] { first.click(label) }
  second = open_page()
  first.set_storage_full(true)
  for label in ["Malia", "Knossos"] { first.click(label) }
  first.hide()
  second.set_storage_full(false)
  for label in ["Malia", "Phaistos"] { second.click(label) }
  first.show()
  wait(2s)
  for tab in [first, second] {
    expect palaces_in_menu(tab, "Phaistos") == ["Knossos", "Phaistos", "Malia"]
    expect not tab.screen().contains("kept as")
  }
}

fn switch(from: BrowserTab, to: BrowserTab) {
  from.hide()
  to.show()
  wait(1s)
}

// The rooms, frescoes, jars and ships of each saved palace after Knossos.
fn saved_counts(tab: BrowserTab) -> List<(Int, Int, Int, Int)> {
  island = saved_island(tab)
  List.filled_by(island.palaces.size - 1, before => {
    (palace, ships) = (island.palaces[before + 1], island.ships(before + 1))
    (
      Int(palace.plan().rooms().size),
      Int(palace.frescoes.size),
      palace.jar_count(),
      Int(ships.size),
    )
  })
}

test "a tab's palace isn't taken for another that has the same frescoes and latest moves" {
  set_time_limit(240s)
  first = open_empty_court()
  first.set_frame_rate(1)
  press_all(first, "right enter 3 right enter right enter up enter")
  wait(8s)
  expect saved_counts(first) == [(4, 1, 9, 2)]
  second = open_page()
  second.set_frame_rate(1)
  switch(second, first)
  first.set_storage_full(true)
  at(first, "Hall", west(1))
  wait(7s)

  switch(first, second)
  second.set_storage_full(false)
  at(second, "Light well", east(4))
  for label in ["Phaistos", "Found a new palace"] { second.click(label) }
  for spot in [east(1), west(1)] { at(second, "Hall", spot) }
  wait(8s)

  switch(second, first)
  expect first.is_visible("Another tab saved first, so this tab's Phaistos is kept as Zakros.")
  for _ in 0..2 {
    expect first.is_visible("Zakros") and tally(first) == "5 rooms, 2 frescoes, 9 jars"
    expect saved_counts(first) == [(4, 1, 9, 2), (2, 2, 0, 1), (5, 2, 9, 2)]
    expect saved_plan(first).pieces.size == 5
    first.reload()
  }
}

test "a tab's palace doesn't take the place of a smaller one, and spoil its draft" {
  set_time_limit(120s)
  (first, second) = (open_empty_court(), open_page())
  for tab in [first, second] { tab.set_frame_rate(1) }
  switch(second, first)
  first.set_storage_full(true)
  press_all(first, "5 right enter right enter")

  switch(first, second)
  second.set_storage_full(false)
  at(second, "Light well", west(1))
  for label in ["Phaistos", "Found a new palace"] { second.click(label) }
  at(second, "Light well", east(1))
  press_all(second, "d 2 enter")

  switch(second, first)
  expect saved_island(first).palaces[1..].map(palace => copy palace.plan())
    == ["W . . .", ". . . W", ". . . W W"].map(sketch => plan_from(sketch))
  switch(first, second)
  for label in ["Zakros", "Malia"] { second.click(label) }
  expect verdict(second).starts_with("Ready to build.")
}
