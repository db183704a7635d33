// What becomes of the work that several tabs do while the storage is full.
import json
import test_tabs { BrowserTab, wait }
import ./helpers { not_saved, open_empty_court, open_page, press_all, stored_island, tally }
import ./rules/island { Island }

with test_tabs

// Each saved palace after Knossos, as its rooms from west to east with the light of their frescoes,
// and whether it has the ship for its first.
fn saved_palaces(tab: BrowserTab) -> List<Text> {
  island = json.decode<Island>(stored_island(tab))
  var descriptions = List<Text>()
  for index in 1..island.palaces.size {
    palace = island.palaces[index]
    var parts = List<Text>()
    for spot in palace.plan().rooms().sorted_by(room => room.column) {
      piece = palace.plan().pieces.get(spot) else panic("a room is a piece")
      parts.push("{piece.name} {palace.frescoes.get(spot).map(light => "{light}") else "bare"}")
    }

    if island.has_earned(index, :first_light) { parts.push("ship") }
    descriptions.push(parts.join(", "))
  }

  descriptions
}

test "a second hall and its fresco are saved, though an idle tab found room first" {
  set_time_limit(120s)
  first = open_empty_court()
  press_all(first, "right enter")
  first.hide()
  second = open_page()
  second.set_storage_full(true)
  press_all(second, "2 right right enter")
  wait(8s)
  expect tally(second) == "2 rooms, 2 frescoes, 0 jars" and second.screen().contains(not_saved)

  second.hide()
  first.show()
  first.set_storage_full(false)
  wait(each(1s, 8s))
  first.hide()
  second.show()
  wait(2s)
  expect not second.screen().contains(not_saved)
  second.reload()
  expect saved_palaces(second) == ["hall 8, hall 6, ship"]
  expect tally(second) == "2 rooms, 2 frescoes, 0 jars" and second.is_visible("1 of 12 ships")
}
