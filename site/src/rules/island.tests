import ./spot { Spot }

test "founding twice in a row adds only one court" {
  var island = Island()
  for number in 1..=2 { island.found_palace(Work { tab: 0, number }) }
  expect island.palaces.size == 2 and island.shown == 1
  island.apply(1, :step(:build(Spot(11, 0), :hall)))
  island.found_palace(Work { tab: 0, number: 4 })
  expect island.palaces.size == 3 and island.shown == 2
}

test "names go round again with a number" {
  expect [0, 1, 9].map(index => palace_name(index)) == ["Knossos", "Phaistos", "Phaistos 2"]
}

test "an island reads back as it was saved" (changes: List<Change>) {
  var island = Island()
  for change in changes {
    island.apply(0, change) catch _ {}
  }

  expect json.decode<Island>(json.encode(island)) == island
}

test "a save's counted beats are read and written under their old name" {
  stamp = `"stamp":{"origin":5,"moves":[[1,2]],"late_beats":[[1,3]]}`
  saved = json.encode(Island()).replace(`"identities"`, stamp + `,"identities"`)
  island = json.decode<Island>(saved)
  expect island.version().counted_beats.get(1) == 3 and json.encode(island).contains(stamp)
}

test "a save that breaks a rule isn't read" {
  saved = json.encode(Island())
  (good, bad) = each((`"shown":0`, `"shown":1`), (`"hall"`, `"well"`), (`"story":4`, `"story":5`))
  expect saved.contains(good)
  expect json.try_decode<Island>(saved.replace(good, bad)) is none
}

const owed_a_ship: [u8] = embed "../samples/owed_a_ship.json"

test "a ship that's owed comes even if the first move spoils its commission, and it stays" {
  var island = json.decode<Island>(owed_a_ship.utf8_lossy())
  expect island.owes_a_ship(1) and not island.owes_a_ship(0)
  island.apply(1, :step(:build(Spot(12, 1), :hall)))
  expect Commission.well_rooms.progress(island.palaces[1]) == 2
  reloaded = json.decode<Island>(json.encode(island))
  expect Commission.all.filter(commission => reloaded.has_earned(1, commission))
    == [:first_light, :well_rooms]
  expect not reloaded.owes_a_ship(1)
}
