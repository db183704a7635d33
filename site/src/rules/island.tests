import ./spot { Spot }

test "founding twice in a row adds only one court" {
  var island = Island()
  for _ in 0..2 { island.found_palace() }
  expect island.palaces.size == 2 and island.shown == 1
  island.apply(1, :build(Spot(11, 0), :hall))
  island.found_palace()
  expect island.palaces.size == 3 and island.shown == 2
}

test "names go round again with a number" {
  expect [0, 1, 9].map(index => palace_name(index)) == ["Knossos", "Phaistos", "Phaistos 2"]
}

test "an island reads back as it was saved" (changes: List<Change>) {
  var island = Island()
  for change in changes {
    island.apply(0, change) catch _ {}
  }

  expect json.decode<Island>(json.encode(island)) == island
}

test "a save that breaks a rule isn't read" {
  saved = json.encode(Island())
  (good, bad) = each((`"shown":0`, `"shown":1`), (`"hall"`, `"well"`), (`"story":4`, `"story":5`))
  expect saved.contains(good)
  expect json.try_decode<Island>(saved.replace(good, bad)) is none
}
