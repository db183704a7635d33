import ./helpers { palace_from, worked }

test "painters take the brightest rooms first, three at a time" {
  // From the west, these have 9, 7, 8, then the court, then 6.
  var palace = palace_from("P H H . . . S", beats: 4)
  expect palace.painters.keys() == [Spot(5, 0), Spot(7, 0), Spot(6, 0)]
  palace = worked(palace, 9)
  expect palace.frescoes.keys() == [Spot(5, 0)]
  expect palace.painters.get(Spot(11, 0)) == 0
}

test "a room of five is painted, and a room of four isn't" {
  palace = palace_from("H H H . . ./H H H", beats: 60)
  expect palace.frescoes.values().sorted() == [5, 6, 7, 8, 9]
  expect not palace.frescoes.has(Spot(5, 0)) and palace.painters.is_empty()
}

test "rooms that tie are all painted, and wells never are" {
  palace = palace_from("H W H . . . H W H", beats: 60)
  expect palace.frescoes.values() == [8, 8, 8, 8]
}

test "an empty site has nothing to paint" { expect worked(Palace(Plan()), 3) == Palace(Plan()) }

test "a painter leaves when the light fails, and starts afresh when it's back" {
  var palace = palace_from(". . ./H", beats: 12)
  palace.apply(:step(:turn_doors(Spot(10, 0))))
  palace = worked(palace, 12)
  expect palace.painters.is_empty() and palace.frescoes.is_empty()
  palace.apply(:step(:turn_doors(Spot(10, 0))))
  palace = worked(palace, 1)
  expect palace.painters.get(Spot(11, 0)) == 0
}

test "a fresco outlasts rebuilding and darkness, and its room can't be removed" {
  room = Spot(11, 0)
  var palace = palace_from(". . ./H", beats: 13)
  expect palace.apply(:step(:take_down(room))) fails Refusal.has_fresco
  expect palace.apply(:step(:build(room, :well))) fails Refusal.has_fresco
  palace.apply(:step(:build(room, :storeroom)))
  palace.apply(:step(:build(Spot(11, 1), :hall)))
  palace.apply(:step(:turn_doors(Spot(10, 0))))
  palace = worked(palace, 30)
  expect palace.daylight.at(room) == 0 and palace.frescoes.get(room) == 9
}

test "dark rooms fill with jars, and empty again when light gets in" {
  // The ground floor has 7, 0, 0, and then a hall of 4 under its own hatch.
  var palace = palace_from(". . . H H H\n. . . H|H S H", beats: 20)
  expect palace.jars.keys() == [Spot(12, 0), Spot(13, 0)] and palace.jars.values() == [3, 9]
  palace.apply(:step(:turn_doors(Spot(11, 0))))
  palace = worked(palace, 2)
  expect palace.jar_count() == 1 + 9
  palace.apply(:step(:build(Spot(13, 0), :well)))
  expect palace.jar_count() == 1
}

test "a room of two gets jars, and a room of three doesn't" {
  palace = palace_from("H H . . . . H\nS H . . . S H", beats: 5)
  expect palace.daylight.at(Spot(6, 0)) == 3 and palace.daylight.at(Spot(12, 0)) == 2
  expect palace.jars.keys() == [Spot(12, 0)]
}

test "six jars pay for a third set of doors" {
  var palace = palace_from(". . . . . H\nH . . ./H|S", beats: 5)
  expect palace.apply(:step(:turn_doors(Spot(7, 0)))) fails Refusal.no_doors_left
  palace = worked(palace, 1)
  palace.apply(:step(:turn_doors(Spot(7, 0))))
  expect palace.spare_door_sets() == 0

  // Doors that are hung can always be shut, and then taken away to use elsewhere.
  for _ in 0..2 { palace.apply(:step(:turn_doors(Spot(7, 0)))) }
  expect palace.spare_door_sets() == 1
}
