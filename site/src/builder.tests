import test_tabs { css, wait }
import ./helpers {
  color, east, frame, open_empty_court, place, point, readout, stage, tally, use, west,
}

with test_tabs

test "a hall beside the court is painted, and then can't be removed" {
  set_time_limit(120s)
  tab = open_empty_court()
  use(tab, "Hall", east(1))
  wait(frame)
  expect tally(tab) == "1 room, 0 frescoes, 0 jars"
  bare = color(tab, "#still", east(1), 95, 27)
  wait(7s)
  painted = color(tab, "#still", east(1), 95, 27)
  expect bare.r > bare.b and painted.b > painted.r

  for tool in ["Take down", "Light well"] {
    use(tab, tool, east(1))
    expect tab.is_visible("A finished fresco is never erased, so this has to stay a room.")
    expect tally(tab) == "1 room, 1 fresco, 0 jars"
  }
}

test "a mistake is explained, and a bare room can be taken down" {
  set_time_limit(120s)
  tab = open_empty_court()
  use(tab, "Hall", east(2))
  expect tab.is_visible("Build next to the palace on the ground, or on top of it.")
  use(tab, "Hall", east(0))
  expect tab.is_visible("The court stays open, for the bull-leapers.")
  for _ in 0..2 { use(tab, "Porch", west(1)) }
  expect tally(tab) == "1 room, 0 frescoes, 0 jars"
  use(tab, "Take down", west(1))
  expect tally(tab) == "0 rooms, 0 frescoes, 0 jars" and tab.count(css(".refusal")) == 0
}

test "doors are hung in the nearer wall, until they run out" {
  set_time_limit(120s)
  tab = open_empty_court()
  for spot in [east(1), east(2), west(1)] { use(tab, "Hall", spot) }
  use(tab, "Doors", east(1), x: 20)
  wait(frame)
  (west_wall, east_wall) =
    (color(tab, "#still", east(1), 6, 60), color(tab, "#still", east(1), 114, 60))
  expect west_wall.b > west_wall.r and east_wall.r > east_wall.b and tab.is_visible("1 left")
  use(tab, "Doors", east(1), x: 100)
  use(tab, "Doors", west(1))
  expect tab.is_visible("0 left")
  expect tab.is_visible("The carpenters make another set of doors for every 6 jars in store.")
}

test "a tap builds, but a drag doesn't" {
  set_time_limit(120s)
  tab = open_empty_court()
  (x, y) = place(tab, east(1))
  tab.finger_down(stage, x, y)
  tab.finger_up()
  point(tab, east(1, story: 1))
  tab.pointer_down()
  point(tab, east(2))
  tab.pointer_up()
  expect tally(tab) == "1 room, 0 frescoes, 0 jars"
}

test "a fresco is still drawn behind shut doors and a full shelf of jars" {
  set_time_limit(120s)
  tab = open_empty_court()
  use(tab, "Hall", east(1))
  wait(7s)
  for tool in ["Storeroom", "Doors", "Doors"] { use(tab, tool, east(1)) }
  use(tab, "Hall", east(1, story: 1))
  wait(5s)
  expect tally(tab) == "2 rooms, 1 fresco, 9 jars"

  // The bull-leapers' pale blue is (37, 37, 63) under the deepest shadow, give or take rounding.
  wall = color(tab, "#still", east(1), 60, 24)
  expect (wall.r - 37).abs() <= 2 and (wall.g - 37).abs() <= 2 and (wall.b - 63).abs() <= 2
  door = color(tab, "#still", east(1), 2, 50)
  expect (door.r, door.g, door.b) == (31, 88, 120)
  expect color(tab, "#still", east(1), 47, 49).r > 130

  use(tab, "Look", east(1))
  expect readout(tab)[2] == "A fresco of the bull-leapers, painted in light 8, and 9 of 9 jars."
}
