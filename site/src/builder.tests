import test_tabs { css, wait }
import ./helpers { color, frame, open_empty_court, place, point, readout, stage, tally, use }

with test_tabs

test "a hall beside the court is painted, and then can't be removed" {
  set_time_limit(120s)
  tab = open_empty_court()
  use(tab, "Hall", 0, 0)
  wait(frame)
  expect tally(tab) == "1 room, 0 frescoes, 0 jars"
  bare = color(tab, "#still", 0, 0, 95, 27)
  wait(7s)
  painted = color(tab, "#still", 0, 0, 95, 27)
  expect bare.r > bare.b and painted.b > painted.r

  for tool in ["Take down", "Light well"] {
    use(tab, tool, 0, 0)
    expect tab.is_visible("A finished fresco is never erased, so this has to stay a room.")
    expect tally(tab) == "1 room, 1 fresco, 0 jars"
  }
}

test "a mistake is explained, and a bare room can be taken down" {
  set_time_limit(120s)
  tab = open_empty_court()
  use(tab, "Hall", 1, 0)
  expect tab.is_visible("Build next to the palace on the ground, or on top of it.")
  use(tab, "Hall", -1, 0)
  expect tab.is_visible("The court stays open, for the bull-leapers.")
  for _ in 0..2 { use(tab, "Porch", -4, 0) }
  expect tally(tab) == "1 room, 0 frescoes, 0 jars"
  use(tab, "Take down", -4, 0)
  expect tally(tab) == "0 rooms, 0 frescoes, 0 jars" and tab.count(css(".refusal")) == 0
}

test "doors are hung in the nearer wall, until they run out" {
  set_time_limit(120s)
  tab = open_empty_court()
  for east in [0, 1, -4] { use(tab, "Hall", east, 0) }
  use(tab, "Doors", 0, 0, x: 20)
  wait(frame)
  (west, east) = (color(tab, "#still", 0, 0, 6, 60), color(tab, "#still", 0, 0, 114, 60))
  expect west.b > west.r and east.r > east.b and tab.is_visible("1 left")
  use(tab, "Doors", 0, 0, x: 100)
  use(tab, "Doors", -4, 0)
  expect tab.is_visible("0 left")
  expect tab.is_visible("The carpenters make another set of doors for every 6 jars in store.")
}

test "a tap builds, but a drag doesn't" {
  set_time_limit(120s)
  tab = open_empty_court()
  (x, y) = place(tab, 0, 0)
  tab.finger_down(stage, x, y)
  tab.finger_up()
  point(tab, 0, 1)
  tab.pointer_down()
  point(tab, 1, 0)
  tab.pointer_up()
  expect tally(tab) == "1 room, 0 frescoes, 0 jars"
}

test "a fresco is still drawn behind shut doors and a full shelf of jars" {
  set_time_limit(120s)
  tab = open_empty_court()
  use(tab, "Hall", 0, 0)
  wait(7s)
  for tool in ["Storeroom", "Doors", "Doors"] { use(tab, tool, 0, 0) }
  use(tab, "Hall", 0, 1)
  wait(5s)
  expect tally(tab) == "2 rooms, 1 fresco, 9 jars"

  // The bull-leapers' pale blue is (37, 37, 63) under the deepest shadow, give or take rounding.
  wall = color(tab, "#still", 0, 0, 60, 24)
  expect (wall.r - 37).abs() <= 2 and (wall.g - 37).abs() <= 2 and (wall.b - 63).abs() <= 2
  door = color(tab, "#still", 0, 0, 2, 50)
  expect (door.r, door.g, door.b) == (31, 88, 120)
  expect color(tab, "#still", 0, 0, 47, 49).r > 130

  use(tab, "Look", 0, 0)
  expect readout(tab)[2] == "A fresco of the bull-leapers, painted in light 8, and 9 of 9 jars."
}
