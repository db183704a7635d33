import test_tabs { TestColor, css, wait }
import ./helpers {
  color, east, frame, open_empty_court, place, point, readout, saved_plan, stage, tally, use, west,
}
import ./rules/sketch { plan_from }

with test_tabs

test "a hall beside the court is painted, and then can't be removed" {
  set_time_limit(120s)
  tab = open_empty_court()
  use(tab, "Hall", east(1))
  wait(frame)
  expect tally(tab) == "1 room, 0 frescoes, 0 jars"
  bare = color(tab, "#still", east(1), 95, 27)
  wait(7s)
  painted = color(tab, "#still", east(1), 95, 27)
  expect bare.r > bare.b and painted.b > painted.r

  for tool in ["Take down", "Light well"] {
    use(tab, tool, east(1))
    expect tab.is_visible("A finished fresco is never erased, so this has to stay a room.")
    expect tally(tab) == "1 room, 1 fresco, 0 jars"
  }
}

test "a mistake is explained, and a bare room can be taken down" {
  set_time_limit(120s)
  tab = open_empty_court()
  use(tab, "Hall", east(2))
  expect tab.is_visible("Build next to the palace on the ground, or on top of it.")
  use(tab, "Hall", east(0))
  expect tab.is_visible("The court stays open, for the bull-leapers.")
  for _ in 0..2 { use(tab, "Porch", west(1)) }
  expect tally(tab) == "1 room, 0 frescoes, 0 jars"
  use(tab, "Take down", west(1))
  expect tally(tab) == "0 rooms, 0 frescoes, 0 jars" and tab.count(css(".refusal")) == 0
}

test "a load on a porch is refused before a click, but a cell in the air only after one" {
  set_time_limit(120s)
  tab = open_empty_court()
  use(tab, "Porch", east(1))
  tab.click("Hall")
  point(tab, east(1, story: 1))
  expect readout(tab) == ["Not here", "A porch's columns can carry only another porch."]
  point(tab, east(2, story: 1))
  expect readout(tab)
    == ["Hall", "Build outward from the court, or on a roof. Each doorway takes 2 from the light."]
  use(tab, "Hall", east(2, story: 1))
  expect readout(tab) == ["Not here", "Build next to the palace on the ground, or on top of it."]
}

test "Take down and Doors say why they leave two wells as they are" {
  set_time_limit(120s)
  tab = open_empty_court()
  for spot in [east(1), east(2)] { use(tab, "Light well", spot) }
  tab.click("Take down")
  point(tab, east(1))
  expect readout(tab) == ["Not here", "Take down what's above and beyond it first."]
  use(tab, "Take down", east(1, story: 1))
  expect readout(tab) == ["Not here", "There's nothing here to take down."]
  use(tab, "Doors", east(1))
  expect readout(tab)
    == ["Not here", "Doors need a doorway, between a room and another room, a well or the court."]
  expect saved_plan(tab) == plan_from(". . . W W")
}

test "doors are hung in the nearer wall, until they run out" {
  set_time_limit(120s)
  tab = open_empty_court()
  for spot in [east(1), east(2), west(1)] { use(tab, "Hall", spot) }
  use(tab, "Doors", east(1), x: 20)
  wait(frame)
  (west_wall, east_wall) =
    (color(tab, "#still", east(1), 6, 60), color(tab, "#still", east(1), 114, 60))
  expect west_wall.b > west_wall.r and east_wall.r > east_wall.b and tab.is_visible("1 left")
  use(tab, "Doors", east(1), x: 100)
  use(tab, "Doors", west(1))
  expect tab.is_visible("0 left")
  expect tab.is_visible("The carpenters make another set of doors for every 6 jars in store.")
}

test "a tap builds, but a drag doesn't" {
  set_time_limit(120s)
  tab = open_empty_court()
  (x, y) = place(tab, east(1))
  tab.finger_down(stage, x, y)
  tab.finger_up()
  point(tab, east(1, story: 1))
  tab.pointer_down()
  point(tab, east(2))
  tab.pointer_up()
  expect tally(tab) == "1 room, 0 frescoes, 0 jars"
}

test "a fresco is still drawn behind shut doors and a full shelf of jars" {
  set_time_limit(120s)
  tab = open_empty_court()
  use(tab, "Hall", east(1))
  wait(7s)
  for tool in ["Storeroom", "Doors", "Doors"] { use(tab, tool, east(1)) }
  use(tab, "Hall", east(1, story: 1))
  wait(5s)
  expect tally(tab) == "2 rooms, 1 fresco, 9 jars"

  // The bull-leapers' pale blue is (37, 37, 63) under the deepest shadow, give or take rounding.
  wall = color(tab, "#still", east(1), 60, 24)
  expect (wall.r - 37).abs() <= 2 and (wall.g - 37).abs() <= 2 and (wall.b - 63).abs() <= 2
  door = color(tab, "#still", east(1), 2, 50)
  expect (door.r, door.g, door.b) == (31, 88, 120)
  expect color(tab, "#still", east(1), 47, 49).r > 130

  use(tab, "Look", east(1))
  expect readout(tab)[2] == "A fresco of the bull-leapers, painted in light 8, and 9 of 9 jars."
}

// The room's own light tints a fresco a little.
fn is_near(seen: TestColor, red: Int, green: Int, blue: Int) -> Bool {
  [seen.r - red, seen.g - green, seen.b - blue].all(gap => gap.abs() <= 10)
}

test "the bull is golden in light 9 and brown in light 8, but the two count as one scene" {
  set_time_limit(120s)
  tab = open_empty_court()
  (porch, hall) = (east(1), west(1))
  use(tab, "Porch", porch)
  use(tab, "Hall", hall)
  wait(8s)
  for (room, light) in [(porch, 9), (hall, 8)] {
    use(tab, "Look", room)
    expect readout(tab)[2] == "A fresco of the bull-leapers, painted in light {light}."
  }

  // These are a golden bull on deep blue, and a brown one on pale blue.
  expect is_near(color(tab, "#still", porch, 59, 55), 238, 187, 82)
  expect is_near(color(tab, "#still", porch, 60, 24), 47, 111, 159)
  expect is_near(color(tab, "#still", hall, 59, 55), 124, 63, 34)
  expect is_near(color(tab, "#still", hall, 60, 24), 116, 180, 207)

  tab.click("1 of 12 ships")
  expect tab.texts(css("dialog li"))
    .any(row => row.starts_with("The Pattern Book") and row.ends_with("1 of 4"))
}
