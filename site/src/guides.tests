import test_tabs { BrowserTab, TestColor, wait }
import ./helpers { color, frame, open_empty_court, point, readout, tally, use }

with test_tabs

const gold = TestColor { r: 255, g: 217, b: 94, a: 255 }
const night = TestColor { r: 30, g: 20, b: 51, a: 255 }

fn look_at(tab: BrowserTab, east: Int, story: Int) -> List<Text> {
  use(tab, "Look", east, story)
  readout(tab)
}

test "a room's light is traced back to the sky, in words and on the canvas" {
  set_time_limit(120s)
  tab = open_empty_court()
  for (east, story) in [(0, 0), (1, 0), (0, 1)] { use(tab, "Hall", east, story) }
  wait(8s)
  expect look_at(tab, 1, 0) == [
    "Hall: light 5, bright",
    "Sky 10 → walled story (−1) → 2 doorways (−4)",
    "A fresco of tumblers among lilies, painted in light 5.",
  ]
  wait(frame)
  expect color(tab, "#moving", -1, 2, 60, 20).a > 0 and color(tab, "#moving", 0, 0, 20, 84).a > 0
  expect color(tab, "#moving", 1, 2, 60, 20).a == 0
  expect look_at(tab, 0, 1) == [
    "Hall: light 4, dim",
    "Sky 10 → roof hatch (−6)",
    "Too dim to paint, and too light for oil.",
  ]
}

test "roofing a well is foretold, and then darkens its storeroom, which fills with oil" {
  set_time_limit(120s)
  tab = open_empty_court()
  use(tab, "Light well", 0, 0)
  use(tab, "Storeroom", 1, 0)
  use(tab, "Hall", 1, 1)
  point(tab, 0, 1)
  wait(frame)
  expect readout(tab)[0] == "Hall: light 4, dim if you click"
  expect color(tab, "#moving", 1, 0, 38, 40) == night and color(tab, "#still", 1, 0, 60, 21).r > 180

  use(tab, "Hall", 0, 1)
  wait(5s)
  expect color(tab, "#moving", 1, 0, 38, 40).a == 0 and color(tab, "#still", 1, 0, 60, 21).r < 70
  expect color(tab, "#still", 1, 0, 57, 95).r > 150
  expect tally(tab) == "3 rooms, 0 frescoes, 9 jars" and tab.is_visible("3 left")
  expect look_at(tab, 0, 0)
    == ["Light well: light 0", "No daylight gets this far.", "A room above has put it out."]
  expect look_at(tab, 1, 0)[2] == "Dark enough for oil: 9 of 9 jars."

  use(tab, "Take down", 0, 1)
  wait(5s)
  expect look_at(tab, 1, 0) == [
    "Storeroom: light 5, bright",
    "Sky 10 → walled story (−1) → narrow door (−4)",
    "A painter is at work.",
  ]
  expect tally(tab) == "2 rooms, 0 frescoes, 0 jars"
}

test "each click on a doorway shows what it did" {
  set_time_limit(120s)
  tab = open_empty_court()
  use(tab, "Hall", 0, 0)
  for words in ["Hall: light 9, bright", "Hall: light 4, dim", "Hall: light 8, bright"] {
    use(tab, "Doors", 0, 0)
    expect readout(tab)[0] == words
  }
}

test "the light map numbers every room, until it's turned off" {
  set_time_limit(120s)
  tab = open_empty_court()
  for (east, story) in [(0, 0), (1, 0), (1, 1)] { use(tab, "Storeroom", east, story) }
  tab.click("Light map")
  wait(frame)
  expect color(tab, "#moving", 0, 0, 70, 84) == gold
    and color(tab, "#moving", 1, 0, 70, 84) == night
  tab.click("Light map")
  wait(frame)
  expect color(tab, "#moving", 1, 0, 70, 84).a == 0
}

test "only the cells that the tool can build in are marked" {
  set_time_limit(120s)
  tab = open_empty_court()
  use(tab, "Porch", 0, 0)
  tab.click("Hall")
  wait(frame)
  marked = [(1, 0), (-4, 0), (2, 0), (0, 1)].map(
    ((east, story)) => color(tab, "#moving", east, story, 30, 30).a > 0
  )
  expect marked == [true, true, false, false]
}
