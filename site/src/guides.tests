import test_tabs { BrowserTab, TestColor, wait }
import ./helpers { color, east, frame, open_empty_court, point, readout, tally, use, west }
import ./rules/spot { Spot }

with test_tabs

const gold = TestColor { r: 255, g: 217, b: 94, a: 255 }
const night = TestColor { r: 30, g: 20, b: 51, a: 255 }

fn look_at(tab: BrowserTab, spot: Spot) -> List<Text> {
  use(tab, "Look", spot)
  readout(tab)
}

test "a room's light is traced back to the sky, in words and on the canvas" {
  set_time_limit(120s)
  tab = open_empty_court()
  for spot in [east(1), east(2), east(1, story: 1)] { use(tab, "Hall", spot) }
  wait(8s)
  expect look_at(tab, east(2)) == [
    "Hall: light 5, bright",
    "Sky 10 → walled story (−1) → 2 doorways (−4)",
    "A fresco of tumblers among lilies, painted in light 5.",
  ]
  wait(frame)
  expect color(tab, "#moving", east(0, story: 2), 60, 20).a > 0
    and color(tab, "#moving", east(1), 20, 84).a > 0
  expect color(tab, "#moving", east(2, story: 2), 60, 20).a == 0
  expect look_at(tab, east(1, story: 1)) == [
    "Hall: light 4, dim",
    "Sky 10 → roof hatch (−6)",
    "Too dim to paint, and too light for oil.",
  ]
}

test "roofing a well is foretold, and then darkens its storeroom, which fills with oil" {
  set_time_limit(120s)
  tab = open_empty_court()
  use(tab, "Light well", east(1))
  use(tab, "Storeroom", east(2))
  use(tab, "Hall", east(2, story: 1))
  point(tab, east(1, story: 1))
  wait(frame)
  expect readout(tab)[0] == "Hall: light 4, dim if you click"
  expect color(tab, "#moving", east(2), 38, 40) == night
    and color(tab, "#still", east(2), 60, 21).r > 180

  use(tab, "Hall", east(1, story: 1))
  wait(5s)
  expect color(tab, "#moving", east(2), 38, 40).a == 0
    and color(tab, "#still", east(2), 60, 21).r < 70
  expect color(tab, "#still", east(2), 57, 95).r > 150
  expect tally(tab) == "3 rooms, 0 frescoes, 9 jars" and tab.is_visible("3 left")
  expect look_at(tab, east(1))
    == ["Light well: light 0", "No daylight gets this far.", "A room above has put it out."]
  expect look_at(tab, east(2))[2] == "Dark enough for oil: 9 of 9 jars."

  use(tab, "Take down", east(1, story: 1))
  wait(5s)
  expect look_at(tab, east(2)) == [
    "Storeroom: light 5, bright",
    "Sky 10 → walled story (−1) → narrow door (−4)",
    "A painter is at work.",
  ]
  expect tally(tab) == "2 rooms, 0 frescoes, 0 jars"
}

test "each click on a doorway shows what it did" {
  set_time_limit(120s)
  tab = open_empty_court()
  use(tab, "Hall", east(1))
  for words in ["Hall: light 9, bright", "Hall: light 4, dim", "Hall: light 8, bright"] {
    use(tab, "Doors", east(1))
    expect readout(tab)[0] == words
  }
}

test "the light map numbers every room, until it's turned off" {
  set_time_limit(120s)
  tab = open_empty_court()
  for spot in [east(1), east(2), east(2, story: 1)] { use(tab, "Storeroom", spot) }
  tab.click("Light map")
  wait(frame)
  expect color(tab, "#moving", east(1), 70, 84) == gold
    and color(tab, "#moving", east(2), 70, 84) == night
  tab.click("Light map")
  wait(frame)
  expect color(tab, "#moving", east(2), 70, 84).a == 0
}

test "only the cells that the tool can build in are marked" {
  set_time_limit(120s)
  tab = open_empty_court()
  use(tab, "Porch", east(1))
  tab.click("Hall")
  wait(frame)
  marked = [east(2), west(1), east(3), east(1, story: 1)].map(
    spot => color(tab, "#moving", spot, 30, 30).a > 0
  )
  expect marked == [true, true, false, false]
}
