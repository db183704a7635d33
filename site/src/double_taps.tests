// Two quick taps or clicks, when the first has changed what's under the second.
import test_tabs { BoundingBox, BrowserTab, css, role, wait }
import ./helpers {
  Framing, cell_box, east, frame, open_window, saved_plan, stage, stored_drafts, tally,
}
import ./rules/draft { Draft }
import ./rules/island { Island }
import ./rules/plan { Plan }
import ./rules/sketch { plan_from }
import ./rules/spot { Spot }
import ./rules/version { Work }

with test_tabs

table Device | width: Int | height: Int | is_touched: Bool {
  sideways   | 667        | 375         | true
  upright    | 390        | 800         | true
  laptop     | 1280       | 800         | false
}

type Player { tab: BrowserTab, device: Device }

// A point of the window.
type Point = (F64, F64)

fn play(device: Device, sketch: Str) -> Player {
  var island = Island()
  island.found_palace(Work { tab: 0, number: 1 })
  island.apply(1, :build_draft(Draft {
    start: Plan(),
    plan: plan_from(sketch),
  })) catch :nothing_drafted {}

  tab = open_window(device.width, device.height, island, is_touched: device.is_touched)
  Player { tab, device }
}

fn Player.drafted(self) -> Plan? { stored_drafts(@tab).get(1)?.plan }

fn middle(box: BoundingBox) -> Point { (box.x + box.width / 2.0, box.y + box.height / 2.0) }

fn Player.middle_of(self, target: Str) -> Point { middle(@tab.bounding_box(target)) }

fn Player.cell(self, spot: Spot) -> Point {
  middle(
    cell_box(
      @tab.bounding_box(stage),
      Framing { plan: saved_plan(@tab), drafted: @drafted() },
      spot,
    )
  )
}

fn Player.tap(self, point: Point) {
  // A step may not name what's behind a dialog.
  front = css(if @tab.count(css("dialog")) > 0 { "dialog" } else { "html" })
  box = @tab.bounding_box(front)
  (x, y) = (point.0 - box.x, point.1 - box.y)
  if @device.is_touched {
    @tab.finger_down(front, x, y)
    @tab.finger_up()
  } else {
    @tab.point_at(front, x, y)
    @tab.pointer_down()
    @tab.pointer_up()
  }
}

fn Player.tap_twice(self, point: Point) {
  @tap(point)
  wait(150ms)
  @tap(point)
}

fn Player.choose(self, labels: [Str]) {
  for label in labels {
    @tap(@middle_of(label))
    wait(frame)
  }
}

const five_wells = """
  . . . . W
  . . . . W
  W . . . W W
  """

test "a double tap on Replace it only mirrors" {
  set_time_limit(120s)
  player = play(:sideways, five_wells)
  player.choose(["Hall", "Mirror", "Copy east to west"])
  player.tap_twice(player.middle_of("Replace it"))
  expect saved_plan(player.tab) == plan_from(five_wells).mirrored(:east)
  expect saved_plan(player.tab).pieces.size == 8
  player.tab.set_frame_rate(1)
  wait(10s)
  expect tally(player.tab) == "0 rooms, 0 frescoes, 0 jars"
}

test "a double tap on Discard the draft leaves the palace as it is" {
  set_time_limit(120s)
  player = play(:sideways, five_wells)
  player.choose(["Draft", "Hall"])
  player.tap(player.cell(east(1, story: 3)))
  wait(frame)
  player.choose(["Discard"])
  player.tap_twice(player.middle_of("Discard the draft"))
  expect player.drafted() is none and saved_plan(player.tab) == plan_from(five_wells)
}

test "a double tap in the menu of palaces only visits, and a tap a second later builds" {
  set_time_limit(120s)
  six_wells = ". . . W W\n".repeat(3).trim()
  player = play(:sideways, six_wells)
  player.choose(["Phaistos", "Knossos", "Hall", "Knossos"])
  item = player.middle_of(role(:menuitemradio, "Phaistos"))
  player.tap_twice(item)
  expect player.tab.is_visible("Phaistos") and saved_plan(player.tab) == plan_from(six_wells)
  wait(1s)
  player.tap(item)
  expect saved_plan(player.tab) == plan_from(". . . . H\n{six_wells}")
}

test "a double tap that widens the picture builds one porch" {
  set_time_limit(120s)
  player = play(:sideways, ". . . P P")
  player.choose(["Porch"])
  player.tap_twice(player.cell(east(3)))
  expect saved_plan(player.tab) == plan_from(". . . P P P")
}

test "a double click that narrows the picture takes down one well" {
  set_time_limit(120s)
  player = play(:laptop, ". . . W W W")
  player.choose(["Take down"])
  player.tap_twice(player.cell(east(3)))
  expect saved_plan(player.tab) == plan_from(". . . W W")
}

test "quick clicks build in two cells, and turn the same doors twice" {
  set_time_limit(120s)
  player = play(:laptop, ". . .")
  player.choose(["Hall"])
  player.tap(player.cell(east(1)))
  wait(150ms)
  player.tap(player.cell(east(2)))
  expect saved_plan(player.tab) == plan_from(". . . H H")
  player.choose(["Doors"])
  (inner, outer) = (player.cell(east(1)), player.cell(east(2)))
  player.tap_twice(((inner.0 + outer.0) / 2.0, inner.1))
  expect saved_plan(player.tab) == plan_from(". . . H|H")
}

fn Player.plans(self) -> (Plan, Plan?) { (saved_plan(@tab), @drafted()) }

// A finger seldom comes down on the very same point.
fn Player.tap_again(self, point: Point) {
  wait(150ms)
  @tap((point.0 + 3.0, point.1 - 3.0))
}

test "a wing is built out and up, and taken down, by double taps that each change one cell" {
  set_time_limit(10m)
  player = play(each(Device.all), ". . .")
  if each(true, false) { player.choose(["Draft"]) }
  player.tab.set_frame_rate(1)
  cells = List.filled_by(12, step => east(min(step + 1, 7), story: max(step - 6, 0)))
  var plan = Plan()
  for (tool, order) in [("Light well", cells), ("Take down", cells.reversed())] {
    player.choose([tool])
    for spot in order {
      point = player.cell(spot)
      player.tap(point)
      player.tap_again(point)
      if tool == "Take down" { plan.take_down(spot) } else { plan.build(spot, :well) }
      expect (player.drafted() else saved_plan(player.tab)) == plan
      wait(500ms)
    }
  }
}

// The wings differ by one well, and a hall would change any cell of either.
const walls_of_wells =
  "W W W W W W W . . . W W W W W W .\n" + "W W W W W W W . . . W W W W W W W\n".repeat(5)

// Opens each question, menu and panel in turn, and closes it in each way that a tap can.
test "whatever a tap closes, a second one changes nothing more" {
  set_time_limit(10m)
  (opening, closing) = each(
    ("Mirror, Copy east to west", "Replace it"),
    ("Mirror, Copy east to west", "Keep it"),
    ("Draft, a cell, Discard", "Discard the draft"),
    ("Draft, a cell, Discard", "Keep it"),
    ("Draft, Phaistos", "Found a new palace"),
    ("Phaistos", "a cell"),
    ("Mirror", "a cell"),
    ("Rules", "a far cell"),
    ("Draft, Rules", "a far cell"),
    ("Draft, 0 of 12 ships", "a far cell"),
    ("Draft, a cell, Rules", "Build it"),
    ("Draft, a cell, Phaistos", "Build it"),
    ("Draft, a cell, Mirror", "Undo"),
    ("Draft, a cell, Undo, Phaistos", "Redo"),
    ("Draft, a cell", "Build it"),
    ("Draft", "Discard"),
  )

  player = play(each(Device.sideways, Device.laptop), walls_of_wells)
  player.choose(["Hall"])
  for step in opening.split_text(", ") {
    player.tap(player.place_of(step))
    wait(frame)
  }

  point = player.place_of(closing)
  player.tap(point)
  once = player.plans()
  player.tap_again(point)
  expect player.plans() == once
}

fn Player.place_of(self, name: Str) -> Point {
  match name {
    "a cell" => @cell(east(2))
    "a far cell" => @cell(east(7))
    else => @middle_of(name)
  }
}

test "the second tap is ignored for half a second, within 24 pixels, even after a third" {
  set_time_limit(120s)
  (pauses, slip, is_ignored) = each(
    (List.filled(1, 490ms), 23.0, true),
    (List.filled(2, 200ms), 0.0, true),
    (List.filled(1, 510ms), 0.0, false),
    (List.filled(2, 300ms), 0.0, false),
    (List.filled(1, 150ms), 25.0, false),
  )

  player = play(:sideways, walls_of_wells)
  player.choose(["Hall", "Phaistos"])
  (x, y) = player.cell(east(2))
  player.tap((x, y))
  for pause in pauses {
    wait(pause)
    player.tap((x + slip, y))
  }

  expect (saved_plan(player.tab) == plan_from(walls_of_wells)) == is_ignored
}

test "a double click that dismisses a toast builds nothing behind it" {
  set_time_limit(120s)
  player = play(:laptop, walls_of_wells)
  player.tab.store(:session, "drafts", "rubble")
  player.tab.reload()
  player.tab.set_frame_rate(4)
  player.choose(["Hall", "Zoom in"])
  button = player.middle_of(css(".toast button"))
  player.tap_twice(button)
  expect saved_plan(player.tab) == plan_from(walls_of_wells)
  wait(1s)
  player.tap(button)
  expect saved_plan(player.tab) != plan_from(walls_of_wells)
}

test "two quick taps on Undo take back two steps, though the first moves the picture" {
  set_time_limit(120s)
  player = play(:sideways, ". . . W W W")
  player.choose(["Draft", "Light well"])
  for spot in [east(4), east(5)] { player.tap(player.cell(spot)) }
  expect player.drafted() == plan_from(". . . W W W W W")
  player.tap_twice(player.middle_of("Undo"))
  expect player.drafted() == saved_plan(player.tab)
}
