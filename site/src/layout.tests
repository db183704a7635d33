// The page in windows of many sizes, from a laptop's to that of a phone held either way.
import test_tabs { BoundingBox, BrowserTab, css, role, wait }
import ./helpers {
  Framing, cell_box, east, frame, not_saved, open_window, place, press_all, save_from_another_tab,
  saved_plan, stage, verdict, west,
}
import ./rules/island { Island }
import ./rules/plan { Piece, Plan }
import ./rules/spot { Spot, all_spots }
import ./rules/version { Work }

with test_tabs

fn with_full_wings(stories: Int) -> Island {
  var island = Island()
  island.found_palace(Work { tab: 0, number: 1 })
  for story in 0..stories {
    for distance in 1..=7 {
      for spot in [west(distance, story: story), east(distance, story: story)] {
        island.apply(1, :step(:build(spot, :hall)))
      }
    }
  }

  island
}

fn is_on_screen(box: BoundingBox, width: Int, height: Int) -> Bool {
  box.x >= 0.0
    and box.y >= 0.0
    and box.x + box.width <= F64(width)
    and box.y + box.height <= F64(height)
}

test "the far east ground cell can be built in by any corner, without scrolling" {
  set_time_limit(120s)
  (width, height) = each((844, 390), (667, 375))
  (island, far_east) = (with_full_wings(each(1, 6)), east(7))
  tab = open_window(width, height, island)
  boxes = tab.bounding_boxes(css(".tool, #moving"))
  expect boxes.size == 8 and boxes.all(box => is_on_screen(box, width, height))

  picture = tab.bounding_box(stage)
  cell = cell_box(picture, Framing { plan: island.palaces[1].plan() }, far_east)
  for x in [2.0, cell.width - 2.0] {
    for y in [2.0, cell.height - 2.0] {
      for (tool, piece) in [("Storeroom", Piece.storeroom), ("Hall", Piece.hall)] {
        tab.tap(tool)
        tab.finger_down(stage, cell.x - picture.x + x, cell.y - picture.y + y)
        tab.finger_up()
        expect saved_plan(tab).pieces[far_east] == piece
      }
    }
  }

  expect tab.is_disabled("Zoom out") and tab.bounding_box(stage) == picture
}

test "in any window, the tools show with the whole palace, and no button covers a cell" {
  set_time_limit(120s)
  (width, height) = each(
    (1024, 600),
    (1366, 650),
    (1280, 800),
    (932, 430),
    (844, 390),
    (667, 375),
    (568, 320),
    (390, 844),
  )
  island = with_full_wings(each(1, 6))
  tab = open_window(width, height, island)
  buttons = tab.bounding_boxes(css("button"))
  picture = tab.bounding_box(stage)
  expect (buttons + [picture]).all(box => is_on_screen(box, width, height))

  plan = island.palaces[1].plan()
  for spot in all_spots.filter(spot => plan.objection(spot, :storeroom) is none) {
    cell = cell_box(picture, Framing { plan }, spot)
    expect is_on_screen(cell, width, height) and not buttons.any(button => button.overlaps(cell))
  }
}

// Taps a control, once it's seen to be in the window, so that the test can't scroll to it.
fn tap_in_view(tab: BrowserTab, label: Str, width: Int, height: Int) {
  expect is_on_screen(tab.bounding_box(label), width, height)
  tab.tap(label)
  wait(frame)
}

fn tap_cell(tab: BrowserTab, spot: Spot, framing: Framing) {
  (x, y) = place(tab, spot, x: 60, framing: framing)
  tab.finger_down(stage, x, y)
  tab.finger_up()
}

test "on a phone held either way, a hall can be drafted and built by touch, or by keys alone" {
  set_time_limit(120s)
  (width, height) = each((390, 800), (667, 375))
  (island, roof) = (with_full_wings(1), east(7, story: 1))
  tab = open_window(width, height, island)
  if each(true, false) {
    for label in ["Draft", "Hall"] { tap_in_view(tab, label, width, height) }
    picture = tab.bounding_box(stage)
    tap_cell(tab, roof, Framing { plan: island.palaces[1].plan() })
    tap_in_view(tab, "Undo", width, height)
    expect tab.is_disabled("Build it") and tab.bounding_box(stage) == picture
    for label in ["Redo", "Build it"] { tap_in_view(tab, label, width, height) }
  } else {
    press_all(tab, "d 2 " + "right ".repeat(7) + "up enter control+z")
    expect tab.is_disabled("Build it")
    press_all(tab, "control+shift+z shift+b")
  }

  expect saved_plan(tab).pieces.get(roof) == :hall
  expect not tab.is_visible("Build it") and tab.is_focused(stage)
}

test "in any window, a draft's words and buttons show too, and no button covers a cell" {
  set_time_limit(120s)
  (width, height) = each(
    (1280, 800),
    (1280, 710),
    (1024, 770),
    (1024, 600),
    (844, 390),
    (667, 375),
    (568, 320),
    (390, 800),
    (360, 640),
  )
  var island = with_full_wings(each(1, 6))
  tab = open_window(width, height, island)
  tab.set_frame_rate(1)
  tab.tap("Draft")
  bar = tab.bounding_box(css(".draft-bar"))

  // This gives the longest reason.
  island.apply(1, :step(:turn_doors(east(0))))
  save_from_another_tab(tab, island)
  wait(1s)
  expect verdict(tab).starts_with("Another tab")
  (buttons, picture) = (tab.bounding_boxes(css("button")), tab.bounding_box(stage))
  expect (buttons + [picture, tab.bounding_box(css("main"))]).all(
    box => is_on_screen(box, width, height)
  )
  expect tab.bounding_box(css(".draft-bar")) == bar
  for words in tab.bounding_boxes(css(".draft-bar p")) {
    expect words.y >= bar.y and words.y + words.height <= bar.y + bar.height
    expect not buttons.any(button => button.overlaps(words))
  }

  plan = island.palaces[1].plan()
  for spot in all_spots.filter(spot => plan.objection(spot, :storeroom) is none) {
    cell = cell_box(picture, Framing { plan }, spot)
    expect is_on_screen(cell, width, height) and not buttons.any(button => button.overlaps(cell))
  }
}

test "on a phone held either way, seven halls can be mirrored by touch, or by keys alone" {
  set_time_limit(240s)
  (width, height) = each((390, 800), (667, 375))
  is_drafting = each(true, false)
  tab = open_window(width, height, with_full_wings(0))
  if each(true, false) {
    if is_drafting { tap_in_view(tab, "Draft", width, height) }
    tap_in_view(tab, "Hall", width, height)
    var plan = Plan()
    for distance in 1..=7 {
      tap_cell(tab, east(distance), Framing {
        plan,
        drafted: if is_drafting { some(plan) } else { none },
      })

      plan.build(east(distance), :hall)

      // Once the picture has widened, the next cell can be close enough to make a double tap.
      wait(600ms)
    }

    for label in ["Mirror", "Copy east to west"] { tap_in_view(tab, label, width, height) }
    if is_drafting { tap_in_view(tab, "Build it", width, height) }
  } else {
    if is_drafting { tab.press("d") }
    press_all(tab, "2 " + "right enter ".repeat(7) + "shift+m enter")
    if is_drafting { tab.press("shift+b") }
  }

  expect saved_plan(tab) == with_full_wings(1).palaces[1].plan()
  expect is_on_screen(tab.bounding_box(css("main")), width, height)
}

fn covers_no_cell(tab: BrowserTab, plan: Plan, width: Int, height: Int) -> Bool {
  (choices, picture) = (tab.bounding_box(role(:menu)), tab.bounding_box(stage))
  is_on_screen(choices, width, height)
    and not plan.pieces.any(
      (spot, _) => choices.overlaps(cell_box(picture, Framing { plan }, spot))
    )
}

test "on a phone, Mirror's choices cover no cell, and its refusal and question show whole" {
  set_time_limit(240s)
  (width, height) = each((844, 390), (667, 375), (568, 320), (390, 800), (360, 640))

  // The east wing's doors are too many to copy, and the west wing's lack of them can be.
  var island = with_full_wings(6)
  for spot in [east(0), east(1)] { island.apply(1, :step(:turn_doors(spot))) }
  tab = open_window(width, height, island)
  tab.set_frame_rate(1)
  tab.tap("Mirror")
  expect covers_no_cell(tab, island.palaces[1].plan(), width, height)
  tab.tap("Copy east to west")
  (reason, readout) = (tab.bounding_box(css(".refusal")), tab.bounding_box(css(".readout")))
  expect reason.y + reason.height <= readout.y + readout.height

  for label in ["Mirror", "Copy west to east"] { tab.tap(label) }
  expect tab.bounding_boxes(css("dialog, dialog button"))
    .all(box => is_on_screen(box, width, height))
  for label in ["Keep it", "Draft", "Mirror"] { tab.tap(label) }
  expect covers_no_cell(tab, island.palaces[1].plan(), width, height)
}

test "on a sideways phone, news of ships and of full storage covers no cell or tool" {
  set_time_limit(120s)
  (width, height) = each((844, 390), (667, 375))
  tab = open_window(width, height, with_full_wings(1))
  tab.set_storage_full(true)
  wait(7s)
  expect tab.is_visible("First Light is earned. A ship sails in.")
    and tab.screen().contains(not_saved)
  needed = tab.bounding_boxes(css(".tool, #moving"))
  for news in [css(".toasts"), role(:alert)] {
    box = tab.bounding_box(news)
    expect is_on_screen(box, width, height) and not needed.any(other => other.overlaps(box))
  }
}
