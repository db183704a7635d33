// The page in a short window, such as a phone that's held sideways.
import json
import test_tabs { BoundingBox, BrowserTab, css, open_blank_tab, role, wait }
import ./camera { cell_height, cell_width, fit, left_of, top_of }
import ./helpers { frame, not_saved, stage, stored_island }
import ./rules/island { Island }
import ./rules/plan { Piece, Plan }
import ./rules/spot { Spot, all_spots }

with test_tabs

fn with_full_wings(stories: Int) -> Island {
  var island = Island()
  island.found_palace()
  for story in 0..stories {
    for reach in 0..7 {
      for column in [7 - reach, 11 + reach] { island.apply(1, :build(Spot(column, story), :hall)) }
    }
  }

  island
}

fn open_phone(width: Int, height: Int, island: Island) -> BrowserTab {
  tab = open_blank_tab()
  tab.add_touch_screen()
  tab.resize(width, height)
  tab.visit("/")
  tab.set_frame_rate(4)
  tab.store(:unsent, "island", json.encode(island))
  wait(frame)
  tab
}

// Where a cell is in the window, while the whole palace is shown.
fn cell_box(picture: BoundingBox, plan: Plan, spot: Spot) -> BoundingBox {
  camera = fit(plan, picture.width, picture.height)
  BoundingBox {
    x: picture.x + camera.x + left_of(spot) * camera.scale,
    y: picture.y + camera.y + top_of(spot) * camera.scale,
    width: cell_width * camera.scale,
    height: cell_height * camera.scale,
  }
}

fn is_on_screen(box: BoundingBox, width: Int, height: Int) -> Bool {
  box.x >= 0.0
    and box.y >= 0.0
    and box.x + box.width <= F64(width)
    and box.y + box.height <= F64(height)
}

test "the far east ground cell can be built in by any corner, without scrolling" {
  set_time_limit(120s)
  (width, height) = each((844, 390), (667, 375))
  (island, far_east) = (with_full_wings(each(1, 6)), Spot(17, 0))
  tab = open_phone(width, height, island)
  boxes = tab.bounding_boxes(css(".tool, #moving"))
  expect boxes.size == 8 and boxes.all(box => is_on_screen(box, width, height))

  picture = tab.bounding_box(stage)
  cell = cell_box(picture, island.palaces[1].plan(), far_east)
  for x in [2.0, cell.width - 2.0] {
    for y in [2.0, cell.height - 2.0] {
      for (tool, piece) in [("Storeroom", Piece.storeroom), ("Hall", Piece.hall)] {
        tab.tap(tool)
        tab.finger_down(stage, cell.x - picture.x + x, cell.y - picture.y + y)
        tab.finger_up()
        expect json.decode<Island>(stored_island(tab)).palaces[1].plan().pieces[far_east] == piece
      }
    }
  }

  expect tab.is_disabled("Zoom out") and tab.bounding_box(stage) == picture
}

test "in any window, the tools show with the whole palace, and no button covers a cell" {
  set_time_limit(120s)
  (width, height) = each(
    (1024, 600),
    (1366, 650),
    (1280, 800),
    (932, 430),
    (844, 390),
    (667, 375),
    (568, 320),
    (390, 844),
  )
  island = with_full_wings(each(1, 6))
  tab = open_phone(width, height, island)
  buttons = tab.bounding_boxes(css("button"))
  picture = tab.bounding_box(stage)
  expect (buttons + [picture]).all(box => is_on_screen(box, width, height))

  plan = island.palaces[1].plan()
  for spot in all_spots.filter(spot => plan.objection(spot, :storeroom) is none) {
    cell = cell_box(picture, plan, spot)
    expect is_on_screen(cell, width, height) and not buttons.any(button => button.overlaps(cell))
  }
}

test "on a sideways phone, news of ships and of full storage covers no cell or tool" {
  set_time_limit(120s)
  (width, height) = each((844, 390), (667, 375))
  tab = open_phone(width, height, with_full_wings(1))
  tab.set_storage_full(true)
  wait(7s)
  expect tab.is_visible("First Light is earned. A ship sails in.")
    and tab.screen().contains(not_saved)
  needed = tab.bounding_boxes(css(".tool, #moving"))
  for news in [css(".toasts"), role(:alert)] {
    box = tab.bounding_box(news)
    expect is_on_screen(box, width, height) and not needed.any(other => other.overlaps(box))
  }
}
