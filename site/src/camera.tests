import ./rules/sketch { plan_from }
import ./rules/spot { Column, all_spots }

test "every cell that could be built next is in view" (columns: List<Column>) {
  var plan = Plan()
  for column in columns {
    plan.build(
      Spot(column, plan.pieces.count((spot, _) => spot.column == column)),
      :hall,
    ) catch _ {}
  }

  for column in 11..each(11, 13, 14, 16, 18) {
    plan.build(Spot(column, 0), :hall) catch _ {}
  }

  (width, height) = each((1280.0, 500.0), (390.0, 420.0), (900.0, 200.0))
  camera = fit(plan, width, height)
  for spot in all_spots {
    if spot.is_sky() or spot.is_edge() or not plan.is_inside(spot.support()) { continue }
    left = camera.x + left_of(spot) * camera.scale
    top = camera.y + top_of(spot) * camera.scale
    expect left >= 0.0 and left + cell_width * camera.scale <= width
    expect top >= 0.0 and top + cell_height * camera.scale <= height
  }
}

test "a draft is in view together with what it takes down" {
  (long, high) = (plan_from(". . . H H H H H H"), plan_from(". . . H\n".repeat(4).trim()))
  both = fit(plan_from(". . . H\n".repeat(3) + ". . . H H H H H H"), 900, 300)
  expect fit(long, 900, 300, drafted: high) == both and fit(high, 900, 300, drafted: long) == both
  expect fit(long, 900, 300) != both and fit(high, 390, 300, drafted: long) != fit(high, 390, 300)
}
