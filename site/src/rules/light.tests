import ./plan { Piece }
import ./sketch { plan_from }
import ./spot { Column, all_spots }

// The brightness of each piece in one story of the east wing, from the court outward.
fn east_wing(sketch: Str, story: Int = 0) -> List<Int> {
  daylight = Daylight(plan_from(sketch))
  all_spots
    .filter(spot => spot.story == story and spot.column > 10 and daylight.plan.pieces.has(spot))
    .map(spot => Int(daylight.at(spot)))
}

test "each doorway takes two, until the roof hatch is the better way" {
  expect east_wing(". . . H H H H") == [8, 6, 4, 4]
}

test "a story above covers the hatches, and shades the court" {
  expect east_wing(". . . H H H H H H\n. . . H H H H H H") == [7, 5, 3, 1, 0, 0]
}

test "open doors take one, and shut doors take everything" {
  expect east_wing(". . ./H/H/H/H") == [9, 8, 7, 6]
  expect east_wing(". . . . H\n. . . H|H") == [8, 0]
}

test "a storeroom's narrow doors take four, going in and coming out" {
  expect east_wing(". . . . H\n. . . S H") == [6, 2]
}

test "only a porch takes light from outside the palace" {
  expect east_wing(". . . S H H H") == [6, 4, 4, 4]
  expect east_wing(". . . S H H P") == [6, 5, 7, 9]
  expect east_wing(". . . P P P H") == [9, 8, 7, 5]
}

test "a porch at the very end of a wing has daylight too" {
  expect east_wing(". . . S S S S S S P").last() == 9
}

test "a well lights both sides, and loses one for each story of its shaft" {
  sketch = ". . . H H H W H\n. . . H H H W H\n. . . H H H W H"
  expect east_wing(sketch) == [6, 4, 6, 8, 6]

  // Upstairs, the wall that faces the court is an outer wall, and has no doorway.
  expect east_wing(sketch, story: 2) == [4, 6, 8, 10, 8]
}

test "a room anywhere above a well puts it out, and nothing shines through it" {
  expect east_wing(". . . . H\n. . . . W H\n. . . H W H") == [8, 0, 0]
}

test "the best path needn't be the shortest" {
  daylight = Daylight(plan_from(". . . S/H/H/W"))
  expect daylight.at(Spot(11, 0)) == 7
  path = daylight.best_path(Spot(11, 0))
  expect path.first() == Spot(14, 6)
  expect path[6..] == [Spot(14, 0), Spot(13, 0), Spot(12, 0), Spot(11, 0)]
}

// Some passages lose the same, so only this tells them apart. The trace shows their names.
test "each pair of neighbors is joined by the passage that the rules name" {
  (sketch, eastward, westward): (Str, Passage?, Passage?) = each(
    ("H H", :doorway, :doorway),
    ("H S", :narrow_door, :narrow_door),
    ("H P", :doorway, :doorway),
    ("H W", none, :doorway),
    ("H .", none, none),
    ("S S", :narrow_door, :narrow_door),
    ("S P", :narrow_door, :narrow_door),
    ("S W", none, :narrow_door),
    ("S .", none, none),
    ("P P", :columns, :columns),
    ("P W", none, :columns),
    ("P .", none, :columns),
    ("W W", none, none),
    ("P/P", :folding_doors, :folding_doors),
    ("S/W", none, :folding_doors),
    ("P|P", none, none),
  )

  plan = plan_from(". . . {sketch}")
  expect passage(plan, Spot(11, 0), Spot(12, 0)) == eastward
  expect passage(plan, Spot(12, 0), Spot(11, 0)) == westward
}

// A slow model, which walks every path from the sky and keeps the best that reaches each cell.
fn walk(plan: Plan, spot: Spot, left: Int, edit best: Map<Spot, Int>) {
  if left <= 0 { return }
  best[spot] = max(best.get(spot) else 0, left)
  for next in all_spots {
    loss = rulebook.loss(plan.pieces, plan.doors, spot, next) else continue
    walk(plan, next, left - loss, edit best)
  }
}

test "brightness matches a walk of every path" (additions: List<(Column, Piece, Bool)>) {
  var plan = plan_from("H H S H W H H . . . P H H S H H P")
  for (column, piece, turns_doors) in additions {
    top = Spot(column, plan.pieces.count((spot, _) => spot.column == column))
    plan.build(top, piece) catch _ {}
    if turns_doors {
      plan.turn_doors(Spot(column, top.story / 2)) catch _ {}
    }
  }

  var best = Map<Spot, Int>()
  for column in 0..19 { walk(plan, Spot(column, 6), 10, edit best) }
  daylight = Daylight(plan)
  expect all_spots.all(spot => daylight.at(spot) == (best.get(spot) else 0))
}
