import ./sketch { plan_from }

test "the palace grows outward from the court, and upward" {
  var plan = Plan()
  expect plan.build(Spot(12, 0), :hall) fails Refusal.unsupported
  expect plan.build(Spot(11, 1), :hall) fails Refusal.unsupported
  for spot in [Spot(11, 0), Spot(12, 0), Spot(11, 1), Spot(7, 0), Spot(6, 0)] {
    plan.build(spot, :hall)
  }

  expect plan == plan_from(". . . . . H\nH H . . . H H")
}

test "the court, the sky and the edges can't be built on" {
  var plan = Plan()
  expect plan.build(Spot(8, 0), :hall) fails Refusal.over_court
  expect plan.build(Spot(10, 1), :porch) fails Refusal.over_court
  for story in 0..6 { plan.build(Spot(11, story), :hall) }
  expect plan.build(Spot(11, 6), :hall) fails Refusal.too_high
  for column in 12..18 { plan.build(Spot(column, 0), :hall) }
  expect plan.build(Spot(18, 0), :hall) fails Refusal.too_far
}

test "a porch carries only another porch, whichever was built first" {
  var plan = plan_from(". . . . H\n. . . P H")
  expect plan.build(Spot(11, 1), :hall) fails Refusal.too_heavy
  expect plan.build(Spot(12, 0), :porch) fails Refusal.too_heavy
  plan.build(Spot(11, 1), :porch)
  expect plan.build(Spot(11, 1), :well) fails Refusal.too_heavy
}

test "a piece can be rebuilt as another, even under a story" {
  var plan = plan_from(". . . H\n. . . H")
  expect plan.build(Spot(11, 0), :hall) fails Refusal.already_built
  plan.build(Spot(11, 0), :storeroom)
  expect plan == plan_from(". . . H\n. . . S")
}

test "a wing comes down from its top and its outer end" {
  var plan = plan_from(". . . . H\n. . . H H")
  expect plan.take_down(Spot(12, 0)) fails Refusal.holds_others
  expect plan.take_down(Spot(11, 0)) fails Refusal.holds_others
  expect plan.take_down(Spot(11, 1)) fails Refusal.nothing_there
  for spot in [Spot(12, 1), Spot(12, 0), Spot(11, 0)] { plan.take_down(spot) }
  expect plan == Plan()
}

test "doors are hung, then shut, then taken away" {
  var plan = plan_from(". . . H H")
  for sketch in [". . . H/H", ". . . H|H", ". . . H H"] {
    plan.turn_doors(Spot(11, 0))
    expect plan == plan_from(sketch)
  }
}

test "doors need a doorway, and go when it does" {
  var plan = plan_from(". . ./H W/H")
  expect plan.turn_doors(Spot(each(7, 9, 13, 18), 0)) fails Refusal.no_doorway
  plan.take_down(Spot(13, 0))
  expect plan.doors.keys() == [Spot(10, 0)]
  plan.build(Spot(11, 0), :well)
  expect plan.doors.is_empty()
}

test "a saved plan isn't read if it has doors in no doorway, or a load on a porch" {
  saved = json.encode(plan_from(". . . P\n. . . P H/W"))
  expect json.try_decode<Plan>(saved) is not none
  (good, bad) = each((`"hall"`, `"well"`), (`"story":1},"porch"`, `"story":1},"hall"`))
  expect saved.contains(good)
  expect json.try_decode<Plan>(saved.replace(good, bad)) is none
}

test "a wing is mirrored with its doors, and the other's pieces and doors give way" {
  plan = plan_from(". . H . . . . . P/W\nH/H S S|. . ./H H|H")
  expect plan.mirrored(:east) == plan_from("W/P . . . . . P/W\nH|H H/. . ./H H|H")
  expect plan.mirrored(:west) == plan_from(". . H . . . . . H . .\nH/H S S|. . .|S S H/H")
}

test "a mirror reaches the far end of a wing, and an empty wing clears the other" {
  plan = plan_from(". . . H H H H H H/P")
  expect plan.mirrored(:east) == plan_from("P/H H H H H H . . . H H H H H H/P")
  expect plan.mirrored(:west) == Plan()
}
