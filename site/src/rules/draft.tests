import ./helpers { palace_from, worked }
import ./palace { Change, Strokes }
import ./sketch { plan_from }

fn draft_of(palace: Palace, sketch: Str) -> Draft {
  Draft { start: palace.plan(), plan: plan_from(sketch) }
}

fn built(palace: Palace, sketch: Str) -> Palace {
  palace.after(:build_draft(draft_of(palace, sketch)))
}

test "a wing that's built at once is painted in its finished light, the brightest first" {
  palace = built(Palace(Plan()), ". . . H W H\n. . . H W H")
  expect worked(palace, 2).painters.keys() == [Spot(11, 1), Spot(13, 1)]
  expect worked(palace, 30).frescoes.values() == [8, 8, 7, 7]
}

test "a painter carries on only in a room that stays bright" {
  palace = palace_from("H . . . H", beats: 5)
  expect built(palace, "H|. . . P H").painters == Map.of_pairs([(Spot(11, 0), Strokes(3))])
}

test "jars are cleared only where the finished room is too small for them" {
  palace = palace_from(". . . H H H\n. . .|S S H", beats: 9)
  expect palace.jars.values() == [9, 9, 3]
  expect built(palace, ". . . H H H\n. . .|S H S").jars.keys() == [Spot(11, 0), Spot(13, 0)]
}

test "the order in which a draft was drawn doesn't decide between rooms that tie" {
  var west_first = Plan(), east_first = Plan()
  for column in [7, 11] { west_first.build(Spot(column, 0), :hall) }
  for column in [11, 7] { east_first.build(Spot(column, 0), :hall) }
  palaces = [west_first, east_first].map(plan => {
    worked(Palace(Plan()).after(:build_draft(Draft { start: Plan(), plan })), 1)
  })

  expect palaces[0] == palaces[1]
}

test "a draft is refused if it changes nothing, or has no room for a fresco" {
  palace = palace_from(". . . H H", beats: 14)
  expect built(palace, ". . . H H") fails DraftRefusal.nothing_drafted
  expect built(palace, each(". . . W H", ". . . H", ". . .")) fails DraftRefusal.painted_since
  expect draft_of(palace, ". . . W").clashes(palace) == [Spot(11, 0), Spot(12, 0)]
  expect built(palace, ". . . P S").frescoes == palace.frescoes
}

test "a draft is refused while the palace's pieces or doors differ from when it began" {
  var palace = palace_from(". . . H")
  build = Change.build_draft(draft_of(palace, ". . . H H"))
  expect palace.after(:step(:build(Spot(7, 0), :well))).after(build) fails DraftRefusal.out_of_date
  for _ in 0..2 {
    palace.apply(:step(:turn_doors(Spot(10, 0))))
    expect palace.after(build) fails DraftRefusal.out_of_date
  }

  palace.apply(:step(:turn_doors(Spot(10, 0))))
  expect worked(palace, 14).after(build).plan() == plan_from(". . . H H")
}

test "new doors need the oil that's in store now, and not what the draft would store" {
  dark = ". . . H\n. . .|S"
  many_doors = ". . . H H H H\n. . .|S/S/S/S"
  expect built(palace_from(dark, beats: 5), many_doors) fails DraftRefusal.short_of_doors(2)
  expect built(palace_from(dark, beats: 6), many_doors) fails DraftRefusal.short_of_doors(1)

  // This oil pays, though the draft leaves no room for it.
  palace = built(palace_from(dark, beats: 6), ". . ./H/H/H")
  expect palace.jar_count() == 0 and palace.plan().doors.size == 3
}

test "doors whose oil has gone can be kept or shut, but not moved" {
  palace = palace_from(". . ./H/H/H/H")
  expect built(palace, ". . ./H|H/H H H").plan().doors.size == 3
  expect built(palace, ". . . H/H/H/H/H") fails DraftRefusal.short_of_doors(2)
  expect built(palace, ". . . H H H/H/H").plan().doors.size == 2
}
