import random
import ./helpers { palace_from, worked }
import ./plan { Piece, Plan }
import ./sketch { plan_from }
import ./spot { Spot }

fn mirrored(palace: Palace, copied: Wing) -> Palace { palace.after(mirroring_move(palace, copied)) }

test "frescoes, painters and jars aren't copied, and come to the new rooms in their own time" {
  palace = palace_from(". . . . . H\n. . . H H|S", beats: 13)
  expect palace.frescoes.size == 1 and palace.painters.size == 1 and palace.jar_count() == 9
  image = mirrored(palace, :east)
  expect (image.frescoes, image.painters, image.jars)
    == (palace.frescoes, palace.painters, palace.jars)
  expect worked(image, 30).frescoes.size == 4 and worked(image, 30).jar_count() == 18
}

test "wings only match if their doors do too" {
  copied = each(Wing.all)
  for sketch in [". . .", "P|H/. . ./H|P"] {
    expect mirrored(palace_from(sketch), copied) fails MirrorRefusal.wings_match
  }

  expect mirrored(palace_from("H|. . ./H"), :west).plan() == plan_from("H|. . .|H")
  expect mirrored(palace_from("H . . ./H"), :west).plan() == plan_from("H . . . H")
}

test "a fresco in the other wing stays if its cell is still a room, and otherwise stops the mirror" {
  palace = palace_from("H H . . . " + each("H", "H W", "W H"), beats: 20)
  expect mirrored(palace, :east) fails MirrorRefusal.would_lose_fresco

  painted = palace_from("H H . . . S S", beats: 20)
  expect mirrored(painted, :east).frescoes == painted.frescoes and painted.frescoes.size == 3
}

test "in the other wing, a painter stays in the light, and jars in a room that can hold them" {
  expect mirrored(palace_from("H . . . S", beats: 5), :east).painters[Spot(7, 0)] == 4
  expect mirrored(palace_from("H . . .|H", beats: 5), :east).painters.is_empty()

  stored = palace_from("H H . . . H H\nS S|. . . S H", beats: 9)
  expect stored.jars.keys() == [Spot(7, 0), Spot(6, 0), Spot(12, 0)]
  expect mirrored(stored, :east).jars.keys() == [Spot(7, 0), Spot(12, 0)]
}

test "the doors that it hangs need the oil that's in store now" {
  expect mirrored(palace_from(". . ./H/H"), :east) fails MirrorRefusal.short_of_doors(2)
  dark = ". . . H H\n. . .|S/S"
  expect mirrored(palace_from(dark, beats: 5), :east) fails MirrorRefusal.short_of_doors(1)
  expect mirrored(palace_from(dark, beats: 6), :east).plan().doors.size == 4

  // The doors that give way are free again, and those whose oil has gone can stay.
  expect mirrored(palace_from("H/H H . . ./H"), :east).plan() == plan_from("H/. . ./H")
  expect mirrored(palace_from("H|H|. . ./H/H"), :east).plan() == plan_from("H/H/. . ./H/H")
}

test "a mirror that's been offered is refused once a fresco or another move is in its way" {
  palace = palace_from("H . . . W")
  move = mirroring_move(palace, :east)
  expect worked(palace, 13).after(move) fails DraftRefusal.painted_since
  expect palace.after(:step(:build(Spot(6, 0), :hall))).after(move) fails DraftRefusal.out_of_date
  expect worked(palace, 12).after(move).plan() == plan_from("W . . . W")
}

// A wing as a player sees it: each story and distance from the court, with its piece, its
// light and the doors on its side toward the court.
fn survey(palace: Palace, wing: Wing) -> List<Text> {
  var cells = List<Text>()
  for story in 0..6 {
    for distance in 1..=7 {
      spot = Spot(if wing == :west { 8 - distance } else { 10 + distance }, story)
      doors = palace.plan().doors.get(if wing == :west { spot } else { Spot(9 + distance, story) })
      piece = palace.plan().pieces.get(spot)
      cells.push("{piece?.name else ""} {palace.daylight.at(spot)} {doors?.name else ""}")
    }
  }

  cells
}

test "after a mirror in any game, both wings are as the copied one was" (seed: u32) {
  set_time_limit(120s)
  var rng = random.new(seed), palace = Palace(Plan())
  for _ in 0..150 {
    column = 1 + rng.below(17)
    spot = Spot(column, rng.below(palace.plan().pieces.count((at, _) => at.column == column) + 1))
    change: Change = match rng.below(20) {
      0..=12 => :step(:build(spot, Piece.all[rng.below(4)]))
      13..=15 => :step(:turn_doors(spot))
      16..=18 => :work
      else => {
        copied = Wing.all[rng.below(2)]
        wing = survey(palace, copied)
        image = mirrored(palace, copied) catch MirrorRefusal(refusal) {
          expect (refusal == :wings_match) == (survey(palace, copied.other()) == wing)
          continue
        }

        expect survey(image, :west) == wing and survey(image, :east) == wing
        expect image.frescoes == palace.frescoes
        mirroring_move(palace, copied)
      }
    }

    palace.apply(change) catch _ {}
  }
}
