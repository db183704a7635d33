import json
import random
import ./island { Island }
import ./palace { Change }
import ./plan { Piece, Plan, Step }
import ./rulebook
import ./sketch { plan_from }
import ./version { Work }

fn settled(sketch: Str) -> Palace {
  var palace = Palace(plan_from(sketch))
  while palace.has_work() { palace.apply(:work) }
  palace
}

test "progress is counted as each request says" {
  // From the west, the light is 9, 4, 4, 4, 10, 8 upstairs, and 8, 8, 6, 2, 9, 7, 5, 4 below.
  palace = settled("P . . . H H H|W H\nP . . ./H H S|W H H H")
  expect Commission.all.map(commission => commission.progress(palace))
    == [7, 9, 2, 3, 2, 4, 0, 2, 9, 2, 7, 8]
}

test "an empty court has made no progress" {
  expect Commission.all.all(commission => commission.progress(settled(". . .")) == 0)
}

test "a room that a save lists with no jars holds no oil" {
  saved = json.encode(Palace(plan_from(". . . S")))
  palace = json.decode<Palace>(saved.replace(`"jars":[]`, `"jars":[[{"column":11,"story":0},0]]`))
  expect palace.jars.size == 1 and Commission.labyrinth.progress(palace) == 0
}

// A sketch of an east wing, or the same wing in the west. Its lines have to be equally long.
fn in_either_wing(sketch: Str) -> Palace {
  flipped = sketch.lines().map(line => line.bytes.reversed().utf8_lossy()).join("\n")
  Palace(plan_from(each(sketch, flipped)))
}

// The brightness of each room, outward from the court and then upward.
fn room_lights(palace: Palace) -> List<Int> {
  palace.plan().rooms().map(room => Int(palace.daylight.at(room)))
}

test "a room counts as lit by a well, though the court lights it just as much" {
  palace = settled("H W H . . . H W H")
  expect room_lights(palace) == [8, 8, 8, 8]
  expect Commission.well_rooms.progress(palace) == 4
}

test "a deep well counts, though the court is just as deep" {
  palace = in_either_wing(". . . P W\n".repeat(5))
  expect room_lights(palace) == [5, 6, 7, 8, 9]
  expect Commission.deep_well.progress(palace) == 5
  expect Commission.well_rooms.progress(palace) == 5
}

test "one room can count for its depth by one path, and for its well by another" {
  palace = in_either_wing(". . ./H/H H H W")
  expect room_lights(palace) == [9, 8, 6, 8]
  expect Commission.inner_room.progress(palace) == 3
  expect Commission.well_rooms.progress(palace) == 2
}

test "a vista is the longer of two paths that tie" {
  palace = in_either_wing(". . . H P P P P P P")
  expect room_lights(palace) == [8, 6, 5, 6, 7, 8, 9]
  expect Commission.long_vista.progress(palace) == 5
}

test "a well that brings less than a room's brightness counts for nothing" {
  palace = in_either_wing(". . ./H W H")
  expect room_lights(palace) == [9, 8]
  expect Commission.well_rooms.progress(palace) == 1
}

test "a room between two wells counts once, and their depths aren't added" {
  palace = in_either_wing(". . . W H W")
  expect room_lights(palace) == [8]
  expect Commission.well_rooms.progress(palace) == 1
  expect Commission.deep_well.progress(palace) == 1
}

// Most of these are moves that the masons accept, so that a few hundred make a large palace.
fn random_change(edit rng: random.Rng, plan: Plan) -> Change {
  column = 1 + rng.below(17)
  height = plan.pieces.count((spot, _) => spot.column == column)
  spot = Spot(column, rng.below(height + 1))
  match rng.below(10) {
    0..=5 => :step(:build(spot, Piece.all[rng.below(4)]))
    6 | 7 => :step(:turn_doors(spot))
    8 => :step(:take_down(spot))
    else => :work
  }
}

fn mirrored(change: Change) -> Change {
  match change {
    :step(:build(spot, piece)) => :step(:build(Spot(18 - spot.column, spot.story), piece))
    :step(:take_down(spot)) => :step(:take_down(Spot(18 - spot.column, spot.story)))
    :step(:turn_doors(west)) => :step(:turn_doors(Spot(17 - west.column, west.story)))
    :build_draft(_) => panic("these games have no drafts")
    :work => :work
  }
}

test "a game and its mirror image make the same progress on every commission" (seed: u32) {
  set_time_limit(120s)
  var rng = random.new(seed), palace = Palace(Plan()), image = Palace(Plan())
  for _ in 0..300 {
    change = random_change(edit rng, palace.plan())
    palace.apply(change) catch _ { continue }
    image.apply(mirrored(change))
    expect Commission.all.map(commission => commission.progress(palace))
      == Commission.all.map(commission => commission.progress(image))
  }
}

// A slow model, which lists every path from the sky that's still bright, and what it has passed.
data Walk { end: Spot, light: Int, rooms: Int = 0, wells: Int = 0 }

fn walk_on(plan: Plan, walk: Walk, edit walks: List<Walk>) {
  if walk.light < 5 { return }
  if rulebook.is_room(plan.pieces, walk.end) { walks.push(walk) }
  for (east, up) in [(-1, 0), (1, 0), (0, -1), (0, 1)] {
    end = Spot.find(walk.end.column + east, walk.end.story + up) else continue
    loss = rulebook.loss(plan.pieces, plan.doors, walk.end, end) else continue
    rooms = walk.rooms + Int(rulebook.is_room(plan.pieces, end))
    wells = walk.wells + Int(plan.pieces.get(end) == :well)
    walk_on(plan, Walk { end, light: walk.light - loss, rooms, wells }, edit walks)
  }
}

fn best_walks(plan: Plan) -> List<Walk> {
  var walks = List<Walk>()
  for column in 0..19 {
    walk_on(plan, Walk { end: Spot(column, 6), light: 10 }, edit walks)
  }

  walks.filter(walk => walks.all(other => other.end != walk.end or other.light <= walk.light))
}

test "the commissions about paths match a walk of every path" (seed: u32) {
  set_time_limit(120s)
  var rng = random.new(seed), palace = Palace(Plan())
  for _ in 0..300 {
    palace.apply(random_change(edit rng, palace.plan())) catch _ { continue }
    walks = best_walks(palace.plan())
    most_rooms = walks.map(walk => walk.rooms).max() else 0
    most_wells = walks.map(walk => walk.wells).max() else 0
    well_rooms = Set.of(walks.filter(walk => walk.wells > 0).map(walk => walk.end))
    expect Commission.inner_room.progress(palace) == most_rooms
    expect Commission.long_vista.progress(palace) == most_rooms
    expect Commission.deep_well.progress(palace) == most_wells
    expect Commission.well_rooms.progress(palace) == well_rooms.size
  }
}

fn play(edit island: Island, steps: [Step]) {
  for step in steps { island.apply(1, :step(step)) }
  while island.palaces[1].has_work() { island.apply(1, :work) }
}

fn raise(edit island: Island, column: Int, piece: Piece, stories: Int) {
  for story in 0..stories {
    island.apply(1, :step(:build(Spot(column, story), piece))) catch :already_built {}
  }
}

fn shut_up_dim_rooms(edit island: Island) {
  for room in island.palaces[1].plan().rooms() {
    daylight = copy island.palaces[1].daylight
    source = daylight.source(room) else continue
    if band_of(daylight.at(room)) != :dim or source.story != room.story { continue }
    west = if source.column < room.column { source } else { room }
    if not daylight.plan.has_doorway(west) { continue }
    while island.palaces[1].plan().doors.get(west) != :shut {
      play(edit island, [:turn_doors(west)])
    }
  }
}

test "one palace can earn every commission, by moves that a player can make" {
  set_time_limit(120s)
  var island = Island()
  island.found_palace(Work { tab: 0, number: 1 })

  // The west wing has storerooms to pay for doors, and a deep well.
  for at, piece in [Piece.porch, :storeroom, :storeroom, :storeroom, :porch, :well, :porch] {
    raise(edit island, 7 - at, piece, 5)
  }

  play(edit island, [])

  // The east wing begins as a long vista, which is then buried under six stories.
  for column in 11..=15 { raise(edit island, column, :hall, 1) }
  play(edit island, List.filled_by(5, at => Step.turn_doors(Spot(10 + at, 0))))
  for column in 11..=17 { raise(edit island, column, :hall, 6) }
  for column in 4..=6 { raise(edit island, column, :storeroom, 6) }
  for story in reverse 0..6 {
    play(edit island, [:build(Spot(11, story), :porch), :build(Spot(17, story), :porch)])
  }

  shut_up_dim_rooms(edit island)

  expect Commission.all.filter(commission => not island.has_earned(1, commission)) == []
  expect Commission.long_vista.progress(island.palaces[1]) < 5
}
