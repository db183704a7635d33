// README.md's rules, written out a second time for claims and tests to judge the code by. Nothing
// here calls that code or uses its constants, so a slip there can't change both. Keep it that way.
import ./plan { Doors, Piece, Pieces }
import ./spot { Spot, Wing }

fn piece_at(pieces: Pieces, column: Int, story: Int) -> Piece? {
  if 0 <= column <= 18 and 0 <= story <= 6 { pieces.get(Spot { column, story }) } else { none }
}

pub fn is_room(pieces: Pieces, spot: Spot) -> Bool {
  pieces.has(spot) and pieces.get(spot) != :well
}

fn is_court(spot: Spot) -> Bool { spot.story == 0 and 8 <= spot.column <= 10 }

// Only the sky, which is above the sixth story, has any light of its own.
pub spec fn own_light(spot: Spot) -> Int {
  if spot.story == 6 { 10 } else { 0 }
}

// What light loses in one step, or none if it can't take that step.
pub fn loss(pieces: Pieces, doors: Map<Spot, Doors>, from: Spot, to: Spot) -> Int? {
  if from.column == to.column and from.story == to.story + 1 {
    loss_falling(pieces, from, to)
  } else if from.story == to.story and from.column + 1 == to.column {
    loss_sideways(pieces, doors.get(from), from, to)
  } else if from.story == to.story and from.column - 1 == to.column {
    loss_sideways(pieces, doors.get(to), from, to)
  } else {
    none
  }
}

// A story's walls take their share as the light leaves it for the open cell below.
fn loss_falling(pieces: Pieces, from: Spot, to: Spot) -> Int? {
  if is_room(pieces, from) { return none }
  if is_room(pieces, to) { return 6 }
  is_open_air = pieces.get(from) != :well
    and piece_at(pieces, from.column - 1, from.story) is none
    and piece_at(pieces, from.column + 1, from.story) is none
  if is_open_air { 0 } else { 1 }
}

fn loss_sideways(pieces: Pieces, doors: Doors?, from: Spot, to: Spot) -> Int? {
  if not is_room(pieces, to) or doors == :shut { return none }
  if doors == :open { return 1 }
  (left, entered) = (pieces.get(from), pieces.get(to))
  if entered == :porch and left != :hall and left != :storeroom { return 1 }
  is_outer_wall = left is none and not is_court(from)
  if is_outer_wall { return none }
  if left == :storeroom or entered == :storeroom { 4 } else { 2 }
}

// A doorway joins a room to another room, a well or the court. This asks about a cell's east wall.
pub fn has_doorway(pieces: Pieces, west: Spot) -> Bool {
  if west.column == 18 { return false }
  east = Spot { column: west.column + 1, story: west.story }
  (is_room(pieces, west) and (pieces.has(east) or is_court(east)))
    or (is_room(pieces, east) and (pieces.has(west) or is_court(west)))
}

pub spec fn stands_on_a_porch(pieces: Pieces, spot: Spot) -> Bool {
  piece_at(pieces, spot.column, spot.story - 1) == :porch
}

// A wing is at most 7 cells long and 6 high.
pub spec fn is_in_a_wing(spot: Spot) -> Bool {
  spot.story < 6 and (1 <= spot.column <= 7 or 11 <= spot.column <= 17)
}

// Which way is away from the court.
spec fn outward(spot: Spot) -> Int {
  if spot.column < 9 { -1 } else { 1 }
}

pub spec fn is_held_up(pieces: Pieces, spot: Spot) -> Bool {
  if spot.story > 0 {
    return piece_at(pieces, spot.column, spot.story - 1) is not none
  }

  spot.column is 7 | 11 or piece_at(pieces, spot.column - outward(spot), 0) is not none
}

pub spec fn may_build(pieces: Pieces, spot: Spot, piece: Piece) -> Bool {
  spares_porches = if piece == :porch {
    piece_at(pieces, spot.column, spot.story + 1) is none | some(:porch)
  } else {
    not stands_on_a_porch(pieces, spot)
  }

  is_in_a_wing(spot) and is_held_up(pieces, spot) and pieces.get(spot) != piece and spares_porches
}

pub spec fn may_take_down(pieces: Pieces, spot: Spot) -> Bool {
  pieces.has(spot)
    and piece_at(pieces, spot.column, spot.story + 1) is none
    and (spot.story > 0 or piece_at(pieces, spot.column + outward(spot), 0) is none)
}

pub spec fn turned(doors: Doors?) -> Doors? {
  if doors is none { :open } else if doors == :open { :shut } else { none }
}

// There are 2 sets, and one more for every 6 jars in store.
pub spec fn door_sets(jars: Int) -> Int { 2 + jars / 6 }

pub spec fn most_jars(piece: Piece?) -> Int {
  if piece == :storeroom { 9 } else if piece == :hall { 3 } else if piece == :porch { 2 } else { 0 }
}

pub spec fn is_on_side(spot: Spot, wing: Wing) -> Bool {
  if wing == :west { spot.column < 9 } else { spot.column > 9 }
}

// What a mirror leaves in a cell.
pub spec fn mirrored_piece(pieces: Pieces, copied: Wing, spot: Spot) -> Piece? {
  pieces.get(
    if is_on_side(spot, copied) { spot } else { Spot { ..spot, column: 18 - spot.column } }
  )
}

// What it leaves in a cell's east wall.
pub spec fn mirrored_doors(doors: Map<Spot, Doors>, copied: Wing, west: Spot) -> Doors? {
  if west.column == 18 { return none }
  doors.get(if is_on_side(west, copied) { west } else { Spot { ..west, column: 17 - west.column } })
}
