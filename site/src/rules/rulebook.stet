// README.md's rules, written out a second time for claims and tests to judge the code by. Nothing
// here calls that code or uses its constants, so a slip there can't change both. Keep it that way.
import ./plan { Doors, Piece, Pieces }
import ./spot { Spot }

fn piece_at(pieces: Pieces, column: Int, story: Int) -> Piece? {
  if 0 <= column <= 18 and 0 <= story <= 6 { pieces.get(Spot { column, story }) } else { none }
}

pub fn is_room(pieces: Pieces, spot: Spot) -> Bool {
  pieces.has(spot) and pieces.get(spot) != :well
}

fn is_court(spot: Spot) -> Bool { spot.story == 0 and 8 <= spot.column <= 10 }

// Only the sky, which is above the sixth story, has any light of its own.
pub spec fn own_light(spot: Spot) -> Int {
  if spot.story == 6 { 10 } else { 0 }
}

// What light loses in one step, or none if it can't take that step.
pub fn loss(pieces: Pieces, doors: Map<Spot, Doors>, from: Spot, to: Spot) -> Int? {
  if from.column == to.column and from.story == to.story + 1 {
    loss_falling(pieces, from, to)
  } else if from.story == to.story and from.column + 1 == to.column {
    loss_sideways(pieces, doors.get(from), from, to)
  } else if from.story == to.story and from.column - 1 == to.column {
    loss_sideways(pieces, doors.get(to), from, to)
  } else {
    none
  }
}

// A story's walls take their share as the light leaves it for the open cell below.
fn loss_falling(pieces: Pieces, from: Spot, to: Spot) -> Int? {
  if is_room(pieces, from) { return none }
  if is_room(pieces, to) { return 6 }
  is_open_air = pieces.get(from) != :well
    and piece_at(pieces, from.column - 1, from.story) is none
    and piece_at(pieces, from.column + 1, from.story) is none
  if is_open_air { 0 } else { 1 }
}

fn loss_sideways(pieces: Pieces, doors: Doors?, from: Spot, to: Spot) -> Int? {
  if not is_room(pieces, to) or doors == :shut { return none }
  if doors == :open { return 1 }
  (left, entered) = (pieces.get(from), pieces.get(to))
  if entered == :porch and left != :hall and left != :storeroom { return 1 }
  is_outer_wall = left is none and not is_court(from)
  if is_outer_wall { return none }
  if left == :storeroom or entered == :storeroom { 4 } else { 2 }
}

// A doorway joins a room to another room, a well or the court. This asks about a cell's east wall.
pub fn has_doorway(pieces: Pieces, west: Spot) -> Bool {
  if west.column == 18 { return false }
  east = Spot { column: west.column + 1, story: west.story }
  (is_room(pieces, west) and (pieces.has(east) or is_court(east)))
    or (is_room(pieces, east) and (pieces.has(west) or is_court(west)))
}

pub spec fn stands_on_a_porch(pieces: Pieces, spot: Spot) -> Bool {
  piece_at(pieces, spot.column, spot.story - 1) == :porch
}
