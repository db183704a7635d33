// What stands where, and what the masons will agree to build or take down.
import json { Json }
import ./rulebook
import ./spot { Spot }

pub type Piece = hall | storeroom | porch | well

// Folding doors are either folded open or shut.
pub type Doors = open | shut

pub type Refusal =
  | over_court
  | too_high
  | too_far
  | unsupported
  | too_heavy
  | already_built
  | nothing_there
  | holds_others
  | no_doorway
  | has_fresco
  | no_doors_left

pub type Plan {
  pub readonly pieces: Map<Spot, Piece> = Map(),
  // Each set of doors is filed under the cell to its west.
  pub readonly doors: Map<Spot, Doors> = Map(),
}
  // The court, the sky and the edges stay open.
  claim every spot, _ in @pieces {
    not (spot.is_over_court() or spot.is_sky() or spot.is_edge())
  }
  // Nothing floats, and nothing is cut off from the court.
  claim every spot, _ in @pieces { spot.support().is_court() or @pieces.has(spot.support()) }

pub Plan is Json

pub fn Plan.new() -> Plan { Plan {} }

// A room has a roof. Every other cell is open, whether it's a light well, the court or the air.
pub fn Plan.is_room(self, spot: Spot) -> Bool {
  claim result == rulebook.is_room(@pieces, spot)

  @pieces.get(spot) is some(:hall | :storeroom | :porch)
}

pub fn Plan.rooms(self) -> List<Spot> { @pieces.keys().filter(spot => @is_room(spot)) }

pub fn Plan.is_inside(self, spot: Spot) -> Bool { spot.is_court() or @pieces.has(spot) }

// Whether the east wall of this cell has a doorway. Outer walls have none.
pub fn Plan.has_doorway(self, west: Spot) -> Bool {
  east = west.east() else return false
  @is_inside(west) and @is_inside(east) and (@is_room(west) or @is_room(east))
}

// Builds a piece in an empty cell, or in place of another piece.
pub fn Plan.build(edit self, spot: Spot, piece: Piece) {
  claim if fails { identical(self, old self) } else { @pieces.get(spot) == piece }
  claim every other: Spot {
    other == spot or @pieces.get(other) == (old @pieces).get(other)
  }

  if @objection(spot, piece) is some(refusal) { fail refusal }
  @pieces[spot] = piece
  @drop_loose_doors()
}

// Why the masons won't build this, if they won't.
pub fn Plan.objection(self, spot: Spot, piece: Piece) -> Refusal? {
  if spot.is_over_court() { return :over_court }
  if spot.is_sky() { return :too_high }
  if spot.is_edge() { return :too_far }
  if not @is_inside(spot.support()) { return :unsupported }
  if @pieces.get(spot) == piece { return :already_built }
  if @overloads_a_porch(spot, piece) { return :too_heavy }
  none
}

// A porch's columns can carry another porch, but nothing heavier.
fn Plan.overloads_a_porch(self, spot: Spot, piece: Piece) -> Bool {
  if piece != :porch {
    return spot.story > 0 and @pieces.get(spot.support()) == :porch
  }

  above = spot.above() else return false
  @pieces.get(above) is some(:hall | :storeroom | :well)
}

pub fn Plan.take_down(edit self, spot: Spot) {
  claim if fails { identical(self, old self) } else { not @pieces.has(spot) }
  claim every other: Spot {
    other == spot or @pieces.get(other) == (old @pieces).get(other)
  }

  if not @pieces.has(spot) { fail Refusal.nothing_there }
  if @pieces.any((other, _) => other.support() == spot) { fail Refusal.holds_others }
  @pieces.swap_remove(spot)
  @drop_loose_doors()
}

// Hangs open doors in a plain doorway, shuts open ones, and takes shut ones away.
pub fn Plan.turn_doors(edit self, west: Spot) {
  claim identical(@pieces, old @pieces)

  if not @has_doorway(west) { fail Refusal.no_doorway }
  match @doors.get(west) {
    none => @doors[west] = :open
    some(:open) => @doors[west] = :shut
    some(:shut) => @doors.swap_remove(west)
  }
}

fn Plan.drop_loose_doors(edit self) {
  claim identical(@pieces, old @pieces)

  loose = @doors.keys().filter(west => not @has_doorway(west))
  @doors.retain((west, _) => not loose.has(west))
}
