// What stands where, and what the masons will agree to build or take down.
import json { Json }
import ./rulebook
import ./spot { Spot, Wing }

pub type Piece = hall | storeroom | porch | well
pub type Pieces = Map<Spot, Piece>

// Folding doors are either folded open or shut.
pub type Doors = open | shut

// What one use of a tool does, to a palace's plan or to a draft's.
pub type Step = build(spot: Spot, piece: Piece) | take_down(spot: Spot) | turn_doors(west: Spot)

// Why the masons won't take a step.
pub type Refusal =
  | over_court
  | too_high
  | too_far
  | unsupported
  | too_heavy
  | already_built
  | nothing_there
  | holds_others
  | no_doorway
  | has_fresco
  | no_doors_left

pub type Plan {
  pub readonly pieces: Pieces = Map(),
  // Each set of doors is filed under the cell to its west.
  pub readonly doors: Map<Spot, Doors> = Map(),
}
  // The court, the sky and the edges stay open.
  claim every spot, _ in @pieces {
    not (spot.is_over_court() or spot.is_sky() or spot.is_edge())
  }
  // Nothing floats, and nothing is cut off from the court.
  claim every spot, _ in @pieces { spot.support().is_court() or @pieces.has(spot.support()) }
  // A porch carries only another porch.
  claim every spot, piece in @pieces {
    piece == :porch or not rulebook.stands_on_a_porch(@pieces, spot)
  }
  // Doors hang only in doorways. Open ones in an outer wall would let light through it.
  claim every west, _ in @doors { rulebook.has_doorway(@pieces, west) }

pub Plan is Json

// The first two of those claims share Spot's methods with the code, so here they are without them.
pub proof fn every_piece_stands_in_a_wing(plan: Plan) {
  claim every spot, _ in plan.pieces {
    rulebook.is_in_a_wing(spot) and rulebook.is_held_up(plan.pieces, spot)
  }
}

pub fn Plan.new() -> Plan { Plan {} }

// Painters choose between rooms that tie by the order of the pieces, which is the order that they
// were built in. This puts them in one that only depends on where they are.
pub fn Plan.in_order(self) -> Plan {
  claim result == self

  spots = @pieces.keys().sorted_by(spot => spot.index())
  Plan { pieces: Map.of(spots, spot => (spot, @pieces[spot])), doors: @doors }
}

// A room has a roof. Every other cell is open, whether it's a light well, the court or the air.
pub fn Plan.is_room(self, spot: Spot) -> Bool {
  claim result == rulebook.is_room(@pieces, spot)

  has_room(@pieces, spot)
}

fn has_room(pieces: Pieces, spot: Spot) -> Bool {
  pieces.get(spot) is some(:hall | :storeroom | :porch)
}

pub fn Plan.rooms(self) -> List<Spot> { @pieces.keys().filter(spot => @is_room(spot)) }

pub fn Plan.has_wing(self, wing: Wing) -> Bool {
  claim result == any spot, _ in @pieces { rulebook.is_on_side(spot, wing) }

  @pieces.any((spot, _) => wing.has(spot))
}

pub fn Plan.is_inside(self, spot: Spot) -> Bool { encloses(@pieces, spot) }

fn encloses(pieces: Pieces, spot: Spot) -> Bool { spot.is_court() or pieces.has(spot) }

// Whether the east wall of this cell has a doorway. Outer walls have none.
pub fn Plan.has_doorway(self, west: Spot) -> Bool { makes_doorway(@pieces, west) }

fn makes_doorway(pieces: Pieces, west: Spot) -> Bool {
  claim result == rulebook.has_doorway(pieces, west)

  east = west.east() else return false
  is_inner_wall = encloses(pieces, west) and encloses(pieces, east)
  is_inner_wall and (has_room(pieces, west) or has_room(pieces, east))
}

// Doors stay as they are for as long as their doorway does.
pub spec fn drops_only_loose_doors(before: Plan, after: Plan) -> Bool {
  after.doors.size <= before.doors.size and every west: Spot {
    if rulebook.has_doorway(after.pieces, west) { after.doors.get(west) == before.doors.get(west) }
  }
}

pub fn Plan.take_step(edit self, step: Step) {
  match step {
    :build(spot, piece) => @build(spot, piece)
    :take_down(spot) => @take_down(spot)
    :turn_doors(west) => @turn_doors(west)
  }
}

// Builds a piece in an empty cell, or in place of another piece.
pub fn Plan.build(edit self, spot: Spot, piece: Piece) {
  claim succeeds == rulebook.may_build(old @pieces, spot, piece)
  claim drops_only_loose_doors(old self, self)
  claim if fails { identical(self, old self) } else { @pieces.get(spot) == piece }
  claim every other: Spot {
    other == spot or @pieces.get(other) == (old @pieces).get(other)
  }

  if @objection(spot, piece) is some(refusal) { fail refusal }
  @pieces[spot] = piece
  drop_loose_doors(edit @doors, @pieces)
}

// Why the masons won't build this, if they won't.
pub fn Plan.objection(self, spot: Spot, piece: Piece) -> Refusal? {
  claim (result is none) == rulebook.may_build(@pieces, spot, piece)

  if spot.is_over_court() { return :over_court }
  if spot.is_sky() { return :too_high }
  if spot.is_edge() { return :too_far }
  if not @is_inside(spot.support()) { return :unsupported }
  if @pieces.get(spot) == piece { return :already_built }
  if @overloads_a_porch(spot, piece) { return :too_heavy }
  none
}

// A porch's columns can carry another porch, but nothing heavier.
fn Plan.overloads_a_porch(self, spot: Spot, piece: Piece) -> Bool {
  if piece != :porch {
    return spot.story > 0 and @pieces.get(spot.support()) == :porch
  }

  above = spot.above() else return false
  @pieces.get(above) is some(:hall | :storeroom | :well)
}

pub fn Plan.take_down(edit self, spot: Spot) {
  claim succeeds == rulebook.may_take_down(old @pieces, spot)
  claim drops_only_loose_doors(old self, self)
  claim if fails { identical(self, old self) } else { not @pieces.has(spot) }
  claim every other: Spot {
    other == spot or @pieces.get(other) == (old @pieces).get(other)
  }

  if not @pieces.has(spot) { fail Refusal.nothing_there }
  if @pieces.any((other, _) => other.support() == spot) { fail Refusal.holds_others }
  @pieces.swap_remove(spot)
  drop_loose_doors(edit @doors, @pieces)
}

// Hangs open doors in a plain doorway, shuts open ones, and takes shut ones away.
pub fn Plan.turn_doors(edit self, west: Spot) {
  claim succeeds == rulebook.has_doorway(@pieces, west)
  claim identical(@pieces, old @pieces)
  claim if succeeds { @doors.get(west) == rulebook.turned((old @doors).get(west)) }
  claim every other: Spot {
    other == west or @doors.get(other) == (old @doors).get(other)
  }

  if not @has_doorway(west) { fail Refusal.no_doorway }
  match @doors.get(west) {
    none => @doors[west] = :open
    some(:open) => @doors[west] = :shut
    some(:shut) => @doors.swap_remove(west)
  }
}

// Each cell has the same piece as the one opposite, and each wall the same doors.
pub spec fn is_symmetrical(plan: Plan) -> Bool {
  every spot: Spot {
    plan.pieces.get(spot) == plan.pieces.get(Spot(18 - spot.column, spot.story))
      and (spot.column == 18
        or plan.doors.get(spot) == plan.doors.get(Spot(17 - spot.column, spot.story)))
  }
}

pub spec fn is_mirrored_from(copied: Wing, before: Plan, after: Plan) -> Bool {
  every spot: Spot {
    after.pieces.get(spot) == rulebook.mirrored_piece(before.pieces, copied, spot)
      and after.doors.get(spot) == rulebook.mirrored_doors(before.doors, copied, spot)
  }
}

// The plan with this wing as it is, and its mirror image in place of the other.
pub fn Plan.mirrored(self, copied: Wing) -> Plan {
  claim never panics
  claim is_mirrored_from(copied, self, result)

  var pieces = Pieces(), doors = Map<Spot, Doors>()
  for spot, piece in @pieces {
    invariant every cell: Spot {
      source = if copied.has(cell) { cell } else { cell.opposite() }
      is_done = copied.has(source) and not _rest.has(source)
      pieces.get(cell) == if is_done { @pieces.get(source) } else { none }
    }

    if not copied.has(spot) { continue }
    pieces[spot] = piece
    pieces[spot.opposite()] = piece
  }

  for west, set in @doors {
    invariant every cell: Spot {
      source = if copied.has(cell) { some(cell) } else { cell.opposite().west() }
      doors.get(cell)
        == if source is some(from) and copied.has(from) and not _rest.has(from) {
          @doors.get(from)
        } else {
          none
        }
    }

    if not copied.has(west) { continue }
    doors[west] = set

    // A mirror turns a cell's east wall into a west one.
    doors[west.opposite().west() else panic("doors are never in the edge's wall")] = set
  }

  Plan { pieces, doors }
}

// This can't take the whole plan, whose claim about doors only holds again once it's done.
fn drop_loose_doors(edit doors: Map<Spot, Doors>, pieces: Pieces) {
  doors.retain((west, _) => makes_doorway(pieces, west))
}
