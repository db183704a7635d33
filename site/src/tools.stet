// The builder's tools, and the step that each one would take where it's aimed.
import ./rules/plan { Piece, Plan, Step }
import ./rules/spot { Spot }

pub table Tool | label: Str   | piece: Piece? {
  look         | "Look"       | none
  hall         | "Hall"       | some(:hall)
  storeroom    | "Storeroom"  | some(:storeroom)
  porch        | "Porch"      | some(:porch)
  well         | "Light well" | some(:well)
  doors        | "Doors"      | none
  take_down    | "Take down"  | none
}

// A cell, and which of its two walls is the nearer.
pub data Aim { spot: Spot, leans_west: Bool = false }

pub fn Tool.step_at(self, plan: Plan, aim: Aim) -> Step? {
  if @piece is some(piece) { return :build(aim.spot, piece) }
  match self {
    :doors => :turn_doors(nearest_doorway(plan, aim))
    :take_down => :take_down(aim.spot)
    else => none
  }
}

// If only one of the cell's walls has a doorway, that's surely the one that was meant.
fn nearest_doorway(plan: Plan, aim: Aim) -> Spot {
  west = aim.spot.west() else return aim.spot
  prefers_west = aim.leans_west or not plan.has_doorway(aim.spot)
  if prefers_west and plan.has_doorway(west) { west } else { aim.spot }
}
