// A plan that's only on paper, and what stands in the way of building it.
import ./palace { Palace, door_supply, is_fair }
import ./plan { Plan, Refusal }
import ./spot { Spot }

// `start` is the palace's plan when the draft began.
pub data Draft { start: Plan, plan: Plan }

pub fn Draft.is_out_of_date(self, palace: Palace) -> Bool { @start != palace.plan() }

// The cells that have a fresco, and in the draft a well or nothing.
pub fn Draft.clashes(self, palace: Palace) -> List<Spot> {
  claim every spot: Spot {
    result.has(spot) == (palace.frescoes.has(spot) and @plan.pieces.get(spot) is none | some(:well))
  }

  palace.frescoes.keys().filter(spot => not @plan.is_room(spot))
}

// Doors that are hung stay even if the oil goes, so a draft that hangs no others is never short.
pub fn Draft.door_sets_short(self, palace: Palace) -> Int {
  spec hangs_doors = any west, _ in @plan.doors { not palace.plan().doors.has(west) }
  claim result == if hangs_doors { max(@plan.doors.size - door_supply(palace), 0) } else { 0 }

  if @plan.doors.all((west, _) => palace.plan().doors.has(west)) { return 0 }
  max(@plan.doors.size - palace.paid_door_sets(), 0)
}

// Why this can't be built now, if it can't.
pub fn Draft.objection(self, palace: Palace) -> Refusal? {
  claim (result is none) == is_fair(palace, :build_draft(self))

  if @is_out_of_date(palace) { return :out_of_date }
  if @plan == palace.plan() { return :nothing_drafted }
  if not @clashes(palace).is_empty() { return :painted_since }
  short = @door_sets_short(palace)
  if short > 0 { :short_of_doors(short) } else { none }
}
