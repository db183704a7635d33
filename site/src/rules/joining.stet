// Makes one palace of two tabs' copies, where that loses nothing of either.
import ./palace { Palace, has_frescoes_of_both, keeps_frescoes }
import ./plan { Plan }
import ./spot { Spot }

// Whatever was built, hung or taken away between `start` and `moved` is the same in `plan`.
pub spec fn keeps_moves(start: Plan, moved: Plan, plan: Plan) -> Bool {
  every spot: Spot {
    (piece, doors) = (moved.pieces.get(spot), moved.doors.get(spot))
    (piece == start.pieces.get(spot) or piece == plan.pieces.get(spot))
      and (doors == start.doors.get(spot) or doors == plan.doors.get(spot))
  }
}

fn has_moves(start: Plan, moved: Plan, plan: Plan) -> Bool {
  has_changes(start.pieces, moved.pieces, plan.pieces)
    and has_changes(start.doors, moved.doors, plan.doors)
}

fn has_changes<T: Equal>(start: Map<Spot, T>, moved: Map<Spot, T>, other: Map<Spot, T>) -> Bool {
  moved.all((spot, added) => start.get(spot) == added or other.get(spot) == added)
    and start.all((spot, _) => moved.has(spot) or not other.has(spot))
}

// The plan is always one that a tab really had, since a blend of two could have rooms that nothing
// holds up, or doors that no oil paid for. `starts` are the plans that either copy grew from.
pub fn join(starts: [Plan], mine: Palace, theirs: Palace) -> Palace? {
  spec has_my_moves = every start in starts { keeps_moves(start, mine.plan(), theirs.plan()) }
  claim if has_my_moves and keeps_frescoes(mine, theirs) { identical(result, some(theirs)) }
  claim if result is some(palace) {
    has_frescoes_of_both(palace, mine, theirs)
      and (identical(palace.plan(), mine.plan()) or identical(palace.plan(), theirs.plan()))
      and every start in starts {
        keeps_moves(start, mine.plan(), palace.plan())
          and keeps_moves(start, theirs.plan(), palace.plan())
      }
  }

  if starts.all(start => has_moves(start, mine.plan(), theirs.plan())) {
    theirs.with_frescoes_of(mine)
  } else if starts.all(start => has_moves(start, theirs.plan(), mine.plan())) {
    mine.with_frescoes_of(theirs)
  } else {
    none
  }
}
