import ./palace { left_alone }
import ./sketch { plan_from }

fn bare(sketch: Str) -> Palace { Palace(plan_from(sketch)) }
fn painted(sketch: Str) -> Palace { left_alone(bare(sketch), 30) }

test "the copy that has the other's moves keeps its plan, and gains the other's frescoes" {
  (behind, ahead) = (painted(". . . H"), bare(". . . H/H"))
  (mine, theirs) = each((behind, ahead), (ahead, behind))
  joined = join([plan_from(each(". . .", ". . . H"))], mine, theirs) else panic("not joined")
  expect joined.plan() == ahead.plan() and joined.frescoes.values() == [8]
}

test "taking a room down is a move too" {
  (kept, cleared) = (bare(". . . H"), bare(". . ."))
  (mine, theirs) = each((kept, cleared), (cleared, kept))
  expect join([plan_from(". . . H")], mine, theirs) == cleared
}

test "copies aren't joined if that would cost a room, doors or a fresco" {
  (first, second) = each(
    (bare(". . . H P"), bare(". . . H S")),
    (bare(". . ./H"), bare(". . .|H")),
    (bare(". . . H H"), bare(". . .")),
    (painted(". . . H"), bare(". . .")),
    (painted(". . . H"), bare(". . . W")),
    (painted(". . . H"), painted(". . ./H")),
  )

  starts = [plan_from(". . . H")]
  expect join(starts, first, second) is none and join(starts, second, first) is none
}
