import ./helpers { palace_from }
import ./palace { left_alone }
import ./sketch { plan_from }

fn painted(sketch: Str) -> Palace { left_alone(palace_from(sketch), 30) }

test "the copy that has the other's moves keeps its plan, and gains the other's frescoes" {
  (behind, ahead) = (painted(". . . H"), palace_from(". . . H/H"))
  (mine, theirs) = each((behind, ahead), (ahead, behind))
  joined = join([plan_from(each(". . .", ". . . H"))], mine, theirs) else panic("not joined")
  expect joined.plan() == ahead.plan() and joined.frescoes.values() == [8]
}

test "taking a room down is a move too" {
  (kept, cleared) = (palace_from(". . . H"), palace_from(". . ."))
  (mine, theirs) = each((kept, cleared), (cleared, kept))
  expect join([plan_from(". . . H")], mine, theirs) == cleared
}

test "copies aren't joined if that would cost a room, doors or a fresco" {
  (first, second) = each(
    (palace_from(". . . H P"), palace_from(". . . H S")),
    (palace_from(". . ./H"), palace_from(". . .|H")),
    (palace_from(". . . H H"), palace_from(". . .")),
    (painted(". . . H"), palace_from(". . .")),
    (painted(". . . H"), palace_from(". . . W")),
    (painted(". . . H"), painted(". . ./H")),
  )

  starts = [plan_from(". . . H")]
  expect join(starts, first, second) is none and join(starts, second, first) is none
}
