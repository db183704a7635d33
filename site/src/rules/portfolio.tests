import ./draft { DraftRefusal }
import ./helpers { palace_from, worked }
import ./mirroring { MirrorRefusal }
import ./plan { Piece, Refusal }
import ./sketch { plan_from }
import ./spot { Spot }

fn opened(palace: Palace) -> Portfolio {
  var portfolio = Portfolio()
  portfolio.open(0, palace)
  portfolio
}

fn drafted(portfolio: Portfolio) -> Plan { (portfolio.draft(0) else panic("none is open")).plan }

test "a draft may hang any number of doors, and Undo goes back through every step" {
  palace = palace_from(". . . H H H H")
  var portfolio = opened(palace)
  for step in 0..1204 {
    portfolio.take_step(0, palace, :turn_doors(Spot(10 + step % 4, 0)))
  }

  expect drafted(portfolio) == plan_from(". . ./H/H/H/H")
  for _ in 0..1204 { portfolio.undo(0, palace) }
  expect drafted(portfolio) == palace.plan() and not portfolio.can_undo(0, palace)
}

test "a fresco that's finished under a drafted well only stops steps that leave it no room" {
  bare = palace_from(". . . H")
  (palace, room) = (worked(bare, 15), Spot(11, 0))
  var portfolio = opened(bare)
  portfolio.take_step(0, bare, :build(room, :well))
  expect portfolio.take_step(0, palace, :take_down(room)) fails Refusal.has_fresco
  portfolio.take_step(0, palace, :build(Spot(12, 0), :hall))
  portfolio.take_step(0, palace, :build(room, :porch))
  expect portfolio.take_step(0, palace, :build(room, :well)) fails Refusal.has_fresco
  expect drafted(portfolio) == plan_from(". . . P H")
}

test "a draft that's out of date can't be changed" {
  palace = Palace(Plan())
  var portfolio = opened(palace)
  for column in [11, 12] {
    portfolio.take_step(0, palace, :build(Spot(column, 0), :hall))
  }

  portfolio.undo(0, palace)
  changed = palace_from("P . . .")
  expect portfolio.take_step(0, changed, :build(Spot(12, 0), :well)) fails DraftRefusal.out_of_date
  if each(true, false) { portfolio.undo(0, changed) } else { portfolio.redo(0, changed) }
  expect drafted(portfolio) == plan_from(". . . H")
}

test "a mirror is one step on the draft's own wings, with any number of doors" {
  palace = palace_from("W . . ./H/H")
  var portfolio = opened(palace)
  portfolio.take_step(0, palace, :build(Spot(13, 0), :porch))
  portfolio.mirror(0, palace, :east)
  expect drafted(portfolio) == plan_from("P H/H/. . ./H/H P")
  expect portfolio.mirror(0, palace, each(Wing.all)) fails MirrorRefusal.wings_match
  portfolio.undo(0, palace)
  expect drafted(portfolio) == plan_from("W . . ./H/H P")
  expect portfolio.mirror(0, Palace(Plan()), :east) fails MirrorRefusal.draft_out_of_date
  portfolio.redo(0, palace)
  expect drafted(portfolio) == plan_from("P H/H/. . ./H/H P")
}

test "a fresco only stops a mirror that changes its cell, and leaves it no room" {
  bare = palace_from("H . . . W H")
  palace = worked(bare, 15)
  var portfolio = opened(bare)
  expect portfolio.mirror(0, palace, each(Wing.all)) fails MirrorRefusal.would_lose_fresco
  expect not portfolio.can_undo(0, palace)

  // This well was drafted before the fresco under it was finished.
  portfolio.take_step(0, bare, :build(Spot(7, 0), :well))
  expect portfolio.mirror(0, palace, :west) fails MirrorRefusal.would_lose_fresco
  portfolio.mirror(0, palace, :east)
  expect drafted(portfolio) == plan_from("H W . . . W H")
}

test "drafts follow their palaces, with their steps, even into each other's places" {
  palaces = [". . .", ". . . H", ". . . P"].map(sketch => palace_from(sketch))
  var portfolio = Portfolio()
  for index, palace in palaces {
    portfolio.open(index, palace)
    portfolio.take_step(index, palace, :build(Spot(7, 0), :hall))
  }

  drafts = [0, 1, 2].map(index => portfolio.draft(index))
  new_places = Map.of_pairs([(Size(1), Size(2)), (Size(2), Size(3)), (Size(4), Size(5))])
  portfolio.follow(Relocations { new_places })
  expect [0, 2, 3].map(index => portfolio.draft(index)) == drafts
  expect portfolio.kept().drafts.size == 3 and portfolio.can_undo(3, palaces[2])
}

fn refusal_of(edit portfolio: Portfolio, palace: Palace, step: Step) -> Refusal? {
  portfolio.take_step(0, palace, step) catch Refusal(refusal) { return refusal }
  none
}

// These are few, so that steps often meet in one cell.
type Near = Int where 0 <= it <= 1
type Deed = build(Near, Near, Piece) | take_down(Near, Near) | turn_doors(Near) | undo | redo | open

test "a draft is a list of the palaces that the same moves would give, and a place in it" (
  deeds: [Deed; 30],
) {
  set_time_limit(120s)
  palace = palace_from(". . . H", beats: 15)
  var portfolio = opened(palace), stages: List<Palace> = [palace], at = 0
  for deed in deeds {
    tool_step: Step? = match deed {
      :build(east, story, piece) => :build(Spot(11 + east, story), piece)
      :take_down(east, story) => :take_down(Spot(11 + east, story))
      :turn_doors(east) => :turn_doors(Spot(10 + east, 0))
      else => none
    }

    if deed == :open { portfolio.open(0, palace) }
    if deed == :undo {
      portfolio.undo(0, palace)
      at = max(at - 1, 0)
    } else if deed == :redo {
      portfolio.redo(0, palace)
      at = min(at + 1, stages.size - 1)
    } else if tool_step is some(step) {
      next = stages[at].after(:step(step)) catch Refusal(refusal) {
        expect refusal_of(edit portfolio, palace, step) == refusal
        continue
      }

      portfolio.take_step(0, palace, step)
      at += 1
      stages.truncate(at)
      stages.push(next)
    }

    expect drafted(portfolio) == stages[at].plan()
    expect portfolio.can_undo(0, palace) == (at > 0)
    expect portfolio.can_redo(0, palace) == (at < stages.size - 1)
  }
}
