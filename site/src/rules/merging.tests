import ./plan { Piece }
import ./spot { Spot }

// One piece of work is enough for each tab, since a palace's id also has its place.
const my_work = Work { tab: 1, number: 1 }
const their_work = Work { tab: 2, number: 1 }

const court = founded(Island())

// Builds eastward from the court, in the palace that's on show, and lets the painters finish.
fn built(start: Island, pieces: [Piece], beats: Int = 15) -> Island {
  var island = copy start
  for east, piece in pieces {
    island.apply(island.shown, :step(:build(Spot(11 + east, 0), piece))) catch :already_built {}
  }

  for _ in 0..beats { island.apply(island.shown, :work) }
  island
}

fn founded(start: Island, work: Work = my_work) -> Island {
  var island = copy start
  island.found_palace(work)
  island
}

fn wings(island: Island) -> List<List<Piece>> {
  island.palaces[1..].map(palace => palace.plan().pieces.values())
}

test "work that clashes is shown as a further palace, with its doors, frescoes and ships" {
  var mine = built(court, [:porch, :hall, :hall])
  mine.apply(1, :step(:turn_doors(Spot(11, 0))))
  merged = merge(Outline(court), mine, built(court, [:hall]), my_work).island
  expect wings(merged) == [[:hall], [:porch, :hall, :hall]] and merged.shown == 2
  expect merged.palaces[2] == mine.palaces[1]
  expect merged.ships(1) == [:first_light] and merged.ships(2) == [:first_light, :inner_room]
}

test "two idle tabs' fresco is added once, even if its room is rebuilt in between" {
  start = built(court, [:hall], beats: 0)
  idle = built(start, [])
  var once = merge(Outline(start), idle, built(start, [:well]), my_work).island
  expect wings(once) == [[:well], [:hall]]
  once.visit(2)
  newest = built(once, [each(Piece.hall, Piece.storeroom)])
  expect merge(Outline(start), idle, newest, my_work).island == newest
}

test "an idle tab's further palace doesn't take the player away from the one they're building" {
  start = built(court, [:hall], beats: 0)
  merged = merge(Outline(start), built(start, []), built(start, [:porch]), my_work).island
  expect wings(merged) == [[:porch], [:hall]] and merged.shown == 1
}

test "a third tab's work joins the further palace that has the rest of it" {
  (less, more) = (built(court, [:porch], beats: each(0, 15)), built(court, [:porch, :hall]))
  var newest = built(court, [:hall])
  for mine in each([less, more], [more, less]) {
    newest = merge(Outline(court), mine, newest, my_work).island
  }

  expect wings(newest) == [[:hall], [:porch, :hall]] and newest.palaces[2].frescoes.size == 2
}

test "work that's already saved as a copy isn't saved again in an earlier copy that it could join" {
  (other, mine) = (built(court, [:porch, :well], beats: 0), built(court, [:porch, :hall], beats: 0))
  var newest = built(court, [:hall])
  for tab in [other, mine] {
    newest = merge(Outline(court), tab, newest, their_work).island
  }

  newest.apply(2, :step(:take_down(Spot(12, 0))))
  expect wings(newest) == [[:hall], [:porch], [:porch, :hall]]
  expect merge(Outline(court), mine, newest, my_work).island.palaces == newest.palaces
}

test "a palace that a tab founded keeps its name, unless another has taken it" {
  porch = built(court, [:porch])
  (start, hall) = (Outline(court), built(court, [:hall]))
  merged = merge(start, founded(porch), hall, my_work).island
  expect wings(merged) == [[:hall], [], [:porch]] and merged.shown == 2
  later = merge(start, founded(porch), merge(start, porch, hall, their_work).island, my_work).island
  expect wings(later) == [[:hall], [:porch], []] and later.shown == 3
}

test "a tab's palaces stay apart, though the storage was cleared and another tab began afresh" {
  start = built(founded(built(court, [:hall])), [:porch])
  mine = built(founded(start), [:hall, :hall])
  expect wings(merge(Outline(start), mine, Island(), my_work).island)
    == [[:hall, :hall], [:hall], [:porch]]
}

test "a visit in either tab is kept" {
  var visiting = copy court
  visiting.visit(0)
  hall = built(court, [:hall])
  (mine, newest) = each((visiting, hall), (hall, visiting))
  expect merge(Outline(court), mine, newest, my_work).island.shown == 0
}

test "palaces that two tabs founded stay apart, even if they're the same" {
  (start, pieces) = (built(court, [:hall]), [Piece.porch][..each(0, 1)])
  (mine, newest) = (built(founded(start), pieces), built(founded(start, work: their_work), pieces))
  merged = merge(Outline(start), mine, newest, my_work)
  expect merged.island.palaces.size == 4 and merged.homes[2] == 3
}

test "a palace isn't taken for a new copy of its own older copy" {
  // Malia was once Phaistos, and each now has one well.
  var start =
    merge(Outline(court), built(court, [:hall], beats: 0), built(court, [:well]), my_work).island
  start = built(start, [:well])
  var at_phaistos = copy start
  at_phaistos.visit(1)
  (mine, third) = (built(at_phaistos, [:well, :hall]), built(start, [:well, :hall]))
  var other = built(start, [:well, :porch])
  other.visit(1)
  newest = merge(Outline(start), third, built(other, [:well, :porch]), their_work).island
  expect wings(newest) == [[:well, :porch], [:well, :porch], [:well, :hall]]
  expect merge(Outline(start), mine, newest, my_work).homes[1] == 4
}

// These are few, so that two tabs often meet in one cell.
type East = Int where 0 <= it <= 1
type Deed = build(East, Piece) | take_down(East) | turn_doors(East) | wait | found

fn after(start: Island, deeds: [Deed], work: Work = my_work) -> Island {
  var island = copy start
  for deed in deeds {
    match deed {
      :build(east, piece) => island.apply(island.shown, :step(:build(Spot(11 + east, 0), piece)))
      :take_down(east) => island.apply(island.shown, :step(:take_down(Spot(11 + east, 0))))
      :turn_doors(east) => island.apply(island.shown, :step(:turn_doors(Spot(10 + east, 0))))
      :wait => island = built(island, [], beats: 13)
      :found => island.found_palace(work)
    } catch _ {}
  }

  island
}

test "work that's been merged once changes nothing the second time" (
  shared: [Deed; 2],
  first: [Deed; 5],
  second: [Deed; 5],
) {
  set_time_limit(120s)
  start = after(court, shared)
  mine = after(start, first)
  once = merge(Outline(start), mine, after(start, second, work: their_work), my_work).island
  twice = merge(Outline(start), mine, once, my_work).island
  expect twice == once
}
