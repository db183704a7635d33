import ./plan { Doors, Piece }
import ./spot { Spot }

// Three windows on one storage. Each only reads another's save when it's told to hear.
type Desk { windows: List<Ledger>, stored: Island }

fn Desk.new() -> Desk {
  var island = Island()
  island.found_palace()
  for story in 0..2 { island.apply(1, :build(Spot(11, story), :storeroom)) }
  Desk {
    windows: List.filled_by(3, window => Ledger(:saved(island), u32(window * 1_000_000))),
    stored: island,
  }
}

fn Desk.save(edit self, window: Size) {
  @stored = @windows[window].island
  @windows[window].note_saved()
}

fn Desk.apply(edit self, window: Size, change: Change, has_room: Bool = true) {
  @windows[window].apply(@windows[window].island.shown, change)
  if has_room { @save(window) } else { @windows[window].note_failure() }
}

fn Desk.hear(edit self, window: Size) {
  _ = @windows[window].catch_up(:saved(@stored))
  if @windows[window].has_unsaved_work() { @save(window) }
}

fn Desk.settle(edit self) {
  for window in [0, 1, 2, 0, 1] { @hear(window) }
  expect @windows.all(ledger => ledger.island == @stored)
}

fn doors_on_show(island: Island) -> Doors? {
  island.palaces[island.shown].plan().doors.get(Spot(10, 0))
}

type Side = Int where 0 <= it <= 2
type Event = move | beat(Side, has_room: Bool) | hear(Side)

test "however late each window hears, the idle ones undo no move" (events: List<Event>) {
  set_time_limit(120s)
  var desk = Desk(), moves = 0
  turns = [none, some(Doors.open), some(Doors.shut)]
  for event in events {
    match event {
      :move => {
        desk.apply(0, :turn_doors(Spot(10, 0)))
        moves += 1
      }
      :beat(window, has_room) => desk.apply(window, :work, has_room: has_room)
      :hear(window) => desk.hear(window)
    }

    expect doors_on_show(desk.windows[0].island) == turns[moves % 3]
  }

  desk.settle()
  expect doors_on_show(desk.stored) == turns[moves % 3]
}

test "a window that has slept through many moves doesn't bring back its own old one" {
  var desk = Desk()
  desk.apply(0, :build(Spot(12, 0), :hall))
  desk.hear(1)
  desk.apply(1, :take_down(Spot(12, 0)))
  for _ in 0..each(0..20) { desk.apply(1, :turn_doors(Spot(10, 0))) }
  newest = copy desk.stored
  desk.settle()
  expect desk.stored == newest
}

test "any number of moves stay, though a window that heard none of them finds room" {
  var desk = Desk()
  desk.apply(1, :work, has_room: false)
  for _ in 0..each(0..40) { desk.apply(0, :turn_doors(Spot(10, 0))) }
  doors = doors_on_show(desk.stored)
  desk.apply(1, :work)
  desk.settle()
  expect doors_on_show(desk.stored) == doors and desk.stored.palaces.size == 2
}

test "two quick moves stay, though one idle window missed both and another the second" {
  var desk = Desk()
  desk.apply(0, :build(Spot(12, 0), :hall))
  desk.hear(2)
  desk.apply(0, each(Change.take_down(Spot(12, 0)), Change.build(Spot(12, 0), :porch)))
  plan = copy desk.stored.palaces[1].plan()
  for idle in [1, 2] {
    desk.apply(idle, :work)
    desk.hear(0)
  }

  desk.settle()
  expect desk.stored.palaces.size == 2 and desk.stored.palaces[1].plan() == plan
}

test "two moves by hand at the same moment are both kept" {
  var desk = Desk()
  desk.apply(0, :build(Spot(12, 0), :hall))
  desk.apply(1, :build(Spot(12, 0), :porch))
  desk.settle()
  expect desk.stored.palaces[1..].map(palace => palace.plan().pieces[Spot(12, 0)])
    == [:porch, :hall]
}
