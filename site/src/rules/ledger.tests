import random
import ./light { Brightness }
import ./plan { Doors, Piece, Step }
import ./spot { Spot }

// Three windows on one storage. Each only reads another's save when it's told to hear.
type Desk { windows: List<Ledger>, stored: Island }

fn Desk.new(storerooms: Int = 2) -> Desk {
  var island = Island()
  island.found_palace(Work { tab: 7, number: 1 })
  for story in 0..storerooms { island.apply(1, :step(:build(Spot(11, story), :storeroom))) }
  Desk {
    windows: List.filled_by(3, window => Ledger(:saved(island), u32(window * 1_000_000))),
    stored: island,
  }
}

fn Desk.save(edit self, window: Size) {
  @stored = @windows[window].island
  @windows[window].note_saved()
}

fn Desk.apply(edit self, window: Size, change: Change, has_room: Bool = true) {
  @windows[window].apply(@windows[window].island.shown, change)
  if has_room { @save(window) } else { @windows[window].note_failure() }
}

fn Desk.hear(edit self, window: Size) {
  _ = @windows[window].catch_up(:saved(@stored))
  if @windows[window].has_unsaved_work() { @save(window) }
}

fn Desk.settle(edit self) {
  for window in [0, 1, 2, 0, 1] { @hear(window) }
  expect @windows.all(ledger => ledger.island == @stored)
}

fn doors_on_show(island: Island) -> Doors? {
  island.palaces[island.shown].plan().doors.get(Spot(10, 0))
}

type Side = Int where 0 <= it <= 2
type Event = move | beat(Side, has_room: Bool) | hear(Side)

test "however late each window hears, the idle ones undo no move" (events: List<Event>) {
  set_time_limit(120s)
  var desk = Desk(), moves = 0
  turns = [none, some(Doors.open), some(Doors.shut)]
  for event in events {
    match event {
      :move => {
        desk.apply(0, :step(:turn_doors(Spot(10, 0))))
        moves += 1
      }
      :beat(window, has_room) => desk.apply(window, :work, has_room: has_room)
      :hear(window) => desk.hear(window)
    }

    expect doors_on_show(desk.windows[0].island) == turns[moves % 3]
  }

  desk.settle()
  expect doors_on_show(desk.stored) == turns[moves % 3]
}

test "a window that has slept through many moves doesn't bring back its own old one" {
  var desk = Desk()
  desk.apply(0, :step(:build(Spot(12, 0), :hall)))
  desk.hear(1)
  desk.apply(1, :step(:take_down(Spot(12, 0))))
  for _ in 0..each(0..20) { desk.apply(1, :step(:turn_doors(Spot(10, 0)))) }
  newest = copy desk.stored
  desk.settle()
  expect desk.stored == newest
}

test "any number of moves stay, though a window that heard none of them finds room" {
  var desk = Desk()
  desk.apply(1, :work, has_room: false)
  for _ in 0..each(0..40) { desk.apply(0, :step(:turn_doors(Spot(10, 0)))) }
  doors = doors_on_show(desk.stored)
  desk.apply(1, :work)
  desk.settle()
  expect doors_on_show(desk.stored) == doors and desk.stored.palaces.size == 2
}

test "two quick moves stay, though one idle window missed both and another the second" {
  var desk = Desk()
  desk.apply(0, :step(:build(Spot(12, 0), :hall)))
  desk.hear(2)
  desk.apply(0, :step(each(Step.take_down(Spot(12, 0)), Step.build(Spot(12, 0), :porch))))
  plan = copy desk.stored.palaces[1].plan()
  for idle in [1, 2] {
    desk.apply(idle, :work)
    desk.hear(0)
  }

  desk.settle()
  expect desk.stored.palaces.size == 2 and desk.stored.palaces[1].plan() == plan
}

test "two moves by hand at the same moment are both kept" {
  var desk = Desk()
  desk.apply(0, :step(:build(Spot(12, 0), :hall)))
  desk.apply(1, :step(:build(Spot(12, 0), :porch)))
  desk.settle()
  expect desk.stored.palaces[1..].map(palace => palace.plan().pieces[Spot(12, 0)])
    == [:porch, :hall]
}

test "two windows' work stays, though a third that heard of neither builds too" {
  var desk = Desk()
  desk.apply(0, :step(:build(Spot(7, 0), :hall)))
  desk.hear(1)
  if each(true, false) {
    desk.apply(1, :step(:build(Spot(6, 0), :hall)))
  } else {
    for _ in 0..14 { desk.apply(1, :work) }
  }

  done = copy desk.stored.palaces[1]
  desk.apply(2, :step(:build(Spot(12, 0), :well)))
  desk.hear(1)
  desk.settle()
  expect desk.stored.palaces.any(palace => {
    palace.plan() == done.plan() and palace.frescoes == done.frescoes
  })
}

// Which palace is which, as someone who had watched every window would know.
type Known { number: Int, founded_as: Int, copy_of: Int? = none }

// A desk, and what's known of each palace in each window and in the storage.
type Watch { desk: Desk, windows: List<List<Known>>, stored: List<Known>, last_number: Int = 1 }

fn Watch.new() -> Watch {
  known = List.filled_by(2, number => Known { number, founded_as: number })
  Watch { desk: Desk(storerooms: 0), windows: List.filled(3, known), stored: known }
}

fn Watch.name_another(edit self, original: Known?) -> Known {
  @last_number += 1
  Known {
    number: @last_number,
    founded_as: original?.founded_as else @last_number,
    copy_of: original?.number,
  }
}

fn Watch.save(edit self, window: Size) {
  @desk.save(window)
  @stored = @windows[window]
}

fn Watch.hear(edit self, window: Size) {
  (mine, newest) = (copy @windows[window], copy @desk.stored)
  had_work = @desk.windows[window].has_unsaved_work()
  moved = @desk.windows[window].catch_up(:saved(newest))
  @windows[window] = @stored
  if not had_work and not @desk.windows[window].has_unsaved_work() { return }

  homes =
    List.filled_by(mine.size, index => (moved.new_places.get(index) else index, copy mine[index]))
  for (home, known) in homes.sorted_by(pair => pair.0) {
    if @stored.get(home) is some(joined) {
      is_a_copy =
        joined.copy_of is some(source) and (source == known.number or source == known.copy_of)
      expect joined == known or is_a_copy
    } else {
      added = if @stored.has(known) { @name_another(known) } else { copy known }
      @windows[window].push(added)
    }
  }

  island = @desk.windows[window].island
  for place, palace in newest.palaces {
    if homes.any(pair => pair.0 == place) { continue }
    expect island.palaces[place] == palace and island.ships(place) == newest.ships(place)
  }
}

// There are few cells, so that different palaces are often alike.
type Wall = west | east
type Deed = build(Wall, Piece) | take_down(Wall) | paint | found | visit_phaistos | nothing
type Turn { window: Side, hears_first: Bool, deed: Deed, has_room: Bool }

table beside_the_court(wall: Wall) -> Spot {
  :west => Spot(7, 0)
  :east => Spot(11, 0)
}

// Generated turns are mostly alike, and seldom let one window build, another paint and a third
// save.
fn drawn_turns(seed: u32) -> List<Turn> {
  var dice = random.new(seed)
  List.filled_by(24, _ => {
    wall = Wall.all[dice.below(2)]
    deed: Deed = match dice.below(10) {
      0..=2 => :build(wall, Piece.all[dice.below(Piece.all.size)])
      3 => :take_down(wall)
      4..=6 => :paint
      7 => :found
      8 => :visit_phaistos
      else => :nothing
    }

    Turn {
      window: dice.below(3),
      hears_first: dice.below(3) > 0,
      deed,
      has_room: dice.below(4) > 0,
    }
  })
}

fn Watch.play(edit self, turn: Turn) {
  if turn.hears_first { @hear(turn.window) }
  edit ledger = @desk.windows[turn.window]
  shown = ledger.island.shown
  match turn.deed {
    :build(wall, piece) => ledger.apply(shown, :step(:build(beside_the_court(wall), piece)))
    :take_down(wall) => ledger.apply(shown, :step(:take_down(beside_the_court(wall))))
    :paint => for _ in 0..14 { ledger.apply(shown, :work) }
    :found => ledger.found_palace()
    :visit_phaistos => ledger.visit(1)
    :nothing => {}
  } catch _ {}

  if not turn.has_room { ledger.note_failure() }
  if ledger.island.palaces.size > @windows[turn.window].size {
    founded = @name_another(none)
    @windows[turn.window].push(founded)
  }

  if turn.has_room { @save(turn.window) }
}

// Every window finds room, and hears of every save, until they all agree.
fn Watch.settle(edit self) {
  for window in [0, 1, 2, 0, 1, 2, 0, 1] {
    @hear(window)
    if @desk.windows[window].has_unsaved_work() { @save(window) }
  }

  expect @desk.windows.all(ledger => ledger.island == @desk.stored)
}

test "a window's palace only joins itself or a copy of itself, and leaves the others alone" (
  seed: u32,
) {
  set_time_limit(240s)
  var watch = Watch()
  for turn in drawn_turns(seed) { watch.play(turn) }
  watch.settle()
}

type Treasure = fresco(Spot, Brightness) | ship(Commission)

// Each fresco and ship, with the founding that its palace goes back to.
fn treasures(island: Island, known: [Known]) -> List<(Int, Treasure)> {
  var found = List<(Int, Treasure)>()
  for index, palace in island.palaces {
    founding = known[index].founded_as
    for spot, light in palace.frescoes { found.push((founding, :fresco(spot, light))) }
    for ship in island.ships(index) { found.push((founding, :ship(ship))) }
  }

  found
}

test "every fresco and ship that a window has shown is saved in the end, and no other" (seed: u32) {
  set_time_limit(240s)
  var watch = Watch(), shown = Set<(Int, Treasure)>()
  for turn in drawn_turns(seed) {
    watch.play(turn)
    shown.extend(treasures(watch.desk.windows[turn.window].island, watch.windows[turn.window]))
  }

  watch.settle()
  expect Set.of(treasures(watch.desk.stored, watch.stored)) == shown
}

test "windows that are left to paint add no palace, however late each hears" (seed: u32) {
  set_time_limit(240s)
  var desk = Desk()
  for column in [7, 6] {
    for story in 0..2 { desk.apply(0, :step(:build(Spot(column, story), :porch))) }
  }

  desk.settle()
  var dice = random.new(seed)
  for _ in 0..80 {
    window = dice.below(3)
    if dice.below(2) == 0 { desk.hear(window) }
    desk.apply(window, :work)
  }

  desk.settle()
  expect desk.stored.palaces.size == 2
}

// Each piece, with the founding that its palace goes back to.
fn pieces(island: Island, known: [Known]) -> List<(Int, Spot, Piece)> {
  var found = List<(Int, Spot, Piece)>()
  for index, palace in island.palaces {
    for spot, piece in palace.plan().pieces { found.push((known[index].founded_as, spot, piece)) }
  }

  found
}

test "every piece that's built in an empty cell is saved in the end, and no other" (seed: u32) {
  set_time_limit(240s)
  var watch = Watch(), built = Set<(Int, Spot, Piece)>()
  for turn in drawn_turns(seed) {
    if turn.hears_first { watch.hear(turn.window) }
    island = copy watch.desk.windows[turn.window].island
    if turn.deed is :build(wall, _) | :take_down(wall) {
      if island.palaces[island.shown].plan().pieces.has(beside_the_court(wall)) { continue }
    }

    watch.play(Turn { ..turn, hears_first: false })
    built.extend(pieces(watch.desk.windows[turn.window].island, watch.windows[turn.window]))
  }

  watch.settle()
  expect Set.of(pieces(watch.desk.stored, watch.stored)) == built
}
