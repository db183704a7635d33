// Brings a tab's work into a save that was made without it.
import ./commissions { Commission }
import ./identity { Identity, PalaceId }
import ./island { Island, keeps_all_frescoes, keeps_all_identities, keeps_all_ships }
import ./joining { join, keeps_moves }
import ./palace { Palace, keeps_frescoes }
import ./plan { Plan }
import ./version { Version, Work }

// As much of an island as it takes to tell what the player has done since.
pub data Outline { plans: Map<PalaceId, Plan>, shown: Size, version: Version }

pub fn Outline.new(island: Island) -> Outline {
  Outline {
    plans: Map.of(indexes(island), index => (island.id(index), copy island.palaces[index].plan())),
    shown: island.shown,
    version: island.version(),
  }
}

fn Outline.has(self, id: PalaceId) -> Bool { @plans.has(id) }

// A palace that was founded later began as an empty court.
fn Outline.plan(self, id: PalaceId) -> Plan { @plans.get(id) else Plan() }

// Where every one of a tab's palaces now is, by where it was.
type Homes = Map<Size, Size>

pub data Merged { island: Island, homes: Homes = Map() }

// The same for just those that have changed their place.
pub data Relocations { new_places: Map<Size, Size> = Map() }

pub fn Relocations.is_empty(self) -> Bool { @new_places.is_empty() }
pub fn Relocations.place_of(self, index: Size) -> Size { @new_places.get(index) else index }

pub fn Merged.relocations(self) -> Relocations {
  Relocations { new_places: @homes.filter((index, home) => home != index) }
}

fn Merged.is_vacant(self, place: Size) -> Bool { @homes.all((_, home) => home != place) }

// The palace at `home` has every fresco, ship and move of the tab's palace at `index`.
spec fn is_kept(start: Outline, mine: Island, index: Size, island: Island, home: Size) -> Bool {
  index < mine.palaces.size
    and home < island.palaces.size
    and keeps_work(start.plan(mine.id(index)), mine.palaces[index], island.palaces[home])
    and every commission: Commission {
      if mine.has_earned(index, commission) { island.has_earned(home, commission) }
    }
}

spec fn keeps_work(start: Plan, before: Palace, after: Palace) -> Bool {
  keeps_frescoes(before, after) and keeps_moves(start, before.plan(), after.plan())
}

pub spec fn keeps_in_place(start: Outline, before: Island, after: Island) -> Bool {
  every index in 0..before.palaces.size { is_kept(start, before, index, after, index) }
}

spec fn are_apart(homes: Homes) -> Bool {
  every index, home in homes {
    every other, other_home in homes { index == other or home != other_home }
  }
}

spec fn adds_whole_palaces(mine: Island, newest: Island, merged: Merged) -> Bool {
  every place in newest.palaces.size..merged.island.palaces.size {
    any index, home in merged.homes {
      home == place and identical(mine.palaces.get(index), merged.island.palaces.get(place))
    }
  }
}

spec fn invents_no_ship(mine: Island, newest: Island, merged: Merged) -> Bool {
  every place: Size {
    every commission: Commission {
      if merged.island.has_earned(place, commission) and not newest.has_earned(place, commission) {
        any index, home in merged.homes { home == place and mine.has_earned(index, commission) }
      }
    }
  }
}

// Each of the tab's palaces is now that same palace, or a copy of it that's new since the start.
// Two such copies of one palace are copies of each other.
spec fn mixes_up_no_palace(start: Outline, mine: Island, newest: Island, merged: Merged) -> Bool {
  every index, home in merged.homes {
    (before, after) = (mine.identity(index), merged.island.identity(home))
    is_new = home >= newest.palaces.size or not start.plans.has(after.id)
    are_both_copies = before.copy_of is not none
      and after.copy_of == before.copy_of
      and not start.plans.has(before.id)
    after.id == before.id or (is_new and (after.copy_of == before.id or are_both_copies))
  }
}

spec fn leaves_the_others_alone(newest: Island, merged: Merged) -> Bool {
  every place in 0..newest.palaces.size {
    is_a_home = any _, home in merged.homes { home == place }
    is_a_home or identical(merged.island.palaces.get(place), newest.palaces.get(place))
  }
}

// Both `mine` and `newest` grew from `start`. Any copy that has to be kept is added by `work`.
pub fn merge(start: Outline, mine: Island, newest: Island, work: Work) -> Merged {
  // Nothing of either is lost, and no two of the tab's palaces become one.
  claim keeps_in_place(start, newest, result.island)
  claim every index in 0..mine.palaces.size { result.homes.has(index) }
  claim every index, home in result.homes { is_kept(start, mine, index, result.island, home) }
  claim are_apart(result.homes)
  claim adds_whole_palaces(mine, newest, result)
  claim invents_no_ship(mine, newest, result)

  // No work goes to a different palace, however alike they look.
  claim keeps_all_identities(newest, result.island)
  claim mixes_up_no_palace(start, mine, newest, result)
  claim leaves_the_others_alone(newest, result)

  // A tab that has nothing new adds no palace, and changes none.
  spec has_nothing_new = keeps_in_place(start, mine, newest)
    and every index in 0..mine.palaces.size { place_of(newest, mine.id(index)) == index }

  claim if has_nothing_new { identical(result.island.palaces, newest.palaces) }

  order = added_first(start, mine)

  prove order.all_distinct(index => index)
  var merged = Merged { island: newest }
  for done, index in order {
    invariant keeps_in_place(start, newest, merged.island)
    invariant every placed: Size { merged.homes.has(placed) == order[..done].has(placed) }
    invariant every placed, home in merged.homes {
      is_kept(start, mine, placed, merged.island, home) and (home == placed or not has_nothing_new)
    }

    invariant are_apart(merged.homes) and invents_no_ship(mine, newest, merged)
    invariant adds_whole_palaces(mine, newest, merged)
    invariant keeps_all_identities(newest, merged.island)
    invariant mixes_up_no_palace(start, mine, newest, merged)
    invariant leaves_the_others_alone(newest, merged)
    invariant if has_nothing_new { identical(merged.island.palaces, newest.palaces) }

    prove not merged.homes.has(index)
    prove if has_nothing_new { is_kept(start, mine, index, newest, index) }
    (home, palace, identity) = match merged.find_home(start, mine, index, newest) {
      :joins(place, joined) => (place, joined, newest.identity(place))
      :further => {
        place = merged.island.palaces.size
        (place, mine.palaces[index], further_identity(mine.identity(index), newest, work, place))
      }
    }

    prove every _, taken in merged.homes { taken != home }
    prove if has_nothing_new { home == index and identical(palace, newest.palaces[index]) }
    merged.island.take_in(home, palace, mine.ships(index), identity)
    merged.homes[index] = home
    prove is_kept(start, mine, index, merged.island, home)
  }

  if moves_the_work_in_hand(start, mine, newest, merged)
      or has_the_only_visit(start, mine, newest) {
    merged.island.visit(merged.homes[mine.shown])
  }

  merged
}

// The palaces that the tab has added since the start go first, so that they keep their names if
// they can.
fn added_first(start: Outline, mine: Island) -> List<Size> {
  indexes(mine).sorted_by(index => if start.has(mine.id(index)) { 1 } else { 0 })
}

// Where one of the tab's palaces goes. If it joins one of the save's, `joined` will stand there.
type Home = joins(place: Size, joined: Palace) | further

// A palace joins itself if it can, and otherwise a recent copy of itself.
fn Merged.find_home(self, start: Outline, mine: Island, index: Size, newest: Island) -> Home {
  proved require index < mine.palaces.size and newest.palaces.size <= @island.palaces.size
  spec began_as = start.plan(mine.id(index))
  spec itself = place_of(newest, mine.id(index))

  // A join has the work of both.
  claim if result is :joins(place, joined) {
    place < newest.palaces.size
      and @is_vacant(place)
      and keeps_work(began_as, mine.palaces[index], joined)
  }

  claim if result is :joins(place, joined) {
    is_a_copy = is_recent_copy(start, newest.identity(place), mine.identity(index))
    (place == itself and keeps_work(began_as, @island.palaces[place], joined))
      or (is_a_copy and keeps_work(Plan(), @island.palaces[place], joined))
  }

  // A palace with nothing new goes to its own place, and changes nothing there.
  claim if itself is some(place)
      and @is_vacant(place)
      and keeps_work(began_as, mine.palaces[index], @island.palaces[place]) {
    identical(result, Home.joins(place, @island.palaces[place]))
  }

  identity = mine.identity(index)
  palace = mine.palaces[index]
  at_the_start = start.plan(identity.id)
  if place_of(newest, identity.id) is some(place) and @is_vacant(place) {
    if join([copy at_the_start], palace, @island.palaces[place]) is some(joined) {
      return :joins(place, joined)
    }
  }

  copies = indexes(newest).filter(place => {
    is_recent_copy(start, newest.identity(place), identity) and @is_vacant(place)
  })

  for place in same_plan_first(copies, @island, palace.plan()) {
    if join_copy(at_the_start, palace, @island.palaces[place]) is some(joined) {
      return :joins(place, joined)
    }
  }

  :further
}

// A copy that's been kept since the start may be this same work, as a third tab saved it. If the
// tab's palace is itself such a copy, so may another of the same original.
fn is_recent_copy(start: Outline, theirs: Identity, mine: Identity) -> Bool {
  original = theirs.copy_of else return false
  not start.has(theirs.id)
    and (original == mine.id or (original == mine.copy_of and not start.has(mine.id)))
}

// A copy with the very same plan is the likeliest to be this work, saved already. Joining another
// in its place could leave the work in the save twice.
fn same_plan_first(copies: [Size], island: Island, plan: Plan) -> List<Size> {
  copies.sorted_by(place => if island.palaces[place].plan() == plan { 0 } else { 1 })
}

// A copy that has all this palace's frescoes may have been rebuilt since. Any other may have parted
// from it before the start, so all that stands in it counts as a move.
fn join_copy(start: Plan, mine: Palace, theirs: Palace) -> Palace? {
  claim if result is some(joined) {
    keeps_work(start, mine, joined) and keeps_work(Plan(), theirs, joined)
  }

  has_it_all = not mine.frescoes.is_empty() and join([copy start], mine, theirs) == theirs
  if has_it_all { theirs } else { join([copy start, Plan()], mine, theirs) }
}

// A palace that the save lacks is still itself, and one that it has is now there twice.
fn further_identity(mine: Identity, newest: Island, work: Work, place: Size) -> Identity {
  if place_of(newest, mine.id) is none { return mine }
  Identity { id: PalaceId { added_by: work, place }, copy_of: mine.id }
}

// The page follows the palace that the player has built in, if that's gone to another place and
// brought something new there. It doesn't follow a copy that only has an idle tab's fresco.
fn moves_the_work_in_hand(start: Outline, mine: Island, newest: Island, merged: Merged) -> Bool {
  home = merged.homes[mine.shown]
  has_built = start.plans.get(mine.id(mine.shown)) != mine.palaces[mine.shown].plan()
  has_built and home != mine.shown and newest.palaces.get(home) != merged.island.palaces[home]
}

// If both tabs have made a visit, the other's comes first.
fn has_the_only_visit(start: Outline, mine: Island, newest: Island) -> Bool {
  mine.shown != start.shown and newest.shown == start.shown
}

fn indexes(island: Island) -> List<Size> { List.filled_by(island.palaces.size, index => index) }

fn place_of(island: Island, id: PalaceId) -> Size? {
  indexes(island).first_where(index => island.id(index) == id)
}
