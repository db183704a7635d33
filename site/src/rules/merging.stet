// Brings a tab's work into a save that was made without it.
import ./commissions { Commission }
import ./identity { Identity, PalaceId }
import ./island { Island, keeps_all_frescoes, keeps_all_identities, keeps_all_ships }
import ./joining { join, keeps_moves }
import ./palace { Palace, keeps_frescoes }
import ./plan { Plan }
import ./version { Version, Work }

// As much of an island as it takes to tell what the player has done since.
pub data Outline { plans: Map<PalaceId, Plan>, shown: Size, version: Version }

pub fn Outline.new(island: Island) -> Outline {
  Outline {
    plans: Map.of(indexes(island), index => (island.id(index), copy island.palaces[index].plan())),
    shown: island.shown,
    version: island.version(),
  }
}

fn Outline.has(self, id: PalaceId) -> Bool { @plans.has(id) }

// A palace that was founded later began as an empty court.
fn Outline.plan(self, id: PalaceId) -> Plan { @plans.get(id) else Plan() }

// Where every one of a tab's palaces now is, by where it was.
type Homes = Map<Size, Size>

pub data Merged { island: Island, homes: Homes = Map() }

// The same for just those that have changed their place.
pub data Relocations { new_places: Map<Size, Size> = Map() }

pub fn Relocations.is_empty(self) -> Bool { @new_places.is_empty() }
pub fn Relocations.place_of(self, index: Size) -> Size { @new_places.get(index) else index }

pub fn Merged.relocations(self) -> Relocations {
  Relocations { new_places: @homes.filter((index, home) => home != index) }
}

fn Merged.is_vacant(self, place: Size) -> Bool { @homes.all((_, home) => home != place) }

// The palace at `home` has every fresco, ship and move of the tab's palace at `index`.
spec fn is_kept(start: Outline, mine: Island, index: Size, island: Island, home: Size) -> Bool {
  index < mine.palaces.size
    and home < island.palaces.size
    and keeps_work(start.plan(mine.id(index)), mine.palaces[index], island.palaces[home])
    and every commission: Commission {
      if mine.has_earned(index, commission) { island.has_earned(home, commission) }
    }
}

spec fn keeps_work(start: Plan, before: Palace, after: Palace) -> Bool {
  keeps_frescoes(before, after) and keeps_moves(start, before.plan(), after.plan())
}

pub spec fn keeps_in_place(start: Outline, before: Island, after: Island) -> Bool {
  every index in 0..before.palaces.size { is_kept(start, before, index, after, index) }
}

spec fn are_apart(homes: Homes) -> Bool {
  every index, home in homes {
    every other, other_home in homes { index == other or home != other_home }
  }
}

spec fn adds_whole_palaces(mine: Island, newest: Island, merged: Merged) -> Bool {
  every place in newest.palaces.size..merged.island.palaces.size {
    any index, home in merged.homes {
      home == place and identical(mine.palaces.get(index), merged.island.palaces.get(place))
    }
  }
}

spec fn invents_no_ship(mine: Island, newest: Island, merged: Merged) -> Bool {
  every place: Size {
    every commission: Commission {
      if merged.island.has_earned(place, commission) and not newest.has_earned(place, commission) {
        any index, home in merged.homes { home == place and mine.has_earned(index, commission) }
      }
    }
  }
}

// Each of the tab's palaces is now that same palace, or a copy of it that's new since the start.
// Two such copies of one palace are copies of each other.
spec fn mixes_up_no_palace(start: Outline, mine: Island, newest: Island, merged: Merged) -> Bool {
  every index, home in merged.homes {
    (before, after) = (mine.identity(index), merged.island.identity(home))
    is_new = home >= newest.palaces.size or not start.plans.has(after.id)
    are_both_copies = before.copy_of is not none
      and after.copy_of == before.copy_of
      and not start.plans.has(before.id)
    after.id == before.id or (is_new and (after.copy_of == before.id or are_both_copies))
  }
}

spec fn leaves_the_others_alone(newest: Island, merged: Merged) -> Bool {
  every place in 0..newest.palaces.size {
    is_a_home = any _, home in merged.homes { home == place }
    is_a_home or identical(merged.island.palaces.get(place), newest.palaces.get(place))
  }
}

// Both `mine` and `newest` grew from `start`. Any copy that has to be kept is added by `work`.
pub fn merge(start: Outline, mine: Island, newest: Island, work: Work) -> Merged {
  // Nothing of either is lost, and no two of the tab's palaces become one.
  claim keeps_in_place(start, newest, result.island)
  claim every index in 0..mine.palaces.size { result.homes.has(index) }
  claim every index, home in result.homes { is_kept(start, mine, index, result.island, home) }
  claim are_apart(result.homes)
  claim adds_whole_palaces(mine, newest, result)
  claim invents_no_ship(mine, newest, result)

  // No work goes to a different palace, however alike they look.
  claim keeps_all_identities(newest, result.island)
  claim mixes_up_no_palace(start, mine, newest, result)
  claim leaves_the_others_alone(newest, result)

  // A tab that has nothing new adds no palace, and changes none.
  spec has_nothing_new = keeps_in_place(start, mine, newest)
    and every index in 0..mine.palaces.size { place_of(newest, mine.id(index)) == index }

  claim if has_nothing_new { identical(result.island.palaces, newest.palaces) }

  // The palaces that the tab added go first, so that they keep their names if they can.
  order = indexes(mine).sorted_by(index => start.has(mine.id(index)))

  prove order.all_distinct(index => index)
  var merged = Merged { island: newest }
  for done, index in order {
    invariant keeps_in_place(start, newest, merged.island)
    invariant every placed: Size { merged.homes.has(placed) == order[..done].has(placed) }
    invariant every placed, home in merged.homes {
      is_kept(start, mine, placed, merged.island, home) and (home == placed or not has_nothing_new)
    }

    invariant are_apart(merged.homes) and invents_no_ship(mine, newest, merged)
    invariant adds_whole_palaces(mine, newest, merged)
    invariant keeps_all_identities(newest, merged.island)
    invariant mixes_up_no_palace(start, mine, newest, merged)
    invariant leaves_the_others_alone(newest, merged)
    invariant if has_nothing_new { identical(merged.island.palaces, newest.palaces) }

    prove not merged.homes.has(index)
    identity = mine.identity(index)
    saved_at = place_of(newest, identity.id)
    itself = if saved_at is some(place) and merged.is_vacant(place) { saved_at } else { none }
    copies = indexes(newest).filter(other => {
      is_recent_copy(start, newest.identity(other), identity) and merged.is_vacant(other)
    })

    prove if has_nothing_new { is_kept(start, mine, index, newest, index) }
    prove if has_nothing_new { itself == index }
    (home, palace) =
      find_home(start.plan(identity.id), mine.palaces[index], merged.island, itself, copies)
    prove every _, taken in merged.homes { taken != home }
    prove if has_nothing_new { home == index and identical(palace, newest.palaces[index]) }

    // A palace that the save lacks is still itself, and one that it has is now there twice.
    as_a_copy = Identity { id: PalaceId { added_by: work, place: home }, copy_of: identity.id }
    known_as = if saved_at is none { identity } else { as_a_copy }
    merged.island.take_in(home, palace, mine.ships(index), known_as)
    merged.homes[index] = home
    prove is_kept(start, mine, index, merged.island, home)
  }

  // The page follows what the player has built, but not a copy that only has an idle tab's fresco.
  // Otherwise the other tab's visit comes before this one's.
  shown = merged.homes[mine.shown]
  has_moved = shown != mine.shown and newest.palaces.get(shown) != merged.island.palaces[shown]
  has_built = start.plans.get(mine.id(mine.shown)) != mine.palaces[mine.shown].plan()
  has_visited = mine.shown != start.shown
  if (has_moved and has_built) or (has_visited and newest.shown == start.shown) {
    merged.island.visit(shown)
  }

  merged
}

fn indexes(island: Island) -> List<Size> { List.filled_by(island.palaces.size, index => index) }

fn place_of(island: Island, id: PalaceId) -> Size? {
  indexes(island).first_where(index => island.id(index) == id)
}

// A copy that's been kept since the start may be this same work, as a third tab saved it. If the
// tab's palace is itself such a copy, so may another of the same original.
fn is_recent_copy(start: Outline, theirs: Identity, mine: Identity) -> Bool {
  original = theirs.copy_of else return false
  not start.has(theirs.id)
    and (original == mine.id or (original == mine.copy_of and not start.has(mine.id)))
}

// Where a palace goes, and what will then stand there. It may join `itself` or one of its `copies`.
fn find_home(
  start: Plan,
  mine: Palace,
  island: Island,
  itself: Size?,
  copies: [Size],
) -> (Size, Palace) {
  proved require if itself is some(place) { place < island.palaces.size }
  proved require every place in copies { place < island.palaces.size }

  claim keeps_work(start, mine, result.1)
  claim if result.0 == island.palaces.size {
    identical(result.1, mine)
  } else {
    (result.0 == itself and keeps_work(start, island.palaces[result.0], result.1))
      or (copies.has(result.0) and keeps_work(Plan(), island.palaces[result.0], result.1))
  }

  claim if itself is some(place) and keeps_work(start, mine, island.palaces[place]) {
    result.0 == place and identical(result.1, island.palaces[place])
  }

  (own_start, either_start) = ([copy start], [copy start, Plan()])
  if itself is some(home) {
    if join(own_start, mine, island.palaces[home]) is some(joined) { return (home, joined) }
  }

  for home in copies.sorted_by(place => island.palaces[place].plan() != mine.plan()) {
    // One that has all this palace's frescoes may have been rebuilt since. Any other may have
    // parted from it before the start, so all that stands in it counts as a move.
    theirs = island.palaces[home]
    has_it_all = not mine.frescoes.is_empty() and join(own_start, mine, theirs) == theirs
    if has_it_all { return (home, theirs) }
    if join(either_start, mine, theirs) is some(joined) { return (home, joined) }
  }

  (island.palaces.size, mine)
}
