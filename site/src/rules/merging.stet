// Brings a tab's work into a save that was made without it.
import ./commissions { Commission }
import ./island { Island, keeps_all_frescoes, keeps_all_ships }
import ./joining { join, keeps_moves }
import ./palace { Palace, keeps_frescoes }
import ./plan { Plan }
import ./version { Version }

// As much of an island as it takes to tell what the player has done since.
pub data Outline { plans: List<Plan>, shown: Size, version: Version }

pub fn Outline.new(island: Island) -> Outline {
  Outline {
    plans: island.palaces.map(palace => copy palace.plan()),
    shown: island.shown,
    version: island.version(),
  }
}

// A palace that was founded later began as an empty court.
fn Outline.plan(self, index: Size) -> Plan { @plans.get(index) else Plan() }

// Where a tab's palaces now are, by where they were.
pub type Homes = Map<Size, Size>

pub data Merged { island: Island, homes: Homes = Map() }

// The palace at `home` has every fresco, ship and move of the tab's palace at `index`.
spec fn is_kept(start: Outline, mine: Island, index: Size, island: Island, home: Size) -> Bool {
  index < mine.palaces.size
    and home < island.palaces.size
    and keeps_work(start.plan(index), mine.palaces[index], island.palaces[home])
    and every commission: Commission {
      if mine.has_earned(index, commission) { island.has_earned(home, commission) }
    }
}

spec fn keeps_work(start: Plan, before: Palace, after: Palace) -> Bool {
  keeps_frescoes(before, after) and keeps_moves(start, before.plan(), after.plan())
}

pub spec fn keeps_in_place(start: Outline, before: Island, after: Island) -> Bool {
  every index in 0..before.palaces.size { is_kept(start, before, index, after, index) }
}

spec fn are_apart(homes: Homes) -> Bool {
  every index, home in homes {
    every other, other_home in homes { index == other or home != other_home }
  }
}

spec fn adds_whole_palaces(mine: Island, newest: Island, merged: Merged) -> Bool {
  every place in newest.palaces.size..merged.island.palaces.size {
    any index, home in merged.homes {
      home == place and identical(mine.palaces.get(index), merged.island.palaces.get(place))
    }
  }
}

spec fn invents_no_ship(mine: Island, newest: Island, merged: Merged) -> Bool {
  every place: Size {
    every commission: Commission {
      if merged.island.has_earned(place, commission) and not newest.has_earned(place, commission) {
        any index, home in merged.homes { home == place and mine.has_earned(index, commission) }
      }
    }
  }
}

// Both `mine` and `newest` grew from `start`.
pub fn merge(start: Outline, mine: Island, newest: Island) -> Merged {
  // Nothing of either is lost, and no two of the tab's palaces become one.
  claim keeps_in_place(start, newest, result.island)
  claim every index in 0..mine.palaces.size { result.homes.has(index) }
  claim every index, home in result.homes { is_kept(start, mine, index, result.island, home) }
  claim are_apart(result.homes)
  claim adds_whole_palaces(mine, newest, result)
  claim invents_no_ship(mine, newest, result)

  // A tab that has nothing new adds no palace, and changes none.
  spec has_nothing_new =
    mine.palaces.size <= start.plans.size and keeps_in_place(start, mine, newest)
  claim if has_nothing_new { identical(result.island.palaces, newest.palaces) }

  newcomers = indexes(newest).filter(index => index >= start.plans.size)

  // A palace that has a twin in the save goes first, so that no other takes that place. Then come
  // those that the tab founded, so that they keep their names if they can.
  order = indexes(mine).sorted_by(index => {
    plan = mine.palaces[index].plan()
    (newcomers.all(other => newest.palaces[other].plan() != plan), index < start.plans.size)
  })

  prove order.all_distinct(index => index)
  var merged = Merged { island: newest }
  for done, index in order {
    invariant keeps_in_place(start, newest, merged.island)
    invariant every placed: Size { merged.homes.has(placed) == order[..done].has(placed) }
    invariant every placed, home in merged.homes {
      is_kept(start, mine, placed, merged.island, home)
        and (home == placed or home >= min(start.plans.size, newest.palaces.size))
    }

    invariant are_apart(merged.homes) and invents_no_ship(mine, newest, merged)
    invariant adds_whole_palaces(mine, newest, merged)
    invariant if has_nothing_new { identical(merged.island.palaces, newest.palaces) }

    prove not merged.homes.has(index)
    vacant = indexes(newest)
      .filter(other => other == index or other >= start.plans.size)
      .filter(other => merged.homes.all((_, home) => home != other))
    prove if has_nothing_new { is_kept(start, mine, index, newest, index) }
    prove if has_nothing_new { indexes(newest)[index] == index }
    prove if has_nothing_new { vacant.has(index) }
    (home, palace) = find_home(start, index, mine.palaces[index], merged.island, vacant)
    prove every _, taken in merged.homes { taken != home }
    prove if has_nothing_new { home == index and identical(palace, newest.palaces[index]) }
    merged.island.take_in(home, palace, mine.ships(index))
    merged.homes[index] = home
    prove is_kept(start, mine, index, merged.island, home)
  }

  // The page follows what the player has built, but not a copy that only has an idle tab's fresco.
  // Otherwise the other tab's visit comes before this one's.
  shown = merged.homes[mine.shown]
  has_moved = shown != mine.shown and newest.palaces.get(shown) != merged.island.palaces[shown]
  has_built = start.plans.get(mine.shown) != mine.palaces[mine.shown].plan()
  has_visited = mine.shown != start.shown
  if (has_moved and has_built) or (has_visited and newest.shown == start.shown) {
    merged.island.visit(shown)
  }

  merged
}

fn indexes(island: Island) -> List<Size> { List.filled_by(island.palaces.size, index => index) }

// Where a palace goes, and what will then stand there. The `vacant` palaces are its own copy, and
// those that have come since the start, which may be this same work as a third tab saved it.
fn find_home(
  start: Outline,
  index: Size,
  mine: Palace,
  island: Island,
  vacant: [Size],
) -> (Size, Palace) {
  proved require every other in vacant {
    other < island.palaces.size and (other == index or other >= start.plans.size)
  }

  spec is_shared = index < start.plans.size and vacant.has(index)
  claim keeps_work(start.plan(index), mine, result.1)
  claim if result.0 == island.palaces.size {
    identical(result.1, mine)
  } else {
    vacant.has(result.0) and keeps_work(start.plan(result.0), island.palaces[result.0], result.1)
  }

  claim if is_shared and keeps_work(start.plan(index), mine, island.palaces[index]) {
    result.0 == index and identical(result.1, island.palaces[index])
  }

  (own_start, either_start) = ([start.plan(index)], [start.plan(index), Plan()])
  if index < start.plans.size and vacant.has(index) {
    if join(own_start, mine, island.palaces[index]) is some(joined) { return (index, joined) }
  }

  likeliest_first =
    vacant.sorted_by(other => (island.palaces[other].plan() != mine.plan(), other != index))
  for home in likeliest_first {
    // A copy that's been rebuilt since is known by its frescoes. Any other palace may have grown
    // from an empty court.
    theirs = island.palaces[home]
    is_a_copy = not mine.frescoes.is_empty() and join(own_start, mine, theirs) == theirs
    if is_a_copy { return (home, theirs) }
    if join(either_start, mine, theirs) is some(joined) { return (home, joined) }
  }

  (island.palaces.size, mine)
}
