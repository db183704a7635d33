// Brings a tab's work into a save that was made without it.
import ./commissions { Commission }
import ./island { Island, Mark, keeps_all_frescoes, keeps_all_ships }
import ./joining { join, keeps_moves }
import ./palace { Palace, keeps_frescoes }
import ./plan { Plan }

// As much of an island as it takes to tell what the player has done since.
pub data Outline { plans: List<Plan>, shown: Size, marks: List<Mark> }

pub fn Outline.new(island: Island) -> Outline {
  Outline {
    plans: island.palaces.map(palace => copy palace.plan()),
    shown: island.shown,
    marks: island.marks(),
  }
}

// A palace that was founded later began as an empty court.
fn Outline.plan(self, index: Size) -> Plan { @plans.get(index) else Plan() }

// Where a tab's palaces now are, by where they were.
pub type Homes = Map<Size, Size>

pub data Merged { island: Island, homes: Homes = Map() }

// Both `mine` and `newest` grew from `start`.
pub fn merge(start: Outline, mine: Island, newest: Island) -> Merged {
  newcomers = indexes(newest).filter(index => index >= start.plans.size)

  // A palace that has a twin in the save goes first, so that no other takes that place. Then come
  // those that the tab founded, so that they keep their names if they can.
  order = indexes(mine).sorted_by(index => {
    plan = mine.palaces[index].plan()
    (newcomers.all(other => newest.palaces[other].plan() != plan), index < start.plans.size)
  })

  var merged = Merged { island: newest }
  for index in order {
    vacant = newcomers.filter(other => merged.homes.all((_, home) => home != other))
    (home, palace) = find_home(start, index, mine.palaces[index], merged.island, vacant)
    merged.island.take_in(home, palace, mine.ships(index))
    merged.homes[index] = home
  }

  // The page follows work that has moved. Otherwise the other tab's visit comes before this one's.
  shown = merged.homes[mine.shown]
  has_moved = shown != mine.shown and newest.palaces.get(shown) != merged.island.palaces[shown]
  has_visited = mine.shown != start.shown
  if has_moved or (has_visited and newest.shown == start.shown) { merged.island.visit(shown) }
  merged
}

fn indexes(island: Island) -> List<Size> { List.filled_by(island.palaces.size, index => index) }

// Where a palace goes, and what will then stand there. The `vacant` palaces have come since the
// start, and may be this same work, saved by a third tab.
fn find_home(
  start: Outline,
  index: Size,
  mine: Palace,
  island: Island,
  vacant: [Size],
) -> (Size, Palace) {
  (own_start, either_start) = ([start.plan(index)], [start.plan(index), Plan()])
  if index < min(start.plans.size, island.palaces.size) {
    if join(own_start, mine, island.palaces[index]) is some(joined) { return (index, joined) }
  }

  likeliest_first =
    vacant.sorted_by(other => (island.palaces[other].plan() != mine.plan(), other != index))
  for home in likeliest_first {
    // A copy that's been rebuilt since is known by its frescoes. Any other palace may have grown
    // from an empty court.
    theirs = island.palaces[home]
    is_a_copy = not mine.frescoes.is_empty() and join(own_start, mine, theirs) == theirs
    if is_a_copy { return (home, theirs) }
    if join(either_start, mine, theirs) is some(joined) { return (home, joined) }
  }

  (island.palaces.size, mine)
}
