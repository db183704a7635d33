// How much of each tab's work a save has in it. A beat is only counted, in `late_beats`, if it had
// to wait for room or brought a fresco or ship, since any other that's written over is worked
// again.

// A tab draws its id at random as it opens.
pub type TabId = u32

// Each tab numbers its work from 1.
pub data Work { tab: TabId, number: Int }

// The latest number from each tab.
pub type Latest = Map<TabId, Int>

// Saves whose `origin` differs didn't grow from the same one. Visits and foundings count as moves.
pub data Version { origin: u32, moves: Latest = Map(), late_beats: Latest = Map() }

pub fn Version.has_moves_of(self, other: Version) -> Bool {
  @origin == other.origin and reaches(@moves, other.moves)
}

pub fn Version.was_made_without(self, other: Version) -> Bool {
  @origin == other.origin and not (@has_moves_of(other) and reaches(@late_beats, other.late_beats))
}

fn reaches(latest: Latest, other: Latest) -> Bool {
  other.all((tab, number) => (latest.get(tab) else 0) >= number)
}

pub fn Version.only_of(self, tab: TabId) -> Version {
  Version {
    ..self,
    moves: @moves.filter((other, _) => other == tab),
    late_beats: @late_beats.filter((other, _) => other == tab),
  }
}

pub fn Version.joined_with(self, other: Version) -> Version {
  Version {
    ..self,
    moves: later(@moves, other.moves),
    late_beats: later(@late_beats, other.late_beats),
  }
}

fn later(take latest: Latest, other: Latest) -> Latest {
  for tab, number in other { latest[tab] = max(latest.get(tab) else 0, number) }
  latest
}
