// How much of each tab's work a save has in it.
import json { Json }

// A tab draws its id at random as it opens.
pub type TabId = u32

// Each tab numbers its work from 1.
pub data Work { tab: TabId, number: Int }

// The latest number from each tab.
pub type Latest = Map<TabId, Int>

pub data Version {
  // Saves whose `origin` differs didn't grow from the same one.
  origin: u32,
  // Visits and foundings count as moves.
  moves: Latest = Map(),
  // A beat only counts if it had to wait for room, or brought a fresco or ship. Any other that's
  // written over is just worked again.
  counted_beats: Latest = Map(),
}

// Saves have the name from when only beats that had to wait were counted.
pub Version is Json { counted_beats as "late_beats" }

pub fn Version.has_moves_of(self, other: Version) -> Bool {
  @origin == other.origin and reaches(@moves, other.moves)
}

pub fn Version.was_made_without(self, other: Version) -> Bool {
  @origin == other.origin
    and not (@has_moves_of(other) and reaches(@counted_beats, other.counted_beats))
}

fn reaches(latest: Latest, other: Latest) -> Bool {
  other.all((tab, number) => (latest.get(tab) else 0) >= number)
}

pub fn Version.only_of(self, tab: TabId) -> Version {
  Version {
    ..self,
    moves: @moves.filter((other, _) => other == tab),
    counted_beats: @counted_beats.filter((other, _) => other == tab),
  }
}

pub fn Version.joined_with(self, other: Version) -> Version {
  Version {
    ..self,
    moves: later(@moves, other.moves),
    counted_beats: later(@counted_beats, other.counted_beats),
  }
}

fn later(take latest: Latest, other: Latest) -> Latest {
  for tab, number in other { latest[tab] = max(latest.get(tab) else 0, number) }
  latest
}
