// How a draft differs from the palace, cell by cell or doorway by doorway.
import ./spot { Spot }

pub type Revision = added | changed | removed

pub fn revisions<T: Equal>(real: Map<Spot, T>, drafted: Map<Spot, T>) -> Map<Spot, Revision> {
  claim every spot: Spot {
    result.get(spot) == match (real.get(spot), drafted.get(spot)) {
      (none, none) => none
      (none, some(_)) => some(Revision.added)
      (some(_), none) => some(Revision.removed)
      (some(before), some(after)) => if before == after { none } else { some(Revision.changed) }
    }
  }

  var found = Map<Spot, Revision>()
  for spot, item in drafted {
    if real.get(spot) != item {
      found[spot] = if real.has(spot) { :changed } else { :added }
    }
  }

  for spot, _ in real {
    if not drafted.has(spot) { found[spot] = :removed }
  }

  found
}
