// How a draft differs from the palace, cell by cell or doorway by doorway.
import ./spot { Spot }

pub type Revision = added | changed | removed

pub fn revisions<T: Equal>(real: Map<Spot, T>, drafted: Map<Spot, T>) -> Map<Spot, Revision> {
  claim every spot: Spot {
    result.get(spot) == match (real.get(spot), drafted.get(spot)) {
      (none, none) => none
      (none, some(_)) => some(Revision.added)
      (some(_), none) => some(Revision.removed)
      (some(before), some(after)) => if before == after { none } else { some(Revision.changed) }
    }
  }

  spots = drafted.keys() + real.keys().filter(spot => not drafted.has(spot))
  Map.of(spots.filter(spot => real.get(spot) != drafted.get(spot)), spot => {
    (
      spot,
      if not real.has(spot) {
        Revision.added
      } else if drafted.has(spot) {
        :changed
      } else {
        :removed
      },
    )
  })
}
