// Which palace is which. Two can look alike, and two tabs can each put a different one in the same
// place, so neither of those tells.
import ./version { Work }

// The work that founded a palace or kept it as a copy, and the place that it was first given.
// Knossos, and any palace from a save that's older than these ids, only has the place.
pub data PalaceId { added_by: Work? = none, place: Size }

pub data Identity { id: PalaceId, copy_of: PalaceId? = none }
