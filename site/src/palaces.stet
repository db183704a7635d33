// The palace that's on show.
import ./rules/knossos { knossos }

pub var palace = knossos()
