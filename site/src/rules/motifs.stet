// The better the light, the grander the scene that a painter attempts.
import ./light { Brightness }

pub table Motif | title: Str {
  tumblers      | "tumblers among lilies"
  dolphins      | "a leaper with dolphins"
  somersault    | "a somersault"
  bull_leap     | "the bull-leapers"
}

pub table motif_for(brightness: Brightness) -> Motif {
  0..=5 => :tumblers
  6     => :dolphins
  7     => :somersault
  else  => :bull_leap
}
