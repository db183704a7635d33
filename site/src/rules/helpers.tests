// Palaces that the rules' tests share.
import ./palace { Palace }
import ./sketch { plan_from }

pub fn worked(take palace: Palace, beats: Int) -> Palace {
  for _ in 0..beats { palace.apply(:work) }
  palace
}

pub fn palace_from(sketch: Str, beats: Int = 0) -> Palace {
  worked(Palace(plan_from(sketch)), beats)
}
