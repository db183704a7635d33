// Painters who are left alone finish every bright room. None of this is built into the page.
part of palace

// The beats that a room still needs: one to choose it, and then one for each stroke.
spec fn beats_for(palace: Palace, spot: Spot) -> Int {
  if not needs_a_fresco(palace, spot) { return 0 }
  if palace.painters.get(spot) is some(strokes) { 12 - strokes } else { 13 }
}

spec fn beats_left(palace: Palace, spots: [Spot]) -> Int {
  spots.sum(spot => beats_for(palace, spot))
}

// Keeps time as the page does, which skips a beat if there's no work.
pub fn left_alone(start: Palace, beats: Size) -> Palace {
  claim succeeds and identical(result.daylight, start.daylight)
  claim if succeeds and beats >= 13 * start.plan().pieces.size {
    every spot: Spot { not needs_a_fresco(result, spot) }
  }

  var palace = copy start
  spec spots = start.plan().pieces.keys()
  for beat in 0..beats {
    invariant identical(palace.daylight, start.daylight)
    invariant beats_left(palace, spots) <= max(13 * spots.size - beat, 0)

    spec before = palace
    if palace.has_work() {
      palace.apply(:work)
      proof a_beat_gets_nearer(before, palace, spots)
    }
  }

  palace
}

proof fn a_beat_gets_nearer(before: Palace, after: Palace, spots: [Spot]) {
  require identical(after.daylight, before.daylight) and spots == before.plan().pieces.keys()
  require paints_one_stroke(before, after) and sends_an_idle_painter(before, after)
  claim beats_left(after, spots) <= max(beats_left(before, spots) - 1, 0)

  prove every spot: Spot { 0 <= beats_for(after, spot) <= beats_for(before, spot) }

  // If no room got nearer, then nobody was painting and nobody began, so none needs a fresco.
  if not spots.any(spot => beats_for(after, spot) < beats_for(before, spot)) {
    prove every spot: Spot { not before.painters.has(spot) }
    prove every spot: Spot { not after.painters.has(spot) }
    prove after.painters.is_empty()
  }
}
