// Puts a cell's light into words: how much it has, how that gets there, and what comes of it.
import ./rules/draft { Draft }
import ./rules/light { Daylight, Passage, band_of, full_daylight, passage }
import ./rules/motifs { motif_for }
import ./rules/oil { capacity }
import ./rules/palace { Palace }
import ./rules/plan { Piece }
import ./rules/revisions { revisions }
import ./rules/spot { Spot }

table cell_name(piece: Piece?) -> Str {
  some(:hall)      => "Hall"
  some(:storeroom) => "Storeroom"
  some(:porch)     => "Porch"
  some(:well)      => "Light well"
  none             => "Court"
}

table passage_names(way: Passage) -> (Str, Str) {
  :open_air      => ("open air", "stories of open air")
  :walled_story  => ("walled story", "walled stories")
  :roof_hatch    => ("roof hatch", "roof hatches")
  :columns       => ("columns", "rows of columns")
  :folding_doors => ("folding doors", "sets of folding doors")
  :doorway       => ("doorway", "doorways")
  :narrow_door   => ("narrow door", "narrow doors")
}

pub fn headline(daylight: Daylight, spot: Spot) -> Text {
  brightness = daylight.at(spot)
  words = "{cell_name(daylight.plan.pieces.get(spot))}: light {brightness}"
  if daylight.plan.is_room(spot) { "{words}, {band_of(brightness).name}" } else { words }
}

pub fn route(daylight: Daylight, spot: Spot) -> Text {
  if daylight.at(spot) == 0 { return "No daylight gets this far." }
  var words = "Sky {full_daylight}"
  for (way, count) in losses(daylight, spot) {
    (one, many) = passage_names(way)
    name = if count == 1 { "{one}" } else { "{count} {many}" }
    words.add(" → {name} (−{count * way.loss})")
  }

  words
}

// The passages that weaken a cell's light, in order, with how many of each come in a row.
fn losses(daylight: Daylight, spot: Spot) -> List<(Passage, Int)> {
  path = daylight.best_path(spot)
  var runs = List<(Passage, Int)>()
  for step in 1..path.size {
    way = passage(daylight.plan, path[step - 1], path[step]) else panic("a best path has no gaps")
    if runs.last() is some(run) and run.0 == way {
      runs[runs.size - 1].1 += 1
    } else if way.loss > 0 {
      runs.push((way, 1))
    }
  }

  runs
}

pub fn fate(palace: Palace, spot: Spot) -> Text {
  brightness = palace.daylight.at(spot)
  if spot.is_court() { return "It lights the ground floor to each side." }
  if not palace.plan().is_room(spot) {
    return if brightness > 0 { "It's open to the sky." } else { "A room above has put it out." }
  }

  jars = "{palace.jars.get(spot) else 0} of {capacity(palace.plan(), spot)} jars"
  if palace.frescoes.get(spot) is some(painted_in) {
    fresco = "A fresco of {motif_for(painted_in).title}, painted in light {painted_in}"
    return if band_of(brightness) == :dark { "{fresco}, and {jars}." } else { "{fresco}." }
  }

  match band_of(brightness) {
    :bright if palace.painters.has(spot) => "A painter is at work."
    :bright => "Bright enough for a fresco."
    :dim => "Too dim to paint, and too light for oil."
    :dark => "Dark enough for oil: {jars}."
  }
}

// The words for a cell's mark in a draft, if it has one.
pub fn revision_note(palace: Palace, draft: Draft, spot: Spot) -> Text? {
  if draft.clashes(palace).has(spot) {
    return "A fresco has been finished here, so it needs a room."
  }

  match try revisions(palace.plan().pieces, draft.plan.pieces).get(spot) {
    :added => "Added in the draft."
    :changed => "Changed in the draft."
    :removed => "Removed in the draft."
  }
}

// How much each cell that's built both before and after a change gains by it, if that's not 0.
pub fn light_changes(before: Daylight, after: Daylight) -> List<(Spot, Int)> {
  kept = after.plan.pieces.keys().filter(spot => before.plan.pieces.has(spot))
  kept.map(spot => (spot, Int(after.at(spot)) - before.at(spot))).filter(((_, gain)) => gain != 0)
}
