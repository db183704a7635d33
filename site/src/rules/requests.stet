// Each commission asks for just what its request says. Like the rulebook, these claims spell out
// their own numbers. The four commissions about paths have theirs on `progress`.
part of commissions

import ./rulebook

pub proof fn goals_are_as_requested(commission: Commission, palace: Palace) {
  spec goal = match commission {
    :first_light | :hidden_fresco => 1
    :inner_room => 3
    :well_rooms | :grandstand | :every_motif => 4
    :long_vista | :deep_well => 5
    :oil_store => 9
    :gallery => 30
    :labyrinth => 70
    :magazines => 90
  }

  claim commission.is_met(palace) == (commission.progress(palace) >= goal)
}

pub proof fn bright_rooms_are_listed_once_each(palace: Palace) {
  claim bright_rooms(palace).all_distinct(spot => spot)
  claim every spot: Spot {
    bright_rooms(palace).has(spot)
      == (rulebook.is_room(palace.plan().pieces, spot) and palace.daylight.at(spot) >= 5)
  }
}

pub proof fn jars_are_counted(palace: Palace) {
  spec jars = palace.jars.values().sum(count => Int(count))
  claim Commission.oil_store.progress(palace) == jars
  claim Commission.magazines.progress(palace) == jars
}

pub proof fn porches_beside_the_court_are_counted(palace: Palace) {
  claim Commission.grandstand.progress(palace)
    == palace.plan().pieces.count((spot, piece) => piece == :porch and spot.column is 7 | 11)
}

pub proof fn frescoes_are_counted(palace: Palace) {
  spec painted = palace.frescoes.keys()
  claim Commission.first_light.progress(palace) == painted.size
  claim Commission.hidden_fresco.progress(palace)
    == painted.count(room => palace.daylight.at(room) <= 2)
}

pub proof fn rooms_in_use_are_counted(palace: Palace) {
  spec built = palace.plan().pieces.keys()
  claim Commission.gallery.progress(palace)
    == built.count(spot => palace.frescoes.has(spot) and palace.daylight.at(spot) >= 5)
  claim Commission.labyrinth.progress(palace) == built.count(spot => {
    (palace.jars.get(spot) else 0) > 0
      or (palace.frescoes.has(spot) and palace.daylight.at(spot) >= 5)
  })
}

pub proof fn the_pattern_book_needs_four_lights(palace: Palace) {
  spec lights = palace.frescoes.values()
  claim Commission.every_motif.is_met(palace)
    == (lights.has(5) and lights.has(6) and lights.has(7) and lights.any(light => light >= 8))
}
