// The figures that the page gives for a draft.
import ./light { Band, Daylight, band_of }
import ./palace { Palace, is_bright_room }
import ./rulebook

pub fn rooms_in(daylight: Daylight, band: Band) -> Int {
  claim result == daylight.plan.pieces.keys().count(spot => {
    light = daylight.at(spot)
    rulebook.is_room(daylight.plan.pieces, spot) and match band {
      :bright => light >= 5
      :dim => light is 3 | 4
      :dark => light <= 2
    }
  })

  daylight.plan.rooms().count(room => band_of(daylight.at(room)) == band)
}

// How many of the frescoes that are in bright rooms now wouldn't be in this light.
pub fn frescoes_shaded(palace: Palace, drafted: Daylight) -> Int {
  claim result == palace.frescoes.keys().count(spot => {
    stays_bright = rulebook.is_room(drafted.plan.pieces, spot) and drafted.at(spot) >= 5
    palace.daylight.at(spot) >= 5 and not stays_bright
  })

  palace.frescoes.keys().count(spot => {
    is_bright_room(palace.daylight, spot) and not is_bright_room(drafted, spot)
  })
}
