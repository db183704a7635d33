// Oil keeps best in the dark. Porters carry jars into dark rooms, and out of any that get light.
import ./light { Daylight, most_dark }
import ./plan { Plan }
import ./rulebook
import ./spot { Spot }

pub type JarCount = Int where 0 <= it <= 9

// How many jars are in each room that has any.
pub type Jars = Map<Spot, JarCount>

pub fn capacity(plan: Plan, spot: Spot) -> JarCount {
  claim result == rulebook.most_jars(plan.pieces.get(spot))

  match plan.pieces.get(spot) {
    some(:storeroom) => 9
    some(:hall) => 3
    some(:porch) => 2
    some(:well) | none => 0
  }
}

// The jars after one beat of the porters' work.
pub fn after_porters(jars: Jars, daylight: Daylight) -> Jars {
  claim every spot, _ in result { daylight.plan.pieces.has(spot) }
  claim every spot, _ in daylight.plan.pieces {
    (before, after) = (jars.get(spot) else 0, result.get(spot) else 0)
    if daylight.at(spot) <= 2 {
      after == min(before + 1, capacity(daylight.plan, spot))
    } else {
      after == max(before - 1, 0)
    }
  }

  var moved = Jars()
  for spot, _ in daylight.plan.pieces {
    count = next_count(jars.get(spot) else 0, daylight, spot)
    if count > 0 { moved[spot] = count }
  }

  moved
}

fn next_count(count: JarCount, daylight: Daylight, spot: Spot) -> JarCount {
  if daylight.at(spot) > most_dark { return max(count - 1, 0) }
  min(count + 1, capacity(daylight.plan, spot))
}
