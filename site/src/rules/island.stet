// All of a player's palaces. Starting afresh founds another, since clearing one would erase its
// frescoes.
import fnv
import json { Json }
import ./commissions { Commission }
import ./identity { Identity, PalaceId }
import ./knossos { knossos }
import ./palace { Change, Palace, is_fair, keeps_frescoes }
import ./plan { Plan }
import ./version { Version, Work }

const names = [
  "Knossos", "Phaistos", "Malia", "Zakros", "Gournia", "Kydonia", "Archanes", "Galatas",
]

pub type Island {
  pub readonly palaces: List<Palace>,
  pub readonly shown: Size,
  // A commission that a palace has once met stays earned, whatever is built later.
  earned: Set<(Size, Commission)> = Set(),
  stamp: Version? = none,
  identities: Map<Size, Identity> = Map(),
}
  claim @shown < @palaces.size
  // These cover any method that's added later, too.
  claim every method { keeps_all_frescoes(old self, self) }
  claim every method { keeps_all_ships(old self, self) }
  claim every method { keeps_all_identities(old self, self) }
  claim every method except [take_in] { gives_only_earned_ships(old self, self) }

pub Island is Json

pub fn Island.new() -> Island {
  var island = Island { palaces: [knossos()], shown: 0 }
  island.award_commissions(0)
  island
}

pub fn palace_name(index: Size) -> Text {
  (name, round) = (names[index % names.size], index / names.size)
  if round == 0 { "{name}" } else { "{name} {round + 1}" }
}

pub spec fn keeps_all_frescoes(before: Island, after: Island) -> Bool {
  before.palaces.size <= after.palaces.size and every index in 0..before.palaces.size {
    keeps_frescoes(before.palaces[index], after.palaces[index])
  }
}

pub spec fn keeps_all_ships(before: Island, after: Island) -> Bool {
  every ship in before.earned { after.earned.has(ship) }
}

pub spec fn keeps_all_identities(before: Island, after: Island) -> Bool {
  every index in 0..before.palaces.size { after.identity(index) == before.identity(index) }
}

pub spec fn gives_only_earned_ships(before: Island, after: Island) -> Bool {
  every ship in after.earned {
    before.earned.has(ship) or meets(before, ship.0, ship.1) or meets(after, ship.0, ship.1)
  }
}

spec fn meets(island: Island, index: Size, commission: Commission) -> Bool {
  index < island.palaces.size and commission.is_met(island.palaces[index])
}

// Every palace but this one is as it was, and has the same ships.
spec fn leaves_the_others_alone(before: Island, after: Island, index: Size) -> Bool {
  has_same_ships = every ship: (Size, Commission) {
    ship.0 == index or after.earned.has(ship) == before.earned.has(ship)
  }

  has_same_ships
    and after.palaces.size == before.palaces.size
    and every other in 0..before.palaces.size {
      other == index or identical(after.palaces[other], before.palaces[other])
    }
}

pub fn Island.apply(edit self, index: Size, change: Change) {
  claim never panics except ["deep recursion"]
  claim leaves_the_others_alone(old self, self, index) and @shown == old @shown
  claim if index < @palaces.size {
    succeeds == is_fair(old @palaces[index], change)
  } else {
    identical(self, old self)
  }

  claim if fails { identical(@palaces, old @palaces) }
  claim if succeeds and index < @palaces.size {
    identical(@palaces[index], (old @palaces[index]).after(change))
  }

  // A ship comes for just what the palace met before the change, or meets after it.
  claim if index < @palaces.size {
    every commission: Commission {
      ship = (index, commission)
      was_due = (old @earned).has(ship) or commission.is_met(old @palaces[index])
      @earned.has(ship) == (was_due or commission.is_met(@palaces[index]))
    }
  }

  if index >= @palaces.size { return }

  // A quick move mustn't cost a saved palace a ship that it's owed.
  @award_commissions(index)
  @palaces[index].apply(change)
  @award_commissions(index)
}

fn Island.award_commissions(edit self, index: Size) {
  require index < @palaces.size
  claim leaves_the_others_alone(old self, self, index)
  claim every commission: Commission {
    @has_earned(index, commission)
      == (old @has_earned(index, commission) or commission.is_met(@palaces[index]))
  }

  @earned.extend(@owed(index).map(commission => (index, commission)))
}

pub fn Island.identity(self, index: Size) -> Identity {
  @identities.get(index) else Identity { id: PalaceId { place: index } }
}

pub fn Island.id(self, index: Size) -> PalaceId { @identity(index).id }

pub fn Island.has_earned(self, index: Size, commission: Commission) -> Bool {
  @earned.has((index, commission))
}

pub fn Island.ships(self, index: Size) -> List<Commission> {
  Commission.all.filter(commission => @has_earned(index, commission))
}

pub fn Island.has_same_frescoes_and_ships(self, other: Island) -> Bool {
  @earned == other.earned
    and @palaces.size == other.palaces.size
    and every index in 0..@palaces.size {
      @palaces[index].frescoes == other.palaces[index].frescoes
    }
}

// A palace that was saved under other rules can meet a commission that it hasn't earned.
pub fn Island.owes_a_ship(self, index: Size) -> Bool {
  require index < @palaces.size
  claim result == any commission: Commission {
    meets(self, index, commission) and not @has_earned(index, commission)
  }

  not @owed(index).is_empty()
}

fn Island.owed(self, index: Size) -> List<Commission> {
  Commission.all.filter(commission => {
    not @has_earned(index, commission) and commission.is_met(@palaces[index])
  })
}

pub fn Island.visit(edit self, index: Size) {
  claim never panics
  claim identical(@palaces, old @palaces) and identical(@earned, old @earned)
  claim @shown == if index < @palaces.size { index } else { old @shown }

  if index < @palaces.size { @shown = index }
}

// Goes to an empty court, and only adds one if there's none.
pub fn Island.found_palace(edit self, work: Work) {
  claim never panics
  spec count = old @palaces.size
  claim count <= @palaces.size <= count + 1 and identical(@palaces[..count], old @palaces[..])
  claim identical(@earned, old @earned)
  claim @palaces[@shown].plan().pieces.is_empty()
  claim if @palaces.size > count {
    @id(count).added_by == work and @identity(count).copy_of is none
  }

  if @palaces.find_where(palace => palace.plan().pieces.is_empty()) is some(index) {
    @shown = index
  } else {
    @palaces.push(Palace(Plan()))
    @shown = @palaces.size - 1
    @identities[@shown] = Identity { id: PalaceId { added_by: work, place: @shown } }
  }
}

// Puts another tab's palace at `home`, with the ships that it earned in that tab. If that's a
// further place, it's known there by `identity`.
pub fn Island.take_in(
  edit self,
  home: Size,
  take palace: Palace,
  ships: [Commission],
  identity: Identity,
) {
  proved require home == @palaces.size
    or (home < @palaces.size and keeps_frescoes(@palaces[home], palace))
  claim @palaces.size == max(old @palaces.size, home + 1) and @shown == old @shown
  claim every index in 0..@palaces.size {
    identical(@palaces[index], if index == home { palace } else { old @palaces[index] })
  }

  claim every index: Size {
    every commission: Commission {
      @has_earned(index, commission)
        == (old @has_earned(index, commission) or (index == home and ships.has(commission)))
    }
  }

  claim if home == old @palaces.size { @identity(home) == identity }

  if home < @palaces.size {
    @palaces[home] = palace
  } else {
    @palaces.push(palace)
    @identities[home] = identity
  }

  @earned.extend(ships.map(commission => (home, commission)))
}

// An island that has no version yet is known by its plans.
pub fn Island.version(self) -> Version {
  if @stamp is some(version) { return version }
  Version { origin: fnv.hash_32(json.encode(@palaces.map(palace => copy palace.plan()))) }
}

pub fn Island.set_version(edit self, take version: Version) { @stamp = version }
