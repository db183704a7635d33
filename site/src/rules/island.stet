// All of a player's palaces. Starting afresh founds another, since clearing one would erase its
// frescoes.
import json { Json }
import ./commissions { Commission }
import ./knossos { knossos }
import ./palace { Change, Palace, keeps_frescoes }
import ./plan { Plan }

const names = [
  "Knossos", "Phaistos", "Malia", "Zakros", "Gournia", "Kydonia", "Archanes", "Galatas",
]

pub type Island {
  pub readonly palaces: List<Palace>,
  pub readonly shown: Size,
  // A commission that a palace has once met stays earned, whatever is built later.
  earned: Set<(Size, Commission)> = Set(),
}
  claim @shown < @palaces.size

pub Island is Json

pub fn Island.new() -> Island {
  var island = Island { palaces: [knossos()], shown: 0 }
  island.award_commissions(0)
  island
}

pub fn palace_name(index: Size) -> Text {
  (name, round) = (names[index % names.size], index / names.size)
  if round == 0 { "{name}" } else { "{name} {round + 1}" }
}

spec fn keeps_all_frescoes(before: Island, after: Island) -> Bool {
  before.palaces.size <= after.palaces.size and every index in 0..before.palaces.size {
    keeps_frescoes(before.palaces[index], after.palaces[index])
  }
}

spec fn keeps_all_ships(before: Island, after: Island) -> Bool {
  every ship in before.earned { after.earned.has(ship) }
}

pub fn Island.apply(edit self, index: Size, change: Change) {
  claim keeps_all_frescoes(old self, self)
  claim keeps_all_ships(old self, self)

  // A ship comes for just what the palace met before the change, or meets after it.
  claim if index < @palaces.size {
    every commission: Commission {
      was_due = old @has_earned(index, commission) or commission.is_met(old @palaces[index])
      @has_earned(index, commission) == (was_due or commission.is_met(@palaces[index]))
    }
  }

  if index >= @palaces.size { return }

  // A quick move mustn't cost a saved palace a ship that it's owed.
  @award_commissions(index)
  @palaces[index].apply(change)
  @award_commissions(index)
}

fn Island.award_commissions(edit self, index: Size) {
  require index < @palaces.size
  claim keeps_all_ships(old self, self)
  claim every commission: Commission {
    @has_earned(index, commission)
      == (old @has_earned(index, commission) or commission.is_met(@palaces[index]))
  }

  @earned.extend(@owed(index).map(commission => (index, commission)))
}

pub fn Island.has_earned(self, index: Size, commission: Commission) -> Bool {
  @earned.has((index, commission))
}

// A palace that was saved under other rules can meet a commission that it hasn't earned.
pub fn Island.owes_a_ship(self, index: Size) -> Bool { not @owed(index).is_empty() }

fn Island.owed(self, index: Size) -> List<Commission> {
  Commission.all.filter(commission => {
    not @has_earned(index, commission) and commission.is_met(@palaces[index])
  })
}

pub fn Island.visit(edit self, index: Size) {
  claim keeps_all_frescoes(old self, self)
  claim keeps_all_ships(old self, self)

  if index < @palaces.size { @shown = index }
}

// Goes to an empty court, and only adds one if there's none.
pub fn Island.found_palace(edit self) {
  claim keeps_all_frescoes(old self, self)
  claim keeps_all_ships(old self, self)
  claim @palaces[@shown].plan().pieces.is_empty()

  if @palaces.find_where(palace => palace.plan().pieces.is_empty()) is some(index) {
    @shown = index
  } else {
    @palaces.push(Palace(Plan()))
    @shown = @palaces.size - 1
  }
}
