// All of a player's palaces. Starting afresh founds another, since clearing one would erase its
// frescoes.
import json { Json }
import ./commissions { Commission }
import ./knossos { knossos }
import ./palace { Change, Palace, keeps_frescoes }
import ./plan { Plan }

const names = [
  "Knossos", "Phaistos", "Malia", "Zakros", "Gournia", "Kydonia", "Archanes", "Galatas",
]

pub type Island {
  pub readonly palaces: List<Palace>,
  pub readonly shown: Size,
  // A commission that a palace has once met stays earned, whatever is built later.
  earned: Set<(Size, Commission)> = Set(),
}
  claim @shown < @palaces.size

pub Island is Json

pub fn Island.new() -> Island {
  var island = Island { palaces: [knossos()], shown: 0 }
  island.award_commissions(0)
  island
}

pub fn palace_name(index: Size) -> Text {
  (name, round) = (names[index % names.size], index / names.size)
  if round == 0 { "{name}" } else { "{name} {round + 1}" }
}

spec fn keeps_all_frescoes(before: Island, after: Island) -> Bool {
  before.palaces.size <= after.palaces.size and every index in 0..before.palaces.size {
    keeps_frescoes(before.palaces[index], after.palaces[index])
  }
}

pub fn Island.apply(edit self, index: Size, change: Change) {
  claim keeps_all_frescoes(old self, self)

  if index >= @palaces.size { return }
  @palaces[index].apply(change)
  @award_commissions(index)
}

fn Island.award_commissions(edit self, index: Size) {
  for commission in Commission.all {
    if commission.progress(@palaces[index]) >= commission.goal { @earned.add((index, commission)) }
  }
}

pub fn Island.has_earned(self, index: Size, commission: Commission) -> Bool {
  @earned.has((index, commission))
}

pub fn Island.visit(edit self, index: Size) {
  claim keeps_all_frescoes(old self, self)

  if index < @palaces.size { @shown = index }
}

// Goes to an empty court, and only adds one if there's none.
pub fn Island.found_palace(edit self) {
  claim keeps_all_frescoes(old self, self)
  claim @palaces[@shown].plan().pieces.is_empty()

  if @palaces.find_where(palace => palace.plan().pieces.is_empty()) is some(index) {
    @shown = index
  } else {
    @palaces.push(Palace(Plan()))
    @shown = @palaces.size - 1
  }
}
