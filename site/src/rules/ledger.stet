// What one tab holds, and how much of it the save may lack.
import ./island { Island, gives_only_earned_ships, keeps_all_frescoes, keeps_all_ships }
import ./merging { Homes, Outline, merge }
import ./palace { Change }

// What's in the storage.
pub type Found = nothing | unreadable | saved(Island)

pub type Ledger {
  pub readonly island: Island,
  // Whether the save can't be read, and the player hasn't built since it was found.
  spares_the_save: Bool,
  // The save that this tab's unsaved work grew from, if it has any.
  unsaved_since: Outline? = none,
}
  // These cover any method that's added later, too.
  claim every method except [catch_up] { keeps_all_frescoes(old @island, @island) }
  claim every method except [catch_up] { keeps_all_ships(old @island, @island) }
  claim every method except [catch_up] { gives_only_earned_ships(old @island, @island) }

pub fn Ledger.new(take found: Found) -> Ledger {
  spares_the_save = found is :unreadable
  Ledger { island: if found is :saved(island) { island } else { Island() }, spares_the_save }
}

pub fn Ledger.may_save(self) -> Bool { not @spares_the_save }

pub fn Ledger.apply(edit self, index: Size, change: Change) {
  is_building = change != :work and index < @island.palaces.size
  @take_step(is_building, island => island.apply(index, change))
}

pub fn Ledger.visit(edit self, index: Size) {
  @take_step(is_building: false, island => island.visit(index))
}

pub fn Ledger.found_palace(edit self) {
  @take_step(is_building: true, island => island.found_palace())
}

fn Ledger.take_step<E>(edit self, is_building: Bool, step: pure fn(edit Island) fails E) {
  claim if fails { identical(self, old self) }

  var island = copy @island
  step(edit island)
  if is_building { @spares_the_save = false }

  // Until the player builds in it, a fresh start only stands in for the save, and isn't work to
  // keep.
  if @unsaved_since is none and not @spares_the_save { @unsaved_since = Outline(@island) }
  @island = island
}

pub fn Ledger.note_saved(edit self) { @unsaved_since = none }

// Takes up another tab's save, with whatever work of this one's it lacks. Returns the new place of
// each palace that had to move.
pub fn Ledger.catch_up(edit self, take found: Found) -> Homes {
  start = @unsaved_since else {
    self = Ledger(found)
    return Homes()
  }

  @spares_the_save = found is :unreadable
  :saved(newest) = found else return Homes()
  merged = merge(start, @island, newest)
  @unsaved_since = if merged.island == newest { none } else { Outline(newest) }
  @island = merged.island
  merged.homes.filter((index, home) => home != index)
}
