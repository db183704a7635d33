// What one tab holds, and how much of it the save may lack.
import ./island { Island, gives_only_earned_ships, keeps_all_frescoes, keeps_all_ships }
import ./merging { Homes, Outline, merge }
import ./palace { Change }

pub type Ledger {
  pub readonly island: Island,
  // The save that this tab's unsaved work grew from, if it has any.
  unsaved_since: Outline? = none,
}
  // These cover any method that's added later, too.
  claim every method except [catch_up] { keeps_all_frescoes(old @island, @island) }
  claim every method except [catch_up] { keeps_all_ships(old @island, @island) }
  claim every method except [catch_up] { gives_only_earned_ships(old @island, @island) }

pub fn Ledger.new(take island: Island) -> Ledger { Ledger { island } }

pub fn Ledger.has_unsaved_work(self) -> Bool { @unsaved_since is not none }

pub fn Ledger.apply(edit self, index: Size, change: Change) {
  @take_step(island => island.apply(index, change))
}

pub fn Ledger.visit(edit self, index: Size) { @take_step(island => island.visit(index)) }
pub fn Ledger.found_palace(edit self) { @take_step(island => island.found_palace()) }

fn Ledger.take_step<E>(edit self, step: pure fn(edit Island) fails E) {
  claim if fails { identical(self, old self) } else { @has_unsaved_work() }

  var island = copy @island
  step(edit island)
  if @unsaved_since is none { @unsaved_since = Outline(@island) }
  @island = island
}

pub fn Ledger.note_saved(edit self) { @unsaved_since = none }

// Takes up another tab's save, with whatever work of this one's it lacks. Returns the new place of
// each palace that had to move.
pub fn Ledger.catch_up(edit self, take found: Island?) -> Homes {
  start = @unsaved_since else {
    @island = found else Island()
    return Homes()
  }

  newest = found else return Homes()
  merged = merge(start, @island, newest)
  @unsaved_since = if merged.island == newest { none } else { Outline(newest) }
  @island = merged.island
  merged.homes.filter((index, home) => home != index)
}
