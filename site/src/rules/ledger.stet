// What one tab holds, and how much of it the save may lack. A browser has no lock on its storage,
// so even work that's been saved can be written over by a window that hadn't yet heard of it.
import ./commissions { Commission }
import ./island { Island, gives_only_earned_ships, keeps_all_frescoes, keeps_all_ships }
import ./merging { Outline, Relocations, merge }
import ./palace { Change, is_fair, keeps_frescoes }
import ./version { TabId, Version, Work }

// What's in the storage.
pub type Found = nothing | unreadable | saved(Island)

pub type Ledger {
  pub readonly island: Island,
  // Whether the save can't be read, and the player hasn't built since it was found.
  spares_the_save: Bool,
  tab: TabId,
  work_count: Int = 0,
  // The save that this tab's unsaved work grew from, if it has any.
  unsaved_since: Outline? = none,
  // The saves that its earlier work grew from, and the last that it put such work in.
  earlier_starts: List<Outline> = [],
  last_saved: Version? = none,
}
  // These cover any method that's added later, too.
  claim every method except [catch_up] { keeps_all_frescoes(old @island, @island) }
  claim every method except [catch_up] { keeps_all_ships(old @island, @island) }
  claim every method except [catch_up] { gives_only_earned_ships(old @island, @island) }
  claim every pub method except [catch_up, apply, found_palace] { @may_save() == old @may_save() }
  claim every pub method except [catch_up, note_saved] {
    if old @has_unsaved_work() { @has_unsaved_work() }
  }
  // A new fresco or ship counts as work, as a move does.
  claim every pub method except [catch_up] {
    @has_unsaved_work() or not @may_save() or gains_nothing(old @island, @island)
  }

spec fn gains_nothing(before: Island, after: Island) -> Bool {
  keeps_all_frescoes(after, before) and keeps_all_ships(after, before)
}

pub fn Ledger.new(take found: Found, tab: TabId) -> Ledger {
  claim result.may_save() == (found is not :unreadable)

  Ledger {
    spares_the_save: found is :unreadable,
    island: if found is :saved(island) { island } else { Island() },
    tab,
  }
}

pub fn Ledger.may_save(self) -> Bool { not @spares_the_save }
pub fn Ledger.has_unsaved_work(self) -> Bool { @unsaved_since is not none }

type Activity = beat | visit | building

pub fn Ledger.apply(edit self, index: Size, change: Change) {
  claim never panics except ["deep recursion", Ledger.count_work]
  spec palaces = old @island.palaces
  spec is_accepted = index < palaces.size and is_fair(palaces[index], change)
  claim if is_accepted {
    identical(@island.palaces[index], palaces[index].after(change))
  }

  claim if is_accepted and change != :work {
    @may_save() and @has_unsaved_work()
  } else {
    @may_save() == old @may_save()
  }

  if index >= @island.palaces.size { return }
  @record(if change == :work { :beat } else { :building }, island => island.apply(index, change))
}

pub fn Ledger.visit(edit self, index: Size) { @record(:visit, island => island.visit(index)) }

pub fn Ledger.found_palace(edit self) {
  claim @may_save() and @has_unsaved_work()

  work = @next_work()
  @record(:building, island => island.found_palace(work))
}

// Changes the island, and counts that as unsaved work if it would be missed.
fn Ledger.record<E>(edit self, activity: Activity, change: pure fn(edit Island) fails E) {
  claim if fails { identical(self, old self) }

  var island = copy @island
  change(edit island)
  before = replace(edit @island, island)
  if activity == :building { @spares_the_save = false }

  // Until the player builds in it, a fresh start only stands in for a save that can't be read.
  if @spares_the_save { return }

  // Strokes and jars that are written over are just worked again, but a fresco or ship may not be.
  if activity == :beat and @island.has_same_frescoes_and_ships(before) { return }
  if @unsaved_since is none { @unsaved_since = Outline(before) }
  @count_work(before.version(), is_a_move: activity != :beat)
}

fn Ledger.next_work(self) -> Work { Work { tab: @tab, number: @work_count + 1 } }

fn Ledger.count_work(edit self, take version: Version, is_a_move: Bool) {
  @work_count += 1
  if is_a_move {
    version.moves[@tab] = @work_count
  } else {
    version.counted_beats[@tab] = @work_count
  }

  @island.set_version(version)
}

// Beats that can't be saved add up to frescoes and ships, so they count as work too.
pub fn Ledger.note_failure(edit self) {
  claim @has_unsaved_work()

  if @has_unsaved_work() { return }
  @unsaved_since = Outline(@island)
  @count_work(@island.version(), is_a_move: false)
}

pub fn Ledger.note_saved(edit self) {
  @earlier_starts.push(@unsaved_since.take() else return)
  @last_saved = @island.version()
}

// Every fresco and ship is still in its palace, wherever that now is.
spec fn loses_nothing(before: Island, after: Island, moved: Relocations) -> Bool {
  every index in 0..before.palaces.size {
    home = moved.new_places.get(index) else index
    home < after.palaces.size
      and keeps_frescoes(before.palaces[index], after.palaces[home])
      and every commission: Commission {
        if before.has_earned(index, commission) { after.has_earned(home, commission) }
      }
  }
}

// Takes up another tab's save, with whatever work of this one's it lacks.
pub fn Ledger.catch_up(edit self, take found: Found) -> Relocations {
  claim @may_save() == (found is not :unreadable)
  claim if old @has_unsaved_work() { loses_nothing(old @island, @island, result) }
  claim if found is :saved(newest) { loses_nothing(newest, @island, Relocations {}) }

  // Unsaved work is only forgotten once the save has it all.
  claim if old @has_unsaved_work() { @has_unsaved_work() or found == :saved(@island) }

  @spares_the_save = found is :unreadable
  :saved(newest) = found else {
    if not @has_unsaved_work() {
      self = Ledger { ..Ledger(found, @tab), work_count: @work_count }
    }

    return Relocations {}
  }

  theirs = Outline(newest)
  was_written_over = @last_saved is some(saved) and theirs.version.was_made_without(saved)
  if not was_written_over and not @has_unsaved_work() {
    @island = newest
    return Relocations {}
  }

  // With no start in common, only this tab's own moves are sure to be kept. The version then says
  // no more than that, so that the other tabs bring back theirs.
  (start, kept) = match @common_start(theirs) {
    some(common) => (common, @island.version())
    none => (@start_of_missing_moves(theirs), @island.version().only_of(@tab))
  }

  merged = merge(start, @island, newest, @next_work())
  moved = merged.relocations()
  version = theirs.version.joined_with(kept)
  @island = merged.island
  @unsaved_since = none
  if was_written_over or @island != newest {
    @unsaved_since = theirs
    @count_work(version, is_a_move: not moved.is_empty())
  }

  moved
}

// The latest save that this tab knows of, whose moves are in both its island and theirs.
fn Ledger.common_start(self, theirs: Outline) -> Outline? {
  mine = Outline(@island)
  own_start = @unsaved_since else mine
  var common: Outline? = none
  for save in reverse [theirs, mine] + @earlier_starts + [own_start] {
    is_shared =
      mine.version.has_moves_of(save.version) and theirs.version.has_moves_of(save.version)
    if is_shared and common?.version.has_moves_of(save.version) != true { common = save }
  }

  common
}

// The save from before the first of this tab's moves that theirs lacks. If the two are unrelated,
// the tab's work is whatever it hasn't saved.
fn Ledger.start_of_missing_moves(self, theirs: Outline) -> Outline {
  own_start = @unsaved_since else Outline(@island)
  starts = @earlier_starts + [own_start]
  starts.last_where(start => theirs.version.has_moves_of(start.version.only_of(@tab)))
    else own_start
}
