// What one tab holds, and how much of it the save may lack. A browser has no lock on its storage,
// so even work that's been saved can be written over by a window that hadn't yet heard of it.
import ./commissions { Commission }
import ./island { Island, Mark, gives_only_earned_ships, keeps_all_frescoes, keeps_all_ships }
import ./merging { Homes, Outline, merge }
import ./palace { Change, is_fair, keeps_frescoes }

// What's in the storage.
pub type Found = nothing | unreadable | saved(Island)

// Some of this tab's work, and the save that it grew from.
type Work { mark: Mark, start: Outline }

// A save also drops a mark that's grown old, but then it has none from before that.
fn Work.is_missing_from(self, marks: [Mark]) -> Bool {
  not marks.has(@mark) and @start.marks.any(earlier => marks.has(earlier))
}

pub type Ledger {
  pub readonly island: Island,
  // Whether the save can't be read, and the player hasn't built since it was found.
  spares_the_save: Bool,
  next_mark: Mark,
  unsaved: Work? = none,
  saved: List<Work> = [],
}
  // These cover any method that's added later, too.
  claim every method except [catch_up] { keeps_all_frescoes(old @island, @island) }
  claim every method except [catch_up] { keeps_all_ships(old @island, @island) }
  claim every method except [catch_up] { gives_only_earned_ships(old @island, @island) }
  claim every pub method except [catch_up, apply, found_palace] { @may_save() == old @may_save() }
  claim every pub method except [catch_up, note_saved] {
    if old @has_unsaved_work() { @has_unsaved_work() }
  }

// `first_mark` has to be random, so that two tabs' marks differ.
pub fn Ledger.new(take found: Found, first_mark: Mark) -> Ledger {
  claim result.may_save() == (found is not :unreadable)

  Ledger {
    spares_the_save: found is :unreadable,
    island: if found is :saved(island) { island } else { Island() },
    next_mark: first_mark,
  }
}

pub fn Ledger.may_save(self) -> Bool { not @spares_the_save }
pub fn Ledger.has_unsaved_work(self) -> Bool { @unsaved is not none }

type StepKind = beat | visit | building

pub fn Ledger.apply(edit self, index: Size, change: Change) {
  claim never panics except ["deep recursion"]
  spec palaces = old @island.palaces
  spec is_accepted = index < palaces.size and is_fair(palaces[index], change)
  claim if is_accepted {
    identical(@island.palaces[index], palaces[index].after(change))
  }

  claim if is_accepted and change != :work {
    @may_save() and @has_unsaved_work()
  } else {
    @may_save() == old @may_save()
  }

  if index >= @island.palaces.size { return }
  @take_step(if change == :work { :beat } else { :building }, island => island.apply(index, change))
}

pub fn Ledger.visit(edit self, index: Size) { @take_step(:visit, island => island.visit(index)) }

pub fn Ledger.found_palace(edit self) {
  claim @may_save() and @has_unsaved_work()

  @take_step(:building, island => island.found_palace())
}

fn Ledger.take_step<E>(edit self, kind: StepKind, step: pure fn(edit Island) fails E) {
  claim if fails { identical(self, old self) }

  var island = copy @island
  step(edit island)
  before = replace(edit @island, island)
  if kind == :building { @spares_the_save = false }

  // A beat that's written over is just worked again. And until the player builds in it, a fresh
  // start only stands in for a save that can't be read.
  if kind != :beat and not @spares_the_save { @note_work(Outline(before)) }
}

fn Ledger.note_work(edit self, take start: Outline) {
  if @has_unsaved_work() { return }
  @island.set_marks(start.marks + [@next_mark])
  @unsaved = Work { mark: @next_mark, start }
  @next_mark = @next_mark +% 1
}

// Beats that can't be saved add up to frescoes and ships, so they count as work too.
pub fn Ledger.note_failure(edit self) {
  claim @has_unsaved_work()

  @note_work(Outline(@island))
}

pub fn Ledger.note_saved(edit self) {
  if @unsaved.take() is some(work) { @saved.push(work) }
}

// Every fresco and ship is still in its palace, wherever that now is.
spec fn loses_nothing(before: Island, after: Island, moved: Homes) -> Bool {
  every index in 0..before.palaces.size {
    home = moved.get(index) else index
    home < after.palaces.size
      and keeps_frescoes(before.palaces[index], after.palaces[home])
      and every commission: Commission {
        if before.has_earned(index, commission) { after.has_earned(home, commission) }
      }
  }
}

// Takes up another tab's save, with whatever work of this one's it lacks. Returns the new place of
// each palace that had to move.
pub fn Ledger.catch_up(edit self, take found: Found) -> Homes {
  claim @may_save() == (found is not :unreadable)
  claim if old @has_unsaved_work() { loses_nothing(old @island, @island, result) }
  claim if found is :saved(newest) { loses_nothing(newest, @island, Homes()) }

  // Unsaved work is only forgotten once the save has it all.
  claim if old @has_unsaved_work() { @has_unsaved_work() or found == :saved(@island) }

  @spares_the_save = found is :unreadable
  :saved(newest) = found else {
    if not @has_unsaved_work() { self = Ledger(found, @next_mark) }
    return Homes()
  }

  work = @take_missing_work(newest) else {
    @island = newest
    return Homes()
  }

  merged = merge(work.start, @island, newest)
  @island = merged.island
  if @island != newest { @note_work(Outline(newest)) }
  merged.homes.filter((index, home) => home != index)
}

// Strikes out all the work that `newest` was made without, and returns the earliest.
fn Ledger.take_missing_work(edit self, newest: Island) -> Work? {
  (unsaved, marks) = (@unsaved.take(), newest.marks())
  first = @saved.find_where(work => work.is_missing_from(marks)) else return unsaved
  @saved.truncate(first + 1)
  @saved.pop()
}
