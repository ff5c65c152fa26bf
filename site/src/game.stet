// The window that's open and the work on it, which is kept in step with what's saved. The player
// chooses the window through windows.stet, and works on it through play.stet.
import extra/undo
import ./bookmark
import ./chimes
import ./messages
import ./rules/bench { Bench }
import ./rules/choice { Choice }
import ./rules/finish
import ./rules/records { Record }
import ./rules/runs
import ./saves { saved_work }

pub live saved = saved_work(on.other_tab: follow_other_tab())

pub var choice = bookmark.last_choice(@saved)
pub var puzzle = @choice.resume(@saved.record_of(@choice)).0
pub var bench = Bench.resume(@choice.resume(@saved.record_of(@choice)).1)
pub var hints_taken = @saved.record_of(@choice).hints
var history = undo.History<Bench>.new()

// Hints and the finish both take it that the table has just this window's panes.
tested claim @bench.table.panes == @puzzle.original.panes

// Each step saves this count, so a stale one would overwrite the hints that another tab took.
tested claim @hints_taken == @saved.record_of(@choice).hints

pub live table = @bench.table
pub live words_made = runs.words_made(@table)
pub live is_finished = finish.is_finished(@table)
pub live can_undo = @history.can_undo()
pub live can_redo = @history.can_redo()

pub fn open(choice: Choice) {
  if choice != @choice { start(choice, @saved.record_of(choice)) }
  bookmark.set(@choice)
}

// Takes up the window as its record left it, with nothing to undo.
pub fn start(choice: Choice, record: Record) {
  (puzzle_to_do, table_so_far) = choice.resume(record)
  (@choice, @puzzle, @hints_taken) = (choice, puzzle_to_do, record.hints)
  @bench = Bench.resume(table_so_far)
  @history.clear()
  messages.clear()
}

// The open window may have been removed, or renamed, which leaves the work in hand as it is.
pub fn follow_own_window() {
  :own(kept) = @choice else return
  match @saved.own_choice(kept.id) {
    some(present) => @choice = present
    none => open(:subject(:pets))
  }
}

// Undo would erase what the other tab did, so the history goes too.
fn follow_other_tab() {
  follow_own_window()
  record = @saved.record_of(@choice)
  if @choice.resume(record).1 != @table { start(@choice, record) }
  @hints_taken = record.hints
}

// A tab that slept has missed what others saved. If it first heard of that while saving a step,
// following it would take the step off the table. Returns false if the table has changed.
fn catch_up() -> Bool {
  seen = copy @table
  @saved.read_again()
  @table == seen
}

fn save() {
  @saved.update(copy @choice, copy @puzzle, copy @table, @hints_taken)
}

// Every step goes through here. One that only moves the cursor isn't a step for Undo, and a
// finished window takes no more.
pub fn take_step(step: fn(edit Bench)) {
  if not catch_up() or @is_finished { return }
  before = copy @bench
  var after = copy @bench
  messages.clear()
  step(edit after)
  @bench = after
  if @bench.table == before.table { return }
  chimes.for_step(before.table, @bench, @words_made, @is_finished)
  @history.record(before)
  save()
}

// Call this during the hint's step, which saves the count. Undo doesn't lower it.
pub fn count_hint() { @hints_taken += 1 }

pub fn undo() {
  messages.clear()
  if catch_up() and @history.undo(edit @bench) { save() }
}

pub fn redo() {
  messages.clear()
  if catch_up() and @history.redo(edit @bench) { save() }
}
