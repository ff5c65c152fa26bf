// The window that's being restored, and each thing that the player can do to it.
import storage
import extra/undo
import ./chimes
import ./rules/bench { Bench }
import ./rules/choice { Choice }
import ./rules/collection { Collection, Kept }
import ./rules/finish
import ./rules/grid { Axis, Cell }
import ./rules/hints
import ./rules/own { OwnWindow, Refusal }
import ./rules/pieces { Move }
import ./rules/records { Record }
import ./rules/remarks { Remark }
import ./rules/runs
import ./rules/subjects { Subjects }
import ./rules/table { Table }
import ./rules/themes { Theme }
import ./rules/typing

live subjects = storage.slot("chapel", Subjects(), on.outside_change: follow_other_tab())
live collection = storage.slot("collection", Collection(), on.outside_change: follow_other_tab())
live last_theme = storage.slot("theme", "")

// The id of the player's own window that was last opened, which is empty if a subject's was. A
// tab also keeps its own, so that a reload doesn't take it to a window that another tab has opened.
live last_own = storage.slot("last_own", "")
live own_in_tab = storage.slot("own_in_tab", "", area: :session, shows_notice: false)

pub var choice = last_choice()
pub var puzzle = @choice.resume(record_of(@choice)).0
pub var bench = Bench.resume(@choice.resume(record_of(@choice)).1)
pub var hints_taken = record_of(@choice).hints
var history = undo.History<Bench>.new()

// Hints and the finish both take it that the table has just this window's panes.
tested claim @bench.table.panes == @puzzle.original.panes

// Each step saves this count, so a stale one would overwrite the hints that another tab took.
tested claim @hints_taken == record_of(@choice).hints

// What came of the last step, where the table itself doesn't show it.
var notice: Remark? = none
pub var hinted_cell: Cell? = none

// What came of copying or opening a link, which is said of a finished window too.
pub var news: Remark? = none

pub live is_first_visit = @last_theme.found is none and @last_own.found is none
pub live table = @bench.table
pub live words_made = runs.words_made(@table)
pub live is_finished = finish.is_finished(@table)
pub live remark = @news else @notice else remarks.remark_on(@bench)
pub live can_undo = @history.can_undo()
pub live can_redo = @history.can_redo()

pub live own_windows = @collection.value.windows()

// The next subject along that isn't yet restored, going round to the first if need be.
pub live next_theme = Theme.all
  .filter(other => other != @choice.theme() and record_of(:subject(other)).restored is none)
  .min_by(other => (Int(other) - Int(@choice.theme() else Theme.all[0])).floor_mod(Theme.all.size))

pub fn record_of(choice: Choice) -> Record {
  match choice {
    :subject(theme) => @subjects.value.record_of(theme)
    :own(kept) => @collection.value.record_of(kept.window) else Record {}
  }
}

fn own_choice(id: Str) -> Choice? { :own(Kept { id, window: try @collection.value.find(id) }) }

fn last_choice() -> Choice {
  id = @own_in_tab.found else @last_own.value
  if id.is_empty() {
    return :subject(Theme.from_name(@last_theme.value) else :pets)
  }

  own_choice(id) else :subject(:pets)
}

pub fn note_visit() {
  if @choice is :subject(theme) { @last_theme.set(theme.name) }
  id = if @choice is :own(kept) { kept.id } else { "" }
  @last_own.set(id)
  @own_in_tab.set(id)
}

// A first visit is noted once its help has been seen.
task note_return {
  if not @is_first_visit { note_visit() }
}

pub fn open(choice: Choice) {
  if choice != @choice { start(choice, record_of(choice)) }
  note_visit()
}

pub fn keep_and_open(window: OwnWindow) {
  open(:own(@collection.change(it => it.keep(window))))
  @news = none
}

pub fn remove(id: Str) {
  @collection.change(it => it.remove(id))
  follow_own_window()
}

pub fn rename(id: Str, typed_title: Str) fails Refusal {
  @collection.change(it => it.rename(id, typed_title))
  follow_own_window()
}

// The open window may have been removed, or renamed, which leaves the work in hand as it is.
fn follow_own_window() {
  :own(kept) = @choice else return
  match own_choice(kept.id) {
    some(present) => @choice = present
    none => open(:subject(:pets))
  }
}

pub fn open_next_edition(theme: Theme) {
  record = record_of(:subject(theme)).next_edition(theme)
  @subjects.change(it => it.replace(theme, record))
  start(:subject(theme), record)
}

fn start(choice: Choice, record: Record) {
  (puzzle_to_do, table_so_far) = choice.resume(record)
  (@choice, @puzzle, @hints_taken) = (choice, puzzle_to_do, record.hints)
  @bench = Bench.resume(table_so_far)
  @history.clear()
  forget_notice()
}

// Undo would erase what the other tab did, so the history goes too.
fn follow_other_tab() {
  follow_own_window()
  record = record_of(@choice)
  if @choice.resume(record).1 != @table { start(@choice, record) }
  @hints_taken = record.hints
}

// A tab that slept has missed what others saved. If it first heard of that while saving a step,
// following it would take the step off the table. Returns false if the table has changed.
fn catch_up() -> Bool {
  seen = copy @table
  @subjects.read_again()
  @collection.read_again()
  @table == seen
}

fn save() {
  (puzzle_now, table_now, hints) = (copy @puzzle, copy @table, @hints_taken)
  match copy @choice {
    :subject(theme) => @subjects.change(it => it.update(theme, puzzle_now, table_now, hints))
    :own(kept) => @collection.change(it => it.update(kept.id, table_now, hints))
  }
}

// Every step goes through here. One that only moves the cursor isn't a step for Undo, and a
// finished window takes no more.
fn work(step: fn(edit Bench)) {
  if not catch_up() or @is_finished { return }
  before = copy @bench
  var after = copy @bench
  forget_notice()
  step(edit after)
  @bench = after
  if @bench.table == before.table { return }
  chime_for(before.table)
  @history.record(before)
  save()
}

fn chime_for(before: Table) {
  known = runs.words_made(before).map(run => run.text())
  if @is_finished { chimes.for_window() }
  if @words_made.first_where(run => not known.has(run.text())) is some(word) {
    chimes.for_word(word.panes.size)
  } else if before.loose().first_where(id => @table.place_of(id) is not none) is some(id) {
    chimes.for_pane(@table.panes[id].number(@bench.axis))
  }
}

fn forget_notice() { (@notice, @hinted_cell, @news) = (none, none, none) }

pub fn announce(news: Remark?) { @news = news }

fn refuse(text: Str) { @notice = Remark { text, tone: :wrong } }

pub fn choose(cell: Cell) { work(it => it.choose(cell)) }

pub fn lay(id: Int) { work(it => it.lay(id)) }

pub fn step_cursor(axis: Axis, count: Int) {
  work(it => it.cursor = it.cursor.step(axis, count: count))
}

pub fn start_new_run() { work(it => it.start_new_run(copy it.axis)) }

pub fn type_letter(letter: u8) {
  work(it => {
    if typing.type_letter(edit it, letter) { return }
    refuse(match typing.number_wanted(it) {
      some(number) => "No loose {Char(letter)} is numbered {number}. Enter starts a new word."
      none => "There's no loose {Char(letter)}."
    })
  })
}

pub fn slide(axis: Axis, count: Int) {
  work(it => {
    it.slide(axis, count) catch refusal { refuse(remarks.on_refusal(refusal)) }
  })
}

pub fn turn() { work(it => it.turn()) }

pub fn put_back() { work(it => it.put_back()) }

pub fn drop_loose(id: Int, cell: Cell) { work(it => it.drop_loose(id, cell)) }

pub fn drop_piece(piece: [Cell], move: Move) {
  work(it => {
    it.drop_piece(piece, move) catch refusal { refuse(remarks.on_refusal(refusal)) }
  })
}

pub fn put_back_piece(piece: [Cell]) { work(it => it.table.lift_all(piece)) }

pub fn take_hint() {
  work(it => {
    hint = hints.give_hint(edit it, @puzzle) else return
    @hints_taken += 1
    (@notice, @hinted_cell) = (remarks.on_hint(it.table, hint), hint.cell)
  })
}

pub fn clear_table() { work(it => it = Bench { table: @puzzle.bare_table() }) }

pub fn undo() {
  forget_notice()
  if catch_up() and @history.undo(edit @bench) { save() }
}

pub fn redo() {
  forget_notice()
  if catch_up() and @history.redo(edit @bench) { save() }
}
