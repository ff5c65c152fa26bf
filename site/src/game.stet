// The window that's being restored, and each thing that the player can do to it.
import json { Json }
import storage
import extra/undo
import ./chimes
import ./rules/bench { Bench }
import ./rules/finish
import ./rules/grid { Axis, Cell }
import ./rules/hints
import ./rules/pieces { Move }
import ./rules/records { Record }
import ./rules/remarks { Remark }
import ./rules/runs
import ./rules/table { Table }
import ./rules/themes { Theme }
import ./rules/typing

// The records are kept by their subjects' names.
data Chapel is Json { records: Map<Text, Record> = Map() }

live chapel = storage.slot("chapel", Chapel {}, on.outside_change: follow_other_tab())
live last_theme = storage.slot("theme", "")

pub var theme = Theme.from_name(@last_theme.value) else Theme.all[0]
pub var puzzle = record_of(@theme).resume(@theme).0
pub var bench = Bench.resume(record_of(@theme).resume(@theme).1)
pub var hints_taken = record_of(@theme).hints
var history = undo.History<Bench>.new()

// Hints and the finish both take it that the table has just this window's panes.
tested claim @bench.table.panes == @puzzle.original.panes

// Each step saves this count, so a stale one would overwrite the hints that another tab took.
tested claim @hints_taken == record_of(@theme).hints

// What came of the last step, where the table itself doesn't show it.
var notice: Remark? = none
pub var hinted_cell: Cell? = none

pub live is_first_visit = @last_theme.found is none
pub live table = @bench.table
pub live words_made = runs.words_made(@table)
pub live is_finished = finish.is_finished(@table)
pub live remark = @notice else remarks.remark_on(@bench)
pub live can_undo = @history.can_undo()
pub live can_redo = @history.can_redo()

// The next window along that isn't yet restored, going round to the first if need be.
pub live next_theme = Theme.all
  .filter(other => other != @theme and record_of(other).restored is none)
  .min_by(other => (Int(other) - Int(@theme)).floor_mod(Theme.all.size))

pub fn record_of(theme: Theme) -> Record { @chapel.value.records.get(theme.name) else Record {} }

pub fn note_visit() { @last_theme.set(@theme.name) }

pub fn open(theme: Theme) {
  if theme != @theme { start(theme, record_of(theme)) }
  note_visit()
}

pub fn open_next_edition() {
  (name, record) = (@theme.name, record_of(@theme).next_edition(@theme))
  @chapel.change(it => it.records[name] = record)
  start(@theme, record)
}

fn start(theme: Theme, record: Record) {
  (puzzle_to_do, table_so_far) = record.resume(theme)
  (@theme, @puzzle, @hints_taken) = (theme, puzzle_to_do, record.hints)
  @bench = Bench.resume(table_so_far)
  @history.clear()
  forget_notice()
}

// Undo would erase what the other tab did, so the history goes too.
fn follow_other_tab() {
  record = record_of(@theme)
  if record.resume(@theme).1 != @table { start(@theme, record) }
  @hints_taken = record.hints
}

fn save() {
  (name, puzzle_now, table_now, hints) = (@theme.name, copy @puzzle, copy @table, @hints_taken)
  @chapel.change(
    it => it.records.get_or_insert(name, Record {}).update(puzzle_now, table_now, hints)
  )
}

// Every step goes through here. One that only moves the cursor isn't a step for Undo, and a
// finished window takes no more.
fn work(step: fn(edit Bench)) {
  if @is_finished { return }
  before = copy @bench
  var after = copy @bench
  forget_notice()
  step(edit after)
  @bench = after
  if @bench.table == before.table { return }
  chime_for(before.table)
  @history.record(before)
  save()
}

fn chime_for(before: Table) {
  known = runs.words_made(before).map(run => run.text())
  if @is_finished { chimes.for_window() }
  if @words_made.first_where(run => not known.has(run.text())) is some(word) {
    chimes.for_word(word.panes.size)
  } else if before.loose().first_where(id => @table.place_of(id) is not none) is some(id) {
    chimes.for_pane(@table.panes[id].number(@bench.axis))
  }
}

fn forget_notice() { (@notice, @hinted_cell) = (none, none) }

fn refuse(text: Str) { @notice = Remark { text, tone: :wrong } }

pub fn choose(cell: Cell) { work(it => it.choose(cell)) }

pub fn lay(id: Int) { work(it => it.lay(id)) }

pub fn step_cursor(axis: Axis, count: Int) {
  work(it => it.cursor = it.cursor.step(axis, count: count))
}

pub fn start_new_run() { work(it => it.start_new_run(copy it.axis)) }

pub fn type_letter(letter: u8) {
  work(it => {
    if typing.type_letter(edit it, letter) { return }
    refuse(match typing.number_wanted(it) {
      some(number) => "No loose {Char(letter)} is numbered {number}. Enter starts a new word."
      none => "There's no loose {Char(letter)}."
    })
  })
}

pub fn slide(axis: Axis, count: Int) {
  work(it => {
    it.slide(axis, count) catch refusal { refuse(remarks.on_refusal(refusal)) }
  })
}

pub fn turn() { work(it => it.turn()) }

pub fn put_back() { work(it => it.put_back()) }

pub fn drop_loose(id: Int, cell: Cell) { work(it => it.drop_loose(id, cell)) }

pub fn drop_piece(piece: [Cell], move: Move) {
  work(it => {
    it.drop_piece(piece, move) catch refusal { refuse(remarks.on_refusal(refusal)) }
  })
}

pub fn put_back_piece(piece: [Cell]) { work(it => it.table.lift_all(piece)) }

pub fn take_hint() {
  work(it => {
    hint = hints.give_hint(edit it, @puzzle) else return
    @hints_taken += 1
    (@notice, @hinted_cell) = (remarks.on_hint(it.table, hint), hint.cell)
  })
}

pub fn clear_table() { work(it => it = Bench { table: @puzzle.bare_table() }) }

pub fn undo() {
  forget_notice()
  if @history.undo(edit @bench) { save() }
}

pub fn redo() {
  forget_notice()
  if @history.redo(edit @bench) { save() }
}
