// The table with the player's cursor on it, which says where the next pane goes.
import ./finish { is_alone }
import ./grid { Axis, Bounds, Cell, origin }
import ./pane { Pane }
import ./pieces { Move }
import ./room { shift_to_clear }
import ./runs { chalk_marks }
import ./table { Table }

// A new run starts where there's room for this many panes.
const room_for_a_word = 6

pub data Bench { table: Table, cursor: Cell = origin, axis: Axis = :across }

// Takes up a table that may be partly laid, with the cursor on a clear line beside the work.
pub fn Bench.resume(take table: Table) -> Bench {
  var bench = Bench { cursor: Bounds.around(table.laid.keys()).first, table }
  bench.start_new_run(:across)
  bench
}

// The pane that the tools act on. It's under the cursor, or else it's the one that was just laid.
pub fn Bench.subject(self) -> Cell? {
  [@cursor, @previous_cell()].first_where(cell => @table.laid.has(cell))
}

pub fn Bench.previous_cell(self) -> Cell { @cursor.step(@axis, count: -1) }

// Moves the cursor, and points it the way that the panes there suggest. Choosing the cursor's own
// cell points it the other way, as in a crossword.
pub fn Bench.choose(edit self, cell: Cell) {
  if cell == @cursor {
    @axis = @axis.other()
    return
  }

  @point_at(cell)
}

fn Bench.point_at(edit self, cell: Cell) {
  @cursor = cell
  if chalk_marks(@table).get(cell) is some(chalk) {
    @axis = chalk.axis
  } else if is_alone(@table, cell, @axis) and not is_alone(@table, cell, @axis.other()) {
    @axis = @axis.other()
  }
}

// Lays a pane at the cursor, which goes on to the next empty cell. A first letter can't follow
// another pane, so it starts a run of its own.
pub fn Bench.lay(edit self, id: Int) {
  pane = @table.panes[id]
  if not @table.laid.has(@cursor) and Axis.all.any(axis => pane.number(axis) == 1) {
    @prepare_first_letter(pane)
  }

  @table.lay(id, @cursor)
  @skip_laid_panes()
}

pub fn Bench.skip_laid_panes(edit self) {
  while @table.laid.has(@cursor) { @cursor = @cursor.step(@axis) }
}

fn Bench.prepare_first_letter(edit self, pane: Pane) {
  axis = if pane.number(@axis) == 1 { @axis } else { @axis.other() }
  if @table.pane_at(@previous_cell()) is some(previous) {
    if not Axis.all.any(either => pane.follows(previous, either)) { @start_new_run(axis) }
  } else if Axis.all.all(either => is_alone(@table, @cursor, either)) {
    @axis = axis
  }
}

// Takes the cursor to a clear line near the start of the run that it was on.
pub fn Bench.start_new_run(edit self, axis: Axis) {
  var start = @cursor
  while @table.laid.has(start.step(@axis, count: -1)) { start = start.step(@axis, count: -1) }
  line = List.filled_by(room_for_a_word, k => start.step(axis, count: k))
  @cursor = start.plus(shift_to_clear(@table, line))
  @axis = axis
}

pub fn Bench.put_back(edit self) {
  cell = @subject() else return
  @table.lift(cell)
  @cursor = cell
}

// Lays a loose pane just where it was dropped.
pub fn Bench.drop_loose(edit self, id: Int, cell: Cell) {
  @table.lay(id, cell)
  @point_at(cell)
  @skip_laid_panes()
}

// Returns false, and changes nothing, if other panes are in the way.
pub fn Bench.drop_piece(edit self, piece: [Cell], move: Move) -> Bool {
  @table = pieces.moved(@table, piece, move) else return false
  @point_at(move.to)
  @skip_laid_panes()
  true
}

// Slides the subject's piece, and the cursor with it. Returns false if other panes are in the way.
pub fn Bench.slide(edit self, axis: Axis, count: Int) -> Bool {
  from = @subject() else return true
  move = Move { from, to: from.step(axis, count: count) }
  @table = pieces.moved(@table, pieces.piece_at(@table, from), move) else return false
  @cursor = move.of(@cursor)
  true
}

// Turns the subject's piece between across and down. Without room there, it moves to a clear place.
pub fn Bench.turn(edit self) {
  pivot = @subject() else return
  piece = pieces.piece_at(@table, pivot)
  var move = Move { from: pivot, to: pivot, is_turned: true }
  if not pieces.has_room(@table, piece, move) { move = pieces.to_clear_place(@table, piece, move) }
  pieces.carry(edit @table, piece, move)
  @cursor = move.of(@cursor)
  @axis = @axis.other()
}
