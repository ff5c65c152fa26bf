// The table with the player's cursor on it, which says where the next pane goes.
import ./finish { is_alone }
import ./grid { Axis, Cell, origin }
import ./room { shift_to_clear }
import ./runs { chalk_marks }
import ./table { Table }

// A new run starts where there's room for this many panes.
const room_for_a_word = 6

pub data Bench { table: Table, cursor: Cell = origin, axis: Axis = :across }

// The pane that the tools act on. It's under the cursor, or else it's the one that was just laid.
pub fn Bench.subject(self) -> Cell? {
  [@cursor, @previous_cell()].first_where(cell => @table.laid.has(cell))
}

pub fn Bench.previous_cell(self) -> Cell { @cursor.step(@axis, count: -1) }

// Moves the cursor, and points it the way that the panes there suggest. Choosing the cursor's own
// cell points it the other way, as in a crossword.
pub fn Bench.choose(edit self, cell: Cell) {
  if cell == @cursor {
    @axis = @axis.other()
    return
  }

  @cursor = cell
  if chalk_marks(@table).get(cell) is some(chalk) {
    @axis = chalk.axis
  } else if is_alone(@table, cell, @axis) and not is_alone(@table, cell, @axis.other()) {
    @axis = @axis.other()
  }
}

// Lays a pane at the cursor, which goes on to the next empty cell. A first letter can't follow
// another pane, so it starts a run of its own.
pub fn Bench.lay(edit self, id: Int) {
  pane = @table.panes[id]
  if not @table.laid.has(@cursor) and Axis.all.any(axis => pane.number(axis) == 1) {
    @prepare_first_letter(id)
  }

  @table.lay(id, @cursor)
  while @table.laid.has(@cursor) { @cursor = @cursor.step(@axis) }
}

fn Bench.prepare_first_letter(edit self, id: Int) {
  pane = @table.panes[id]
  if @table.pane_at(@previous_cell()) is some(previous) {
    if Axis.all.any(axis => pane.follows(previous, axis)) { return }
    @start_new_run()
  }

  is_in_the_open = Axis.all.all(axis => is_alone(@table, @cursor, axis))
  if is_in_the_open and pane.number(@axis) != 1 { @axis = @axis.other() }
}

// Takes the cursor to a clear line nearby.
pub fn Bench.start_new_run(edit self) {
  var start = @cursor
  while @table.laid.has(start.step(@axis, count: -1)) { start = start.step(@axis, count: -1) }
  line = List.filled_by(room_for_a_word, k => start.step(@axis, count: k))
  @cursor = start.plus(shift_to_clear(@table, line))
}

pub fn Bench.put_back(edit self) {
  cell = @subject() else return
  @table.lift(cell)
  @cursor = cell
}
