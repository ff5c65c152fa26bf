// The table with the player's cursor on it, which says where the next pane goes.
import ./grid { Axis, Bounds, Cell, origin }
import ./joins { dropped }
import ./pane { Pane }
import ./pieces { Move, is_carried, lies_apart, piece_at, touches_nothing }
import ./room { shift_to_clear }
import ./runs { chalk_marks }
import ./table { Table }

// A new run starts where there's room for this many panes, which is the longest built-in word.
const room_for_a_word = 10

pub data Bench { table: Table, cursor: Cell = origin, axis: Axis = :across }

// Takes up a table that may be partly laid, with the cursor on a clear line beside the work.
pub fn Bench.resume(take table: Table) -> Bench {
  var bench = Bench { cursor: Bounds.around(table.laid.keys()).first, table }
  bench.start_new_run(:across)
  bench
}

// Where the pane is that the tools act on. It's under the cursor, or else just behind it.
pub fn Bench.active_cell(self) -> Cell? {
  claim if @table.laid.has(@cursor) {
    result == @cursor
  } else {
    result
      == if @table.pane_along(@cursor, @axis, -1) is none { none } else { @cursor.along(@axis, -1) }
  }

  [@cursor, @previous_cell()].first_where(cell => @table.laid.has(cell))
}

pub fn Bench.previous_cell(self) -> Cell { @cursor.step(@axis, count: -1) }

// Moves the cursor, and points it the way that the panes there suggest. Choosing the cursor's own
// cell points it the other way, as in a crossword.
pub fn Bench.choose(edit self, cell: Cell) {
  claim identical(@table, old @table) and @cursor == cell

  if cell == @cursor {
    @axis = @axis.other()
    return
  }

  @point_at(cell)
}

fn Bench.point_at(edit self, cell: Cell) {
  @cursor = cell
  if chalk_marks(@table).get(cell) is some(chalk) {
    @axis = chalk.axis
  } else if @table.is_alone(cell, @axis) and not @table.is_alone(cell, @axis.other()) {
    @axis = @axis.other()
  }
}

// The pane is in this cell, and no other cell has changed but the one that it left.
pub spec fn is_laid(before: Table, after: Table, id: Int, cell: Cell) -> Bool {
  after.laid.get(cell) == id and every other: Cell {
    was = before.laid.get(other)
    other == cell or after.laid.get(other) == if was == id { none } else { was }
  }
}

// Lays a pane at the cursor, which goes on to the next empty cell. A first letter can't follow
// another pane, so it starts a run of its own.
pub fn Bench.lay(edit self, id: Int) {
  claim @table.panes == old @table.panes

  // It goes to the cursor or to an empty cell, so it covers no pane but the cursor's.
  claim @table.place_of(id) is some(cell)
    and is_laid(old @table, @table, id, cell)
    and (cell == old @cursor or not (old @table).laid.has(cell))
  claim if (old @table).laid.has(old @cursor) { @table.laid.get(old @cursor) == id }

  pane = @table.panes[id]
  if not @table.laid.has(@cursor) and Axis.all.any(axis => pane.number(axis) == 1) {
    @prepare_first_letter(pane)
  }

  @table.lay(id, @cursor)
  @skip_laid_panes()
}

pub fn Bench.skip_laid_panes(edit self) {
  while @table.laid.has(@cursor) { @cursor = @cursor.step(@axis) }
}

fn Bench.prepare_first_letter(edit self, pane: Pane) {
  axis = if pane.number(@axis) == 1 { @axis } else { @axis.other() }
  if @table.pane_at(@previous_cell()) is some(previous) {
    if not Axis.all.any(either => pane.follows(previous, either)) { @start_new_run(axis) }
  } else if Axis.all.all(either => @table.is_alone(@cursor, either)) {
    @axis = axis
  }
}

// Takes the cursor to a clear place near the start of the run that it was on. There has to be room
// both ways, since a first letter that's a crossing may turn the cursor.
pub fn Bench.start_new_run(edit self, axis: Axis) {
  claim identical(@table, old @table) and not @table.laid.has(@cursor)

  // A word of ten letters would neither cover nor touch any glass, whichever way it ran.
  claim every either: Axis {
    every k in 0..10 {
      if @cursor.along(either, k) is some(cell) { is_clear(@table, cell) }
    }
  }

  var start = @cursor
  while @table.laid.has(start.step(@axis, count: -1)) { start = start.step(@axis, count: -1) }
  across = List.filled_by(room_for_a_word, k => start.step(:across, count: k))
  down = List.filled_by(room_for_a_word, k => start.step(:down, count: k))
  @cursor = start.plus(shift_to_clear(@table, across + down))
  @axis = axis
}

spec fn is_clear(table: Table, cell: Cell) -> Bool {
  every other, _ in table.laid { other != cell and not cell.touches(other) }
}

pub fn Bench.put_back(edit self) {
  claim @table.panes == old @table.panes
  claim every cell: Cell {
    @table.laid.get(cell)
      == if old @active_cell() == cell { none } else { (old @table).laid.get(cell) }
  }

  cell = @active_cell() else return
  @table.lift(cell)
  @cursor = cell
}

// Lays a loose pane just where it was dropped.
pub fn Bench.drop_loose(edit self, id: Int, cell: Cell) {
  claim @table.panes == old @table.panes
  claim is_laid(old @table, @table, id, cell)

  @table.lay(id, cell)
  @point_at(cell)
  @skip_laid_panes()
}

pub fn Bench.drop_piece(edit self, piece: [Cell], move: Move) {
  claim @table.panes == old @table.panes
  claim if dropped(old @table, piece, move) returns after { succeeds and identical(@table, after) }
  claim if dropped(old @table, piece, move) fails refusal { fails refusal }
  claim if fails { identical(self, old self) }

  @table = dropped(@table, piece, move)
  @point_at(move.to)
  @skip_laid_panes()
}

// Slides the piece at the active cell, and the cursor with it.
pub fn Bench.slide(edit self, axis: Axis, count: Int) {
  claim @table.panes == old @table.panes
  claim if old @active_cell() is some(from) {
    spec piece = piece_at(old @table, from)
    spec move = Move { from, to: from.step(axis, count: count) }
    (if dropped(old @table, piece, move) returns after { succeeds and identical(@table, after) })
      and if dropped(old @table, piece, move) fails refusal { fails refusal }
  }

  claim if fails or old @active_cell() is none { identical(self, old self) }

  // The tools go on acting on the piece that was slid.
  claim if succeeds and old @active_cell() is some(from) and @active_cell() returns now {
    now == from.along(axis, count)
  }

  from = @active_cell() else return
  move = Move { from, to: from.step(axis, count: count) }
  @table = dropped(@table, piece_at(@table, from), move)
  @follow(move)
}

// Turns the piece at the active cell between across and down. If it would then touch other glass,
// it moves to a clear place, unless it's a single pane.
pub fn Bench.turn(edit self) {
  claim @table.panes == old @table.panes
  claim if old @active_cell() is some(pivot) {
    spec piece = piece_at(old @table, pivot)
    spec in_place = Move { from: pivot, to: pivot, is_turned: true }
    if piece.size == 1 or touches_nothing(old @table, piece, in_place) {
      is_carried(old @table, @table, piece, in_place)
    } else {
      any move: Move {
        move.is_turned
          and touches_nothing(old @table, piece, move)
          and is_carried(old @table, @table, piece, move)
      }
    }
  } else {
    identical(self, old self)
  }

  // A piece of two panes or more is left touching no glass but its own.
  claim if old @active_cell() is some(pivot) and piece_at(old @table, pivot).size > 1 {
    lies_apart(old @table, @table, piece_at(old @table, pivot))
  }

  // No pane goes back to the rack, and none comes from it.
  claim every id: Int {
    (@table.place_of(id) is none) == ((old @table).place_of(id) is none)
  }

  // The tools go on acting on the same pane.
  claim if old @active_cell() is some(pivot) and @active_cell() returns now {
    now is some(cell) and @table.laid.get(cell) == (old @table).laid.get(pivot)
  }

  pivot = @active_cell() else return
  piece = piece_at(@table, pivot)
  var move = Move { from: pivot, to: pivot, is_turned: true }
  if piece.size > 1 and not pieces.has_room(@table, piece, move) {
    move = pieces.to_clear_place(@table, piece, move)
  }

  pieces.carry(edit @table, piece, move)
  proof pieces.disturbs_nothing(old @table, @table, piece, move)
  @axis = @axis.other()
  @follow(move)
}

// The cursor goes along with its piece, but not onto another, which the tools would then act on.
fn Bench.follow(edit self, move: Move) {
  @cursor = move.of(@cursor)
  if @active_cell() != move.to { @cursor = move.to }
}
