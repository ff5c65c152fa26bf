// Panes whose numbers follow on hold together, and move as one piece.
import ./grid { Axis, Cell }
import ./pane { Pane }
import ./room { shift_to_clear }
import ./table { Table }

// A rigid move, which takes the cell `from` to the cell `to`, and may exchange across with down.
pub data Move { from: Cell, to: Cell, is_turned: Bool = false }

pub fn Move.of(self, cell: Cell) -> Cell {
  offset = cell.minus(@from)
  @to.plus(if @is_turned { offset.turned() } else { offset })
}

// The cells that can be reached from `start`, by steps that `may_step` allows.
pub fn spread(start: Cell, may_step: fn(Cell, Cell) -> Bool) -> List<Cell> {
  var reached = Set.of([start]), done = 0
  while done < reached.size {
    here = copy reached.key_at(done)
    for there in here.neighbors() {
      if not reached.has(there) and may_step(here, there) { reached.add(there) }
    }

    done += 1
  }

  reached.into_list()
}

pub fn piece_at(table: Table, cell: Cell) -> List<Cell> {
  spread(cell, (here, there) => hold_together(table, here, there))
}

// A run that was laid the wrong way still holds together, so that it can be turned.
fn hold_together(table: Table, here: Cell, there: Cell) -> Bool {
  (first, second) = if there.x + there.y > here.x + here.y { (here, there) } else { (there, here) }
  (some(before), some(after)) = (table.pane_at(first), table.pane_at(second)) else return false
  Axis.all.any(axis => after.follows(before, axis))
}

pub fn has_room(table: Table, piece: [Cell], move: Move) -> Bool {
  piece.all(cell => not table.laid.has(move.of(cell)) or piece.has(move.of(cell)))
}

// The same move, carried on to where the piece touches nothing.
pub fn to_clear_place(table: Table, piece: [Cell], move: Move) -> Move {
  var rest = copy table
  for cell in piece { rest.lift(cell) }
  Move { ..move, to: move.to.plus(shift_to_clear(rest, piece.map(cell => move.of(cell)))) }
}

// Moves the piece, and sends whatever it lands on back to the rack.
pub fn carry(edit table: Table, piece: [Cell], move: Move) {
  ids = piece.map(cell => table.laid[cell])
  for k, id in ids { table.lay(id, move.of(piece[k])) }
}

// The table after the player drops a piece, or none if it can't go there. One pane changes places
// with what it's dropped on. A longer piece may overlap another only at a crossing, where the
// crossing pane stays and its stand-in goes back to the rack.
pub fn moved(table: Table, piece: [Cell], move: Move) -> Table? {
  var after = copy table
  carry(edit after, piece, move)
  for cell in piece {
    target = move.of(cell)
    if piece.has(target) { continue }
    covered = table.laid.get(target) else continue
    (above, below) = (table.panes[table.laid[cell]], table.panes[covered])
    if piece.size == 1 {
      after.lay(covered, cell)
    } else if stands_in_for(above, below) {
      after.lay(covered, target)
    } else if not stands_in_for(below, above) {
      return none
    }
  }

  after
}

// Whether a pane with one number could do half of a crossing pane's job.
pub fn stands_in_for(plain: Pane, crossing: Pane) -> Bool {
  crossing.is_crossing()
    and not plain.is_crossing()
    and plain.letter == crossing.letter
    and Axis.all.any(axis => plain.number(axis) == crossing.number(axis))
}
