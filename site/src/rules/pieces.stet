// Panes whose numbers follow on hold together, and move as one piece.
import ./grid { Axis, Cell, cell_at }
import ./pane { Pane }
import ./room { shift_to_clear }
import ./table { Table }

// A rigid move, which takes the cell `from` to the cell `to`, and may exchange across with down.
pub data Move { from: Cell, to: Cell, is_turned: Bool = false }

// Where a cell ends up. It's none past the end of an Int.
pub spec fn Move.image(self, cell: Cell) -> Cell? {
  (right, below) = (cell.x - @from.x, cell.y - @from.y)
  if @is_turned {
    cell_at(@to.x + below, @to.y + right)
  } else {
    cell_at(@to.x + right, @to.y + below)
  }
}

// Whether the move takes one of the cells to `target`.
pub spec fn Move.covers(self, cells: [Cell], target: Cell) -> Bool {
  any cell in cells { @image(cell) == target }
}

pub fn Move.of(self, cell: Cell) -> Cell {
  claim @image(cell) == result

  offset = cell.minus(@from)
  @to.plus(if @is_turned { offset.turned() } else { offset })
}

// The cells that can be reached from `start`, by steps that `may_step` allows.
pub fn spread(start: Cell, may_step: fn(Cell, Cell) -> Bool) -> List<Cell> {
  claim result.has(start)
  claim every here in result {
    every there: Cell {
      if here.touches(there) and may_step(here, there) { result.has(there) }
    }
  }

  claim every there in result {
    there == start or any here in result { here.touches(there) and may_step(here, there) }
  }

  var reached = Set.of([start]), done = 0
  while done < reached.size {
    invariant 0 <= done <= reached.size and reached.has(start)
    invariant every k in 0..done {
      every there: Cell {
        if reached.key_at(k).touches(there) and may_step(reached.key_at(k), there) {
          reached.has(there)
        }
      }
    }

    invariant every there in reached {
      there == start or any here in reached { here.touches(there) and may_step(here, there) }
    }

    here = copy reached.key_at(done)
    spec earlier = reached
    around = here.neighbors()
    for n, there in around {
      invariant reached.size >= earlier.size and reached.has_all(earlier)
      invariant every k in 0..earlier.size { reached.key_at(k) == earlier.key_at(k) }
      invariant every cell in around[..n] {
        if may_step(here, cell) { reached.has(cell) }
      }

      invariant every cell in reached {
        earlier.has(cell) or (here.touches(cell) and may_step(here, cell))
      }

      if not reached.has(there) and may_step(here, there) { reached.add(there) }
    }

    done += 1
  }

  reached.into_list()
}

pub fn piece_at(table: Table, cell: Cell) -> List<Cell> {
  spread(cell, (here, there) => hold_together(table, here, there))
}

// A run that was laid the wrong way still holds together, so that it can be turned.
fn hold_together(table: Table, here: Cell, there: Cell) -> Bool {
  (first, second) = if there.x + there.y > here.x + here.y { (here, there) } else { (there, here) }
  (some(before), some(after)) = (table.pane_at(first), table.pane_at(second)) else return false
  Axis.all.any(axis => after.follows(before, axis))
}

pub spec fn covers_nothing(table: Table, piece: [Cell], move: Move) -> Bool {
  every cell in piece { pane_under(table, piece, move, cell) is none }
}

// Once it's moved, the piece neither covers nor touches any other pane.
pub spec fn touches_nothing(table: Table, piece: [Cell], move: Move) -> Bool {
  every cell in piece {
    move.image(cell) is some(target) and every other, _ in table.laid {
      piece.has(other) or (other != target and not target.touches(other))
    }
  }
}

pub fn has_room(table: Table, piece: [Cell], move: Move) -> Bool {
  claim result == touches_nothing(table, piece, move)

  piece.all(cell => {
    target = move.of(cell)
    is_free(table, piece, target) and target.neighbors().all(next => is_free(table, piece, next))
  })
}

// Whether the cell is empty once the piece is picked up.
fn is_free(table: Table, piece: [Cell], cell: Cell) -> Bool {
  not table.laid.has(cell) or piece.has(cell)
}

// The same move, carried on to where the piece touches nothing.
pub fn to_clear_place(table: Table, piece: [Cell], move: Move) -> Move {
  claim result.from == move.from and result.is_turned == move.is_turned
  claim touches_nothing(table, piece, result)

  var rest = copy table
  rest.lift_all(piece)
  Move { ..move, to: move.to.plus(shift_to_clear(rest, piece.map(cell => move.of(cell)))) }
}

// Moves the piece, and sends whatever it lands on back to the rack.
pub fn carry(edit table: Table, piece: [Cell], move: Move) {
  claim table.panes == old table.panes
  claim is_carried(old table, table, piece, move)

  spec before = table
  ids = piece.map(cell => table.laid[cell])
  for k, id in ids {
    // The panes so far are where they belong, though one may have covered a later one for now.
    invariant is_carried(before, table, piece[..k], move)

    table.lay(id, move.of(piece[k]))
  }
}

// The piece's panes are where the move takes them, and no other cell has changed but their own.
pub spec fn is_carried(before: Table, after: Table, piece: [Cell], move: Move) -> Bool {
  (every cell in piece {
    before.laid.has(cell)
      and move.image(cell) is some(target)
      and after.laid.get(target) == before.laid.get(cell)
  })
    and every cell: Cell {
      move.covers(piece, cell)
        or after.laid.get(cell) == if piece.has(cell) { none } else { before.laid.get(cell) }
    }
}

// No pane of the piece touches one that isn't in it.
pub spec fn lies_apart(before: Table, after: Table, piece: [Cell]) -> Bool {
  every here, id in after.laid {
    every there, other in after.laid {
      if here.touches(there) and is_in_piece(before, piece, id) {
        is_in_piece(before, piece, other)
      }
    }
  }
}

spec fn is_in_piece(table: Table, piece: [Cell], id: Int) -> Bool {
  any cell in piece { table.laid.get(cell) == id }
}

// A piece that covers nothing leaves the rack as it was, and one that touches nothing lies apart.
pub proof fn disturbs_nothing(before: Table, after: Table, piece: [Cell], move: Move) {
  require is_carried(before, after, piece, move) and covers_nothing(before, piece, move)
  claim every _, id in before.laid { after.place_of(id) is not none }
  claim every _, id in after.laid { before.place_of(id) is not none }
  claim if touches_nothing(before, piece, move) { lies_apart(before, after, piece) }
}

// The table after a piece lands, or none if it can't go there. One pane changes places with what
// it's dropped on. A longer piece may overlap another only at a crossing, where the crossing pane
// stays and its stand-in goes back to the rack. Runs that cross have their own rule, in joins.stet.
pub fn moved(table: Table, piece: [Cell], move: Move) -> Table? {
  claim (result is none) == any cell in piece { is_blocked(table, piece, move, cell) }
  claim if result is some(after) {
    after.panes == table.panes and is_dropped(table, after, piece, move)
  }

  claim if result is some(after) { loses_only_stand_ins(table, after, piece, move) }

  var after = copy table
  carry(edit after, piece, move)
  spec carried = after
  for k, cell in piece {
    invariant after.panes == table.panes
    invariant every done in piece[..k] {
      not is_blocked(table, piece, move, done) and has_landed(table, after, piece, move, done)
    }

    invariant every other: Cell {
      move.covers(piece[..k], other)
        or (piece.size == 1 and k == 1 and other == piece[0])
        or after.laid.get(other) == carried.laid.get(other)
    }

    invariant if piece.size == 1 and k == 1 { is_dropped(table, after, piece, move) }

    target = move.of(cell)
    if piece.has(target) { continue }
    covered = table.laid.get(target) else continue
    (above, below) = (table.panes[table.laid[cell]], table.panes[covered])
    if piece.size == 1 {
      after.lay(covered, cell)
    } else if stands_in_at(table, cell, below) {
      after.lay(covered, target)
    } else if not stands_in_at(table, target, above) {
      return none
    }
  }

  after
}

// The pane that this cell of the piece would come down on, unless that's moving too.
spec fn pane_under(table: Table, piece: [Cell], move: Move, cell: Cell) -> Pane? {
  target = try move.image(cell)
  if piece.has(target) { none } else { table.pane_at(target) }
}

// This cell of a longer piece would land on a pane that it can't share a crossing with.
pub spec fn is_blocked(table: Table, piece: [Cell], move: Move, cell: Cell) -> Bool {
  piece.size > 1
    and table.pane_at(cell) is some(above)
    and pane_under(table, piece, move, cell) is some(below)
    and move.image(cell) is some(target)
    and not stands_in_at(table, cell, below)
    and not stands_in_at(table, target, above)
}

// The cell's pane is where the move takes it, unless it stood in for a crossing that's there.
spec fn has_landed(before: Table, after: Table, piece: [Cell], move: Move, cell: Cell) -> Bool {
  gives_way = piece.size > 1
    and pane_under(before, piece, move, cell) is some(below)
    and stands_in_at(before, cell, below)
  before.laid.has(cell)
    and move.image(cell) is some(target)
    and after.laid.get(target) == before.laid.get(if gives_way { target } else { cell })
}

// Every pane of the piece has landed, and the rest of the table is as it was, except that a single
// pane leaves behind the one that it covered.
pub spec fn is_dropped(before: Table, after: Table, piece: [Cell], move: Move) -> Bool {
  (every cell in piece { has_landed(before, after, piece, move, cell) }) and every cell: Cell {
    left_behind = if piece.size == 1 and move.image(cell) is some(target) {
      before.laid.get(target)
    } else {
      none
    }

    move.covers(piece, cell)
      or after.laid.get(cell) == if piece.has(cell) { left_behind } else { before.laid.get(cell) }
  }
}

// No pane has come from the rack, and none has gone back but a stand-in, whose crossing lies in its
// place.
pub spec fn loses_only_stand_ins(before: Table, after: Table, piece: [Cell], move: Move) -> Bool {
  (every _, id in after.laid { before.place_of(id) is not none })
    and every cell, id in before.laid {
      after.place_of(id) is not none
        or ((if piece.has(cell) { move.image(cell) } else { cell }) is some(place)
          and after.pane_at(place) is some(crossing)
          and stands_in_at(before, cell, crossing))
    }
}

// Whether the pane in this cell is doing half of the crossing's job, and nothing else. Another
// crossing is if it has the same number one way, and has no neighbor the other way.
fn stands_in_at(table: Table, cell: Cell, crossing: Pane) -> Bool {
  claim if table.pane_at(cell) is some(pane) and not pane.is_crossing() {
    result == stands_in_for(pane, crossing)
  }

  // The crossing has the letter, and suits every line that another crossing leaves to it.
  claim if result {
    table.pane_at(cell) is some(pane)
      and crossing.is_crossing()
      and pane.letter == crossing.letter
      and every axis: Axis {
        not pane.is_crossing()
          or pane.number(axis) == crossing.number(axis)
          or (table.pane_along(cell, axis, -1) is none and table.pane_along(cell, axis, 1) is none)
      }
  }

  pane = table.pane_at(cell) else return false
  if not pane.is_crossing() { return stands_in_for(pane, crossing) }
  crossing.is_crossing() and pane.letter == crossing.letter and Axis.all.any(axis => {
    pane.number(axis) == crossing.number(axis) and table.is_alone(cell, axis.other())
  })
}

// Whether a pane with one number could do half of a crossing pane's job.
pub fn stands_in_for(plain: Pane, crossing: Pane) -> Bool {
  claim result
    == (plain.letter == crossing.letter
      and plain.numbers is :single(number)
      and crossing.numbers is :crossing(across, down)
      and (number == across or number == down))

  crossing.is_crossing()
    and not plain.is_crossing()
    and plain.letter == crossing.letter
    and Axis.all.any(axis => plain.number(axis) == crossing.number(axis))
}
