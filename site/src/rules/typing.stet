// Chooses the pane that a typed letter means, from the numbers round the cursor.
import ./bench { Bench }
import ./finish { is_alone }
import ./grid { Axis, Cell }
import ./pane { Pane }
import ./pieces { stands_in_for }
import ./runs { chalk_marks }
import ./table { Table }

// Returns false, and changes nothing, if no loose pane suits. As in a crossword, the cursor goes on
// by one cell, so that a word can be typed straight through a crossing.
pub fn type_letter(edit bench: Bench, letter: u8) -> Bool {
  claim bench.table.panes == old bench.table.panes
  claim if result {
    bench.table.pane_along(bench.cursor, bench.axis, -1)?.letter == letter
  }

  claim if not result { identical(bench, old bench) }

  // Away from the cursor, every letter stays, and a pane that's also in another run does too.
  claim every cell, _ in old bench.table.laid {
    cell == old bench.cursor or is_kept(old bench, bench.table, cell)
  }

  // No other cell is filled.
  claim every cell, _ in bench.table.laid {
    (old bench.table).laid.has(cell) or bench.cursor.along(bench.axis, -1) == cell
  }

  if bench.table.pane_at(bench.cursor) is some(pane) and pane.letter == letter {
    if crossing_for(bench, pane) is some(id) { bench.table.lay(id, bench.cursor) }
    bench.cursor = bench.cursor.step(bench.axis)
    return true
  }

  id = continue_run(edit bench, letter) else best_pane(bench, letter) else return false
  bench.lay(id)
  bench.cursor = (bench.table.place_of(id) else panic("it was just laid")).step(bench.axis)
  true
}

spec fn is_kept(before: Bench, after: Table, cell: Cell) -> Bool {
  after.pane_at(cell)?.letter == before.table.pane_at(cell)?.letter
    and (after.laid.get(cell) == before.table.laid.get(cell)
      or is_alone(before.table, cell, before.axis.other()))
}

// The position that the run or the chalk calls for at the cursor, if either does.
pub fn number_wanted(bench: Bench) -> Int? {
  if bench.table.pane_at(bench.previous_cell()) is some(previous) {
    return previous.number(bench.axis) + 1
  }

  chalk = try chalk_marks(bench.table).get(bench.cursor).map(it => copy it)
  if chalk.axis == bench.axis { chalk.number } else { none }
}

// The pane that carries on the run being typed, so that all its numbers count up across, or all of
// them down. The player can't yet know which, so earlier panes are exchanged if need be.
fn continue_run(edit bench: Bench, letter: u8) -> Int? {
  claim bench.table.panes == old bench.table.panes
  claim bench.cursor == old bench.cursor and bench.axis == old bench.axis
  claim if result is some(id) {
    is_loose(bench.table, id, letter)
  } else {
    identical(bench, old bench)
  }

  claim every cell: Cell { is_kept(old bench, bench.table, cell) }

  (cells, first_number) = try run_being_typed(bench)
  as_laid = cells.map(cell => bench.table.laid[cell])
  ids = try [bench.axis, bench.axis.other()]
    .filter_map(numbering => spell(bench, cells, letter, first_number, numbering))
    .min_by(it => it[..cells.size] != as_laid)
  spec before = bench
  prove any numbering: Axis {
    is_spelling(before, cells, letter, first_number, numbering, ids)
  }

  prove every j in 0..ids.size {
    every i in 0..j { ids[i] != ids[j] }
  }

  for k, cell in cells {
    invariant bench.table.panes == before.table.panes
    invariant bench.cursor == before.cursor and bench.axis == before.axis
    invariant every done in 0..k { bench.table.laid.get(cells[done]) == ids[done] }
    invariant every other: Cell {
      cells.has(other) or bench.table.laid.get(other) == before.table.laid.get(other)
    }

    invariant every other, id in bench.table.laid {
      cells[..k].has(other) or before.table.laid.get(other) == id
    }

    bench.table.lay(ids[k], cell)
  }

  ids[cells.size]
}

spec fn is_loose(table: Table, id: Int, letter: u8) -> Bool {
  table.panes.get(id)?.letter == letter and table.place_of(id) is none
}

// The cells lie one after another, and end just before the cursor.
spec fn lead_to_cursor(bench: Bench, cells: [Cell]) -> Bool {
  every k, cell in cells { bench.cursor.along(bench.axis, k - cells.size) == cell }
}

// The cells that count up to the cursor, and the number that they start at. Crossings may count up
// both ways, and then a start at 1 is the likelier.
fn run_being_typed(bench: Bench) -> (List<Cell>, Int)? {
  claim if result is some((cells, _)) { lead_to_cursor(bench, cells) }

  [bench.axis, bench.axis.other()]
    .filter_map(numbering => counted_cells(bench, numbering))
    .max_by(((cells, first_number)) => (cells.size, cells.size > 1 and first_number == 1))
}

fn counted_cells(bench: Bench, numbering: Axis) -> (List<Cell>, Int)? {
  claim if result is some((cells, _)) { lead_to_cursor(bench, cells) }

  var cells: List<Cell> = [bench.previous_cell()]
  var first = try bench.table.pane_at(cells[0])
  loop {
    cell = cells[0].step(bench.axis, count: -1)
    earlier = bench.table.pane_at(cell) else break
    if not first.follows(earlier, numbering) { break }
    cells.insert(0, cell)
    first = earlier
  }

  (cells, first.number(numbering))
}

// Panes for the cells and then for the new letter, counting up by their numbers along `numbering`.
// A pane that's also in another run stays where it is.
fn spell(
  bench: Bench,
  cells: [Cell],
  letter: u8,
  first_number: Int,
  numbering: Axis,
) -> List<Int>? {
  claim if result is some(ids) {
    is_spelling(bench, cells, letter, first_number, numbering, ids)
  }

  table = bench.table
  free_cells = cells.filter(cell => is_alone(table, cell, bench.axis.other()))
  free = table.loose() + free_cells.map(cell => table.laid[cell])
  var ids = List<Int>()
  for k, cell in cells {
    invariant ids.size == k
    invariant every done in 0..k {
      is_spelled(bench, cells, done, ids[done])
        and table.panes[ids[done]].number(numbering) == first_number + done
    }

    own = table.laid[cell]
    if table.panes[own].number(numbering) == first_number + k {
      ids.push(own)
      continue
    }

    if not free_cells.has(cell) { return none }
    suitable = marked(table, free, table.panes[own].letter, first_number + k, numbering)
    ids.push(try suitable.min_by(id => table.panes[id].is_crossing()))
  }

  suitable = marked(table, free, letter, first_number + cells.size, numbering)
  ids.push(try suitable.min_by(id => table.panes[id].is_crossing() != is_crossed(bench)))
  ids
}

spec fn is_spelling(
  bench: Bench,
  cells: [Cell],
  letter: u8,
  first_number: Int,
  numbering: Axis,
  ids: [Int],
) -> Bool {
  ids.size == cells.size + 1
    and (every k, id in ids {
      bench.table.panes.get(id)?.number(numbering) == first_number + k
    })
    and (every k in 0..cells.size { is_spelled(bench, cells, k, ids[k]) })
    and is_free(bench, cells, ids[cells.size], letter)
}

spec fn is_spelled(bench: Bench, cells: [Cell], k: Int, id: Int) -> Bool {
  cells.get(k) is some(cell)
    and bench.table.pane_at(cell) is some(own)
    and is_free(bench, cells, id, own.letter)
    and (bench.table.laid.get(cell) == id or is_alone(bench.table, cell, bench.axis.other()))
}

// The pane has this letter, and is loose or in one of the cells.
spec fn is_free(bench: Bench, cells: [Cell], id: Int, letter: u8) -> Bool {
  bench.table.panes.get(id)?.letter == letter
    and every cell, other in bench.table.laid { other != id or cells.has(cell) }
}

fn marked(table: Table, ids: [Int], letter: u8, number: Int, numbering: Axis) -> List<Int> {
  ids.filter(id => table.panes[id].letter == letter and table.panes[id].number(numbering) == number)
}

// The pane that starts a run, or that follows on from just the pane before it.
fn best_pane(bench: Bench, letter: u8) -> Int? {
  claim if result is some(id) { is_loose(bench.table, id, letter) }

  panes = bench.table.panes
  bench.table.loose()
    .filter(id => panes[id].letter == letter and misfit(bench, panes[id]) is not none)
    .min_by(id => (misfit(bench, panes[id]) else 0, panes[id].is_crossing() != is_crossed(bench)))
}

// Lower is better, and none rules a pane out. One that suits the run the other way round is let in,
// since the player can't yet know which way a word runs.
fn misfit(bench: Bench, pane: Pane) -> Int? {
  (along, athwart) = (pane.number(bench.axis), pane.number(bench.axis.other()))
  wanted = number_wanted(bench) else return min(2 * along, 2 * athwart + 1)
  if along == wanted { return 0 }
  previous = try bench.table.pane_at(bench.previous_cell())
  if pane.follows(previous, bench.axis.other()) { 1 } else { none }
}

// Whether another run passes through the cursor.
fn is_crossed(bench: Bench) -> Bool { not is_alone(bench.table, bench.cursor, bench.axis.other()) }

// A word that's typed through a plain pane of another word needs the crossing in its place.
fn crossing_for(bench: Bench, plain: Pane) -> Int? {
  claim if result is some(id) { is_loose(bench.table, id, plain.letter) }

  if not is_crossed(bench) { return none }
  bench.table.loose().first_where(id => {
    pane = bench.table.panes[id]
    stands_in_for(plain, pane)
      and pane.number(bench.axis.other()) == plain.number(bench.axis.other())
      and pane.number(bench.axis) == (number_wanted(bench) else 1)
  })
}
