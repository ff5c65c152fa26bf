// Chooses the pane that a typed letter means, from the numbers round the cursor.
import ./bench { Bench }
import ./finish { is_alone }
import ./grid { Axis, Cell }
import ./pane { Pane }
import ./pieces { stands_in_for }
import ./runs { chalk_marks }
import ./table { Table }

// Returns false, and changes nothing, if no loose pane suits. As in a crossword, the cursor goes on
// by one cell, so that a word can be typed straight through a crossing.
pub fn type_letter(edit bench: Bench, letter: u8) -> Bool {
  if bench.table.pane_at(bench.cursor) is some(pane) and pane.letter == letter {
    if crossing_for(bench, pane) is some(id) { bench.table.lay(id, bench.cursor) }
    bench.cursor = bench.cursor.step(bench.axis)
    return true
  }

  id = continue_run(edit bench, letter) else best_pane(bench, letter) else return false
  bench.lay(id)
  bench.cursor = (bench.table.place_of(id) else panic("it was just laid")).step(bench.axis)
  true
}

// The position that the run or the chalk calls for at the cursor, if either does.
pub fn number_wanted(bench: Bench) -> Int? {
  if bench.table.pane_at(bench.previous_cell()) is some(previous) {
    return previous.number(bench.axis) + 1
  }

  chalk = try chalk_marks(bench.table).get(bench.cursor).map(it => copy it)
  if chalk.axis == bench.axis { chalk.number } else { none }
}

// The pane that carries on the run being typed, so that all its numbers count up across, or all of
// them down. The player can't yet know which, so earlier panes are exchanged if need be.
fn continue_run(edit bench: Bench, letter: u8) -> Int? {
  (cells, first_number) = try run_being_typed(bench)
  as_laid = cells.map(cell => bench.table.laid[cell])
  ids = try [bench.axis, bench.axis.other()]
    .filter_map(numbering => spell(bench, cells, letter, first_number, numbering))
    .min_by(it => it[..cells.size] != as_laid)
  for k, cell in cells { bench.table.lay(ids[k], cell) }
  ids[cells.size]
}

// The cells that count up to the cursor, and the number that they start at. Crossings may count up
// both ways, and then a start at 1 is the likelier.
fn run_being_typed(bench: Bench) -> (List<Cell>, Int)? {
  [bench.axis, bench.axis.other()]
    .filter_map(numbering => counted_cells(bench, numbering))
    .max_by(((cells, first_number)) => (cells.size, cells.size > 1 and first_number == 1))
}

fn counted_cells(bench: Bench, numbering: Axis) -> (List<Cell>, Int)? {
  var cells: List<Cell> = [bench.previous_cell()]
  var first = try bench.table.pane_at(cells[0])
  loop {
    cell = cells[0].step(bench.axis, count: -1)
    earlier = bench.table.pane_at(cell) else break
    if not first.follows(earlier, numbering) { break }
    cells.insert(0, cell)
    first = earlier
  }

  (cells, first.number(numbering))
}

// Panes for the cells and then for the new letter, counting up by their numbers along `numbering`.
// A pane that's also in another run stays where it is.
fn spell(
  bench: Bench,
  cells: [Cell],
  letter: u8,
  first_number: Int,
  numbering: Axis,
) -> List<Int>? {
  table = bench.table
  free_cells = cells.filter(cell => is_alone(table, cell, bench.axis.other()))
  free = table.loose() + free_cells.map(cell => table.laid[cell])
  var ids = List<Int>()
  for k, cell in cells {
    own = table.laid[cell]
    if table.panes[own].number(numbering) == first_number + k {
      ids.push(own)
      continue
    }

    if not free_cells.has(cell) { return none }
    suitable = marked(table, free, table.panes[own].letter, first_number + k, numbering)
    ids.push(try suitable.min_by(id => table.panes[id].is_crossing()))
  }

  suitable = marked(table, free, letter, first_number + cells.size, numbering)
  ids.push(try suitable.min_by(id => table.panes[id].is_crossing() != is_crossed(bench)))
  ids
}

fn marked(table: Table, ids: [Int], letter: u8, number: Int, numbering: Axis) -> List<Int> {
  ids.filter(id => table.panes[id].letter == letter and table.panes[id].number(numbering) == number)
}

// The pane that starts a run, or that follows on from just the pane before it.
fn best_pane(bench: Bench, letter: u8) -> Int? {
  panes = bench.table.panes
  bench.table.loose()
    .filter(id => panes[id].letter == letter and misfit(bench, panes[id]) is not none)
    .min_by(id => (misfit(bench, panes[id]) else 0, panes[id].is_crossing() != is_crossed(bench)))
}

// Lower is better, and none rules a pane out. One that suits the run the other way round is let in,
// since the player can't yet know which way a word runs.
fn misfit(bench: Bench, pane: Pane) -> Int? {
  (along, athwart) = (pane.number(bench.axis), pane.number(bench.axis.other()))
  wanted = number_wanted(bench) else return min(2 * along, 2 * athwart + 1)
  if along == wanted { return 0 }
  previous = try bench.table.pane_at(bench.previous_cell())
  if pane.follows(previous, bench.axis.other()) { 1 } else { none }
}

// Whether another run passes through the cursor.
fn is_crossed(bench: Bench) -> Bool { not is_alone(bench.table, bench.cursor, bench.axis.other()) }

// A word that's typed through a plain pane of another word needs the crossing in its place.
fn crossing_for(bench: Bench, plain: Pane) -> Int? {
  if not is_crossed(bench) { return none }
  bench.table.loose().first_where(id => {
    pane = bench.table.panes[id]
    stands_in_for(plain, pane)
      and pane.number(bench.axis.other()) == plain.number(bench.axis.other())
      and pane.number(bench.axis) == (number_wanted(bench) else 1)
  })
}
