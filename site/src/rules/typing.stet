// Chooses the pane that a typed letter means, from the numbers round the cursor. The player can't
// yet know which pane a word needs, so those that are laid are exchanged as that comes out.
import ./bench { Bench }
import ./exchanges { Need, Options, exchanged, has_same_letters, is_in_two_runs, meets, meets_each }
import ./finish { is_alone }
import ./grid { Axis, Cell }
import ./pane { Pane }
import ./runs { Run, all_runs, chalk_marks, is_line, run_through }
import ./table { Table }
import ./words { is_word }

part trial, proofs/typing

// Returns false, and changes nothing, if no pane suits. As in a crossword, the cursor goes on by
// one cell, so that a word can be typed straight through a crossing.
pub fn type_letter(edit bench: Bench, letter: u8) -> Bool {
  claim bench.table.panes == old bench.table.panes
  claim if result {
    bench.table.pane_along(bench.cursor, bench.axis, -1)?.letter == letter
  }

  claim if not result { identical(bench, old bench) }

  // Away from the cursor, every letter stays.
  claim every cell, _ in old bench.table.laid {
    cell == old bench.cursor
      or bench.table.pane_at(cell)?.letter == (old bench.table).pane_at(cell)?.letter
  }

  // Every run that counted up still does, unless the key wrote another letter over it.
  claim every line in all_runs(old bench.table) {
    is_written_over(old bench, letter, line) or still_counts(old bench.table, bench.table, line)
  }

  // No other cell is filled.
  claim every cell, _ in bench.table.laid {
    (old bench.table).laid.has(cell) or bench.cursor.along(bench.axis, -1) == cell
  }

  trial = Trial.of(bench, letter) else return false
  if (in_place(bench, trial) else continue_run(bench, trial)) is some(table) {
    prove every line in all_runs(bench.table) {
      if protects(trial.options, bench.table, line) { still_counts(bench.table, table, line) }
    } by {
      if protects(trial.options, bench.table, line) {
        goes_on_counting(bench.table, table, trial.options, line)
      }
    }

    bench.table = table
  } else if bench.table.pane_at(bench.cursor)?.letter != letter {
    id = best_pane(bench, letter) else return false
    bench.lay(id)
    bench.cursor = bench.table.place_of(id) else panic("it was just laid")
  }

  bench.cursor = bench.cursor.step(bench.axis)
  true
}

// The position that the run or the chalk calls for at the cursor, if either does.
pub fn number_wanted(bench: Bench) -> Int? {
  if bench.table.pane_at(bench.previous_cell()) is some(previous) {
    return previous.number(bench.axis) + 1
  }

  chalk = try chalk_marks(bench.table).get(bench.cursor).map(it => copy it)
  if chalk.axis == bench.axis { chalk.number } else { none }
}

// The table with both lines through the cursor counting up as they lie, and with a crossing pane
// wherever they meet another. A word that's typed where the original had it can always be so, since
// the original's own panes would do.
fn in_place(bench: Bench, trial: Trial) -> Table? {
  claim if result is some(table) { trial.allows(table) }

  (table, axis) = (trial.table, bench.axis)
  line = run_through(table, bench.cursor, axis)
  if line.first_break(axis) is some(k) and line.cells()[k + 1..].has(bench.cursor) { return none }

  var options = copy trial.options, crossings = trial.crossings + crossed_cells(table, line)
  if is_crossed(bench) {
    other = run_through(table, bench.cursor, axis.other())
    options.push(Options { ways: ways_to_count(table, other, other.axis) })
    crossings.append(crossed_cells(table, other))
  }

  // Chalk is believed, but a crossing that only stands in may have made it. So the line starts
  // again from 1 once it spells a word, or if it can't go on.
  first_number =
    run_being_typed(bench).map(((_, number)) => number) else number_wanted(bench) else 1
  (as_begun, from_one) =
    (counting(line.cells(), axis, first_number), counting(line.cells(), axis, 1))
  if first_number == 1 or is_borne_out(table, line, first_number) {
    options.insert(0, Options { ways: [as_begun] })
  } else if is_word(line.text()) {
    options.insert(0, Options { ways: [from_one, as_begun] })
  } else {
    options.push(Options { ways: [as_begun, from_one] })
  }

  exchanged(table, options, crossings)
}

fn crossed_cells(table: Table, line: Run) -> List<Cell> {
  line.cells().filter(cell => not is_alone(table, cell, line.axis.other()))
}

// Whether a pane further on, which is in no other run, says that the line starts at this number.
fn is_borne_out(table: Table, line: Run, first_number: Int) -> Bool {
  table.laid.any((cell, id) => {
    distance = table.panes[id].number(line.axis) - first_number
    distance >= line.panes.size
      and cell == line.start.step(line.axis, count: distance)
      and is_alone(table, cell, line.axis.other())
  })
}

// The table with the run being typed carried on, so that all its numbers count up across, or all of
// them down. A way that leaves its panes as they are is better.
fn continue_run(bench: Bench, trial: Trial) -> Table? {
  claim if result is some(table) { trial.allows(table) }

  (typed, first_number) = try run_being_typed(bench)
  cells = typed + [bench.cursor]
  [bench.axis, bench.axis.other()]
    .map(numbering => Options { ways: [counting(cells, numbering, first_number)] })
    .filter_map(run => exchanged(trial.table, copy trial.options + [run], trial.crossings))
    .min_by(table => typed.any(cell => table.laid[cell] != bench.table.laid[cell]))
}

// The cells that count up to the cursor, and the number that they start at. Crossings may count up
// both ways, and then a start at 1 is the likelier.
fn run_being_typed(bench: Bench) -> (List<Cell>, Int)? {
  [bench.axis, bench.axis.other()]
    .filter_map(numbering => counted_cells(bench, numbering))
    .max_by(((cells, first_number)) => (cells.size, cells.size > 1 and first_number == 1))
}

fn counted_cells(bench: Bench, numbering: Axis) -> (List<Cell>, Int)? {
  var cells: List<Cell> = [bench.previous_cell()]
  var first = try bench.table.pane_at(cells[0])
  loop {
    cell = cells[0].step(bench.axis, count: -1)
    earlier = bench.table.pane_at(cell) else break
    if not first.follows(earlier, numbering) { break }
    cells.insert(0, cell)
    first = earlier
  }

  (cells, first.number(numbering))
}

// The pane that starts a run, or that follows on from just the pane before it.
fn best_pane(bench: Bench, letter: u8) -> Int? {
  claim if result is some(id) { is_loose(bench.table, id, letter) }

  panes = bench.table.panes
  bench.table.loose()
    .filter(id => panes[id].letter == letter and misfit(bench, panes[id]) is not none)
    .min_by(id => (misfit(bench, panes[id]) else 0, panes[id].is_crossing() != is_crossed(bench)))
}

// Lower is better, and none rules a pane out. One that suits the run the other way round is let in,
// since the player can't yet know which way a word runs.
fn misfit(bench: Bench, pane: Pane) -> Int? {
  (along, athwart) = (pane.number(bench.axis), pane.number(bench.axis.other()))
  wanted = number_wanted(bench) else return min(2 * along, 2 * athwart + 1)
  if along == wanted { return 0 }
  previous = try bench.table.pane_at(bench.previous_cell())
  if pane.follows(previous, bench.axis.other()) { 1 } else { none }
}

// Whether another run passes through the cursor.
fn is_crossed(bench: Bench) -> Bool { not is_alone(bench.table, bench.cursor, bench.axis.other()) }
