// Chooses the pane that a typed letter means, from the numbers round the cursor. The player can't
// yet know which pane a word needs, so those that are laid are exchanged as that comes out.
//
// A key whose letter is loose, or is at the cursor already, takes the first of these that works:
// 1. `count_whole_line` is for most keys, and for all of a word that's typed where the original had
//    it. The line through the cursor counts up as it lies, and so does any that crosses it there.
// 2. `count_typed_run` is for a word that lies the wrong way, or whose line has wrong glass in it
//    or across it. Just the run behind the cursor is carried on, and it may then need a Turn.
// 3. If the letter is at the cursor already, the cursor only passes over it.
// 4. `best_loose_pane` is for a run that starts partway through a word or points the other way, and
//    for a letter that can follow only the one pane before it. Nothing is exchanged.
import ./bench { Bench }
import ./exchanges { Need, Options, Scheme, exchanged, has_same_letters, meets, meets_each }
import ./grid { Axis, Cell }
import ./pane { Pane }
import ./runs { Run, all_runs, chalk_marks, is_line, run_through }
import ./table { Table }
import ./words { is_word }

part trial, proofs/typing

// Returns false, and changes nothing, if no pane suits. As in a crossword, the cursor goes on by
// one cell, so that a word can be typed straight through a crossing.
pub fn type_letter(edit bench: Bench, letter: u8) -> Bool {
  claim bench.table.panes == old bench.table.panes
  claim if result {
    bench.table.pane_along(bench.cursor, bench.axis, -1)?.letter == letter
  }

  claim if not result { identical(bench, old bench) }

  // Away from the cursor, every letter stays.
  claim every cell, _ in old bench.table.laid {
    cell == old bench.cursor
      or bench.table.pane_at(cell)?.letter == (old bench.table).pane_at(cell)?.letter
  }

  // Every run that counted up still does, unless the key wrote another letter over it.
  claim every line in all_runs(old bench.table) {
    is_written_over(old bench, letter, line) or still_counts(old bench.table, bench.table, line)
  }

  // No other cell is filled.
  claim every cell, _ in bench.table.laid {
    (old bench.table).laid.has(cell) or bench.cursor.along(bench.axis, -1) == cell
  }

  trial = Trial.of(bench, letter) else return false
  if (count_whole_line(bench, trial) else count_typed_run(bench, trial)) is some(table) {
    proof protected_lines_count(bench.table, table, trial.options)
    bench.table = table
  } else if bench.table.pane_at(bench.cursor)?.letter != letter {
    id = best_loose_pane(bench, letter) else return false
    bench.lay(id)
    bench.cursor = bench.table.place_of(id) else panic("it was just laid")
  }

  bench.cursor = bench.cursor.step(bench.axis)
  true
}

// The position that the run or the chalk calls for at the cursor, if either does.
pub fn number_wanted(bench: Bench) -> Int? {
  if bench.table.pane_at(bench.previous_cell()) is some(previous) {
    return previous.number(bench.axis) + 1
  }

  chalk = try chalk_marks(bench.table).get(bench.cursor).map(it => copy it)
  if chalk.axis == bench.axis { chalk.number } else { none }
}

// Whether another run passes through the cursor.
fn is_crossed(bench: Bench) -> Bool { not bench.table.is_alone(bench.cursor, bench.axis.other()) }

// The loose panes with this letter. Crossings come first where another run passes through the
// cursor, and plain panes elsewhere.
fn spare_panes(bench: Bench, letter: u8) -> List<Int> {
  claim every id in result { is_loose(bench.table, id, letter) }

  panes = bench.table.panes
  bench.table.loose()
    .filter(id => panes[id].letter == letter)
    .sorted_by(id => panes[id].is_crossing() != is_crossed(bench))
}

// The cells that count up to the one behind the cursor, and the number that they start at.
data TypedRun { cells: List<Cell>, first_number: Int }

// Crossings may count up both ways. Then it's the longer count, or else one that starts at 1.
fn run_being_typed(bench: Bench) -> TypedRun? {
  [bench.axis, bench.axis.other()]
    .filter_map(numbering => counted_back(bench, numbering))
    .max_by(run => (run.cells.size, run.cells.size > 1 and run.first_number == 1))
}

fn counted_back(bench: Bench, numbering: Axis) -> TypedRun? {
  var cells: List<Cell> = [bench.previous_cell()]
  var first = try bench.table.pane_at(cells[0])
  loop {
    cell = cells[0].step(bench.axis, count: -1)
    earlier = bench.table.pane_at(cell) else break
    if not first.follows(earlier, numbering) { break }
    cells.insert(0, cell)
    first = earlier
  }

  TypedRun { cells, first_number: first.number(numbering) }
}

// The table with both lines through the cursor counting up as they lie, and with a crossing pane
// wherever they meet another. A word that's typed where the original had it can always be so, since
// the original's own panes would do.
fn count_whole_line(bench: Bench, trial: Trial) -> Table? {
  claim if result is some(table) { trial.allows(table) }

  (table, axis) = (trial.table, bench.axis)
  line = run_through(table, bench.cursor, axis)

  // A break between two panes behind the cursor isn't this key's to mend.
  if line.first_break(axis) is some(k) and line.cells()[k + 1..].has(bench.cursor) { return none }

  var others = copy trial.options, crossings = trial.crossings + crossed_cells(table, line)
  if is_crossed(bench) {
    athwart = run_through(table, bench.cursor, axis.other())
    others.push(Options { schemes: counting_schemes(table, athwart, athwart.axis) })
    crossings.append(crossed_cells(table, athwart))
  }

  first_number = trial.typed?.first_number else number_wanted(bench) else 1
  exchanged(table, ranked_among(others, table, line, first_number), crossings)
}

fn crossed_cells(table: Table, line: Run) -> List<Cell> {
  line.cells().filter(cell => not table.is_alone(cell, line.axis.other()))
}

// The typed line's options among those of the other runs, with whichever has first choice first.
// Its `first_number` may come from a crossing that only stands in, so it may really start at 1.
fn ranked_among(
  take others: List<Options>,
  table: Table,
  line: Run,
  first_number: Int,
) -> List<Options> {
  claim every it in others { result.has(it) }

  as_begun = counting(line.cells(), line.axis, first_number)
  if first_number == 1 or is_borne_out(table, line, first_number) {
    return others + [Options { schemes: [as_begun] }]
  }

  // A whole word very likely starts at 1, so the other runs make way for that.
  from_one = counting(line.cells(), line.axis, 1)
  if is_word(line.text()) { return [Options { schemes: [from_one, as_begun] }] + others }

  // Any other line takes what they leave, and starts again from 1 only if it can't go on.
  others + [Options { schemes: [as_begun, from_one] }]
}

// Whether a pane further on, which is in no other run, says that the line starts at this number.
fn is_borne_out(table: Table, line: Run, first_number: Int) -> Bool {
  table.laid.any((cell, id) => {
    distance = table.panes[id].number(line.axis) - first_number
    distance >= line.panes.size
      and cell == line.start.step(line.axis, count: distance)
      and table.is_alone(cell, line.axis.other())
  })
}

// The table with the run being typed carried on, so that all its numbers count up across, or all of
// them down. It's better to leave the run's panes as they are.
fn count_typed_run(bench: Bench, trial: Trial) -> Table? {
  claim if result is some(table) { trial.allows(table) }

  typed = try trial.typed
  cells = typed.cells + [bench.cursor]
  [bench.axis, bench.axis.other()]
    .map(numbering => Options { schemes: [counting(cells, numbering, typed.first_number)] })
    .filter_map(own => exchanged(trial.table, copy trial.options + [own], trial.crossings))
    .min_by(table => typed.cells.any(cell => table.laid[cell] != bench.table.laid[cell]))
}

// The pane that starts a run, or that follows on from just the pane before it. One that suits only
// the other way round comes second, but will do, since the player can't yet know how a word runs.
fn best_loose_pane(bench: Bench, letter: u8) -> Int? {
  claim if result is some(id) { is_loose(bench.table, id, letter) }

  (panes, axis, spare) = (bench.table.panes, bench.axis, spare_panes(bench, letter))
  wanted = number_wanted(bench) else return spare.min_by(id => rank_as_start(panes[id], axis))
  if spare.first_where(id => panes[id].number(axis) == wanted) is some(id) { return id }
  previous = try bench.table.pane_at(bench.previous_cell())
  spare.first_where(id => panes[id].follows(previous, axis.other()))
}

// A run is best started as near to the start of a word as can be, and then along the axis.
fn rank_as_start(pane: Pane, axis: Axis) -> (Int, Bool) {
  (along, athwart) = (pane.number(axis), pane.number(axis.other()))
  (min(along, athwart), athwart < along)
}
