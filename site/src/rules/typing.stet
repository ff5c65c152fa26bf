// Chooses the pane that a typed letter means, from the numbers round the cursor. The player can't
// yet know which pane a word needs, so those that are laid are exchanged as that comes out.
import ./bench { Bench }
import ./exchanges { Need, Options, exchanged, has_same_letters, is_in_two_runs, meets, meets_each }
import ./finish { is_alone }
import ./grid { Axis, Cell }
import ./pane { Pane }
import ./runs { Run, all_runs, chalk_marks, is_line, run_through }
import ./table { Table }
import ./words { is_word }

// Returns false, and changes nothing, if no pane suits. As in a crossword, the cursor goes on by
// one cell, so that a word can be typed straight through a crossing.
pub fn type_letter(edit bench: Bench, letter: u8) -> Bool {
  claim bench.table.panes == old bench.table.panes
  claim if result {
    bench.table.pane_along(bench.cursor, bench.axis, -1)?.letter == letter
  }

  claim if not result { identical(bench, old bench) }

  // Away from the cursor, every letter stays.
  claim every cell, _ in old bench.table.laid {
    cell == old bench.cursor
      or bench.table.pane_at(cell)?.letter == (old bench.table).pane_at(cell)?.letter
  }

  // Every run that counted up still does, unless the key wrote another letter over it.
  claim every line in all_runs(old bench.table) {
    is_written_over(old bench, letter, line) or still_counts(old bench.table, bench.table, line)
  }

  // No other cell is filled.
  claim every cell, _ in bench.table.laid {
    (old bench.table).laid.has(cell) or bench.cursor.along(bench.axis, -1) == cell
  }

  key = key_for(bench, letter) else return false
  if (in_place(bench, key) else continue_run(bench, key)) is some(table) {
    prove every line in all_runs(bench.table) {
      if protects(key.options, bench.table, line) { still_counts(bench.table, table, line) }
    } by {
      if protects(key.options, bench.table, line) {
        goes_on_counting(bench.table, table, key.options, line)
      }
    }

    bench.table = table
  } else if bench.table.pane_at(bench.cursor)?.letter != letter {
    id = best_pane(bench, letter) else return false
    bench.lay(id)
    bench.cursor = bench.table.place_of(id) else panic("it was just laid")
  }

  bench.cursor = bench.cursor.step(bench.axis)
  true
}

spec fn is_written_over(bench: Bench, letter: u8, line: Run) -> Bool {
  line.passes_through(bench.cursor) and bench.table.pane_at(bench.cursor)?.letter != letter
}

spec fn still_counts(before: Table, after: Table, line: Run) -> Bool {
  not counts_up(before, line) or counts_up(after, line)
}

// The panes in the line's cells count up, as they lie or after one Turn.
spec fn counts_up(table: Table, line: Run) -> Bool {
  any numbering: Axis { counts_along(table, line, numbering) }
}

spec fn counts_along(table: Table, line: Run, numbering: Axis) -> Bool {
  table.pane_at(line.start) is some(first) and every k in 0..line.panes.size {
    table.pane_along(line.start, line.axis, k) is some(pane)
      and pane.number(numbering) == first.number(numbering) + k
  }
}

// The position that the run or the chalk calls for at the cursor, if either does.
pub fn number_wanted(bench: Bench) -> Int? {
  if bench.table.pane_at(bench.previous_cell()) is some(previous) {
    return previous.number(bench.axis) + 1
  }

  chalk = try chalk_marks(bench.table).get(bench.cursor).map(it => copy it)
  if chalk.axis == bench.axis { chalk.number } else { none }
}

// The `table` has the typed letter at the cursor, on a pane that may not suit. The rest says what
// no exchange may spoil.
data Key { table: Table, options: List<Options>, crossings: List<Cell> }

spec fn Key.allows(self, table: Table) -> Bool {
  has_same_letters(@table, table) and meets_each(table, @options)
}

// If the line counts up, then one of the options has it count up in every way.
spec fn protects(options: [Options], table: Table, line: Run) -> Bool {
  not counts_up(table, line) or any it in options { are_counts(it.ways, line) }
}

spec fn are_counts(ways: [List<Need>], line: Run) -> Bool {
  every way in ways {
    way.size == line.panes.size and every k, need in way {
      line.start.along(line.axis, k) == need.cell
        and need.numbering == way[0].numbering
        and need.number == way[0].number + k
    }
  }
}

// Whichever way was chosen for a protected line, it has the line count up.
proof fn goes_on_counting(before: Table, after: Table, options: [Options], line: Run) {
  require protects(options, before, line) and meets_each(after, options) and line.panes.size >= 2
  require every cell, _ in before.laid { after.laid.has(cell) }
  claim still_counts(before, after, line)
}

// This is none if the window has no such letter to spare.
fn key_for(bench: Bench, letter: u8) -> Key? {
  claim if result is some(key) {
    key.table.panes == bench.table.panes
      and key.table.pane_at(bench.cursor)?.letter == letter
      and every cell: Cell {
        cell == bench.cursor or key.table.laid.get(cell) == bench.table.laid.get(cell)
      }
  }

  claim if result is some(key) {
    every line in all_runs(bench.table) {
      is_written_over(bench, letter, line) or protects(key.options, bench.table, line)
    }
  }

  var table = copy bench.table, kept = copy bench.table
  if table.pane_at(bench.cursor)?.letter != letter {
    spare = table.loose().filter(id => table.panes[id].letter == letter)
    id = try spare.min_by(it => table.panes[it].is_crossing() != is_crossed(bench))
    table.lay(id, bench.cursor)
    kept.lift(bench.cursor)
  }

  // Lifting the pane that's written over leaves every other line as it was.
  prove every line in all_runs(bench.table) {
    is_written_over(bench, letter, line)
      or (is_line(kept, line) and if counts_up(bench.table, line) { counts_up(kept, line) })
  }

  joints =
    kept.laid.filter((cell, id) => kept.panes[id].is_crossing() and is_in_two_runs(kept, cell))
  Key { table, options: options_on(kept, bench), crossings: joints.keys() }
}

// A single pane keeps both its numbers, and a whole word is the last run to give up its own.
fn options_on(table: Table, bench: Bench) -> List<Options> {
  claim every line in all_runs(table) { protects(result, table, line) }

  typed = run_being_typed(bench).map(((cells, _)) => copy cells) else []
  singles = table.laid.keys()
    .filter(cell => Axis.all.all(axis => is_alone(table, cell, axis)) and not typed.has(cell))
  as_they_are = singles.flat_map(cell => Axis.all.map(axis => as_it_is(table, cell, axis)))
  lines =
    all_runs(table).sorted_by(it => (it.reading() != :word, it.start.y, it.start.x, Int(it.axis)))
  [Options { ways: [as_they_are] }]
    + lines.map(line => options_for(table, line, if line.axis == bench.axis { typed } else { [] }))
}

// A run keeps its numbers, unless each of its panes is being `typed` or is in another run. Words
// that lie side by side make such a run by chance, and it may turn out to start anywhere in a word.
fn options_for(table: Table, line: Run, typed: [Cell]) -> Options {
  claim if is_line(table, line) and counts_up(table, line) { are_counts(result.ways, line) }

  cells = line.cells()
  settled = cells.filter(cell => not typed.has(cell) and not is_in_two_runs(table, cell))
  numbering = if line.first_break(line.axis) is none { line.axis } else { line.axis.other() }
  if line.first_break(numbering) is not none {
    prove if is_line(table, line) {
      not counts_along(table, line, :across) and not counts_along(table, line, :down)
    }

    return Options { ways: [settled.map(cell => as_it_is(table, cell, line.axis))] }
  }

  var ways: List<List<Need>> = [counting(cells, numbering, line.panes[0].number(numbering))]
  if settled.is_empty() {
    ways.append(ways_to_count(table, line, line.axis))
    if typed.has(line.start) { ways.append(ways_to_count(table, line, line.axis.other())) }
  }

  Options { ways: Set.of(ways).into_list() }
}

fn as_it_is(table: Table, cell: Cell, numbering: Axis) -> Need {
  Need { cell, numbering, number: table.panes[table.laid[cell]].number(numbering) }
}

fn counting(cells: [Cell], numbering: Axis, first_number: Int) -> List<Need> {
  List.filled_by(cells.size, k => Need { cell: cells[k], numbering, number: first_number + k })
}

// From each number that the line's first letter could have.
fn ways_to_count(table: Table, line: Run, numbering: Axis) -> List<List<Need>> {
  claim are_counts(result, line)

  alike = table.panes.filter(pane => pane.letter == line.panes[0].letter)
  numbers = Set.of(alike.map(pane => pane.number(numbering))).into_list()
  numbers.map(first_number => counting(line.cells(), numbering, first_number))
}

// The table with both lines through the cursor counting up as they lie, and with a crossing pane
// wherever they meet another. A word that's typed where the original had it can always be so, since
// the original's own panes would do.
fn in_place(bench: Bench, key: Key) -> Table? {
  claim if result is some(table) { key.allows(table) }

  (table, axis) = (key.table, bench.axis)
  line = run_through(table, bench.cursor, axis)
  if line.first_break(axis) is some(k) and line.cells()[k + 1..].has(bench.cursor) { return none }

  var options = copy key.options, crossings = key.crossings + crossed_cells(table, line)
  if is_crossed(bench) {
    other = run_through(table, bench.cursor, axis.other())
    options.push(Options { ways: ways_to_count(table, other, other.axis) })
    crossings.append(crossed_cells(table, other))
  }

  // Chalk is believed, but a crossing that only stands in may have made it. So the line starts
  // again from 1 once it spells a word, or if it can't go on.
  first_number =
    run_being_typed(bench).map(((_, number)) => number) else number_wanted(bench) else 1
  (as_begun, from_one) =
    (counting(line.cells(), axis, first_number), counting(line.cells(), axis, 1))
  if first_number == 1 or is_borne_out(table, line, first_number) {
    options.insert(0, Options { ways: [as_begun] })
  } else if is_word(line.text()) {
    options.insert(0, Options { ways: [from_one, as_begun] })
  } else {
    options.push(Options { ways: [as_begun, from_one] })
  }

  exchanged(table, options, crossings)
}

fn crossed_cells(table: Table, line: Run) -> List<Cell> {
  line.cells().filter(cell => not is_alone(table, cell, line.axis.other()))
}

// Whether a pane further on, which is in no other run, says that the line starts at this number.
fn is_borne_out(table: Table, line: Run, first_number: Int) -> Bool {
  table.laid.any((cell, id) => {
    distance = table.panes[id].number(line.axis) - first_number
    distance >= line.panes.size
      and cell == line.start.step(line.axis, count: distance)
      and is_alone(table, cell, line.axis.other())
  })
}

// The table with the run being typed carried on, so that all its numbers count up across, or all of
// them down. A way that leaves its panes as they are is better.
fn continue_run(bench: Bench, key: Key) -> Table? {
  claim if result is some(table) { key.allows(table) }

  (typed, first_number) = try run_being_typed(bench)
  cells = typed + [bench.cursor]
  [bench.axis, bench.axis.other()]
    .map(numbering => Options { ways: [counting(cells, numbering, first_number)] })
    .filter_map(run => exchanged(key.table, copy key.options + [run], key.crossings))
    .min_by(table => typed.any(cell => table.laid[cell] != bench.table.laid[cell]))
}

// The cells that count up to the cursor, and the number that they start at. Crossings may count up
// both ways, and then a start at 1 is the likelier.
fn run_being_typed(bench: Bench) -> (List<Cell>, Int)? {
  [bench.axis, bench.axis.other()]
    .filter_map(numbering => counted_cells(bench, numbering))
    .max_by(((cells, first_number)) => (cells.size, cells.size > 1 and first_number == 1))
}

fn counted_cells(bench: Bench, numbering: Axis) -> (List<Cell>, Int)? {
  var cells: List<Cell> = [bench.previous_cell()]
  var first = try bench.table.pane_at(cells[0])
  loop {
    cell = cells[0].step(bench.axis, count: -1)
    earlier = bench.table.pane_at(cell) else break
    if not first.follows(earlier, numbering) { break }
    cells.insert(0, cell)
    first = earlier
  }

  (cells, first.number(numbering))
}

// The pane that starts a run, or that follows on from just the pane before it.
fn best_pane(bench: Bench, letter: u8) -> Int? {
  claim if result is some(id) { is_loose(bench.table, id, letter) }

  panes = bench.table.panes
  bench.table.loose()
    .filter(id => panes[id].letter == letter and misfit(bench, panes[id]) is not none)
    .min_by(id => (misfit(bench, panes[id]) else 0, panes[id].is_crossing() != is_crossed(bench)))
}

// Lower is better, and none rules a pane out. One that suits the run the other way round is let in,
// since the player can't yet know which way a word runs.
fn misfit(bench: Bench, pane: Pane) -> Int? {
  (along, athwart) = (pane.number(bench.axis), pane.number(bench.axis.other()))
  wanted = number_wanted(bench) else return min(2 * along, 2 * athwart + 1)
  if along == wanted { return 0 }
  previous = try bench.table.pane_at(bench.previous_cell())
  if pane.follows(previous, bench.axis.other()) { 1 } else { none }
}

// Whether another run passes through the cursor.
fn is_crossed(bench: Bench) -> Bool { not is_alone(bench.table, bench.cursor, bench.axis.other()) }

spec fn is_loose(table: Table, id: Int, letter: u8) -> Bool {
  table.panes.get(id)?.letter == letter and table.place_of(id) is none
}
