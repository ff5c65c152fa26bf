// The trial table on which a key's exchanges are worked out, and what they mustn't spoil there.
part of typing

// The `table` is a copy with the typed letter at the cursor. Its pane there only holds the place,
// since exchanges keep every square's letter, and it may not suit. The `options` keep the other
// runs counting up, and the `crossings` are the squares that have to keep a crossing pane.
data Trial { table: Table, typed: TypedRun?, options: List<Options>, crossings: List<Cell> }

// This is none if the window has no such letter to spare.
fn Trial.of(bench: Bench, letter: u8) -> Trial? {
  claim if result is some(trial) {
    trial.table.panes == bench.table.panes
      and trial.table.pane_at(bench.cursor)?.letter == letter
      and every cell: Cell {
        cell == bench.cursor or trial.table.laid.get(cell) == bench.table.laid.get(cell)
      }
  }

  claim if result is some(trial) {
    every line in all_runs(bench.table) {
      is_written_over(bench, letter, line) or protects(trial.options, bench.table, line)
    }
  }

  var table = copy bench.table, kept = copy bench.table
  if table.pane_at(bench.cursor)?.letter != letter {
    table.lay(try spare_panes(bench, letter).first(), bench.cursor)
    kept.lift(bench.cursor)
  }

  // Lifting the pane that's written over leaves every other line as it was.
  prove every line in all_runs(bench.table) {
    is_written_over(bench, letter, line)
      or (is_line(kept, line) and if counts_up(bench.table, line) { counts_up(kept, line) })
  }

  joints =
    kept.laid.filter((cell, id) => kept.panes[id].is_crossing() and kept.is_in_two_runs(cell))
  typed = run_being_typed(bench)
  options = options_on(kept, typed?.cells else [], bench.axis)
  Trial { table, typed, options, crossings: joints.keys() }
}

// A single pane keeps both its numbers, and a whole word is the last run to give up its own.
fn options_on(table: Table, typed: [Cell], typed_axis: Axis) -> List<Options> {
  claim every line in all_runs(table) { protects(result, table, line) }

  singles = table.laid.keys()
    .filter(cell => Axis.all.all(axis => table.is_alone(cell, axis)) and not typed.has(cell))
  as_they_are = singles.flat_map(cell => Axis.all.map(axis => as_it_is(table, cell, axis)))
  lines =
    all_runs(table).sorted_by(it => (it.reading() != :word, it.start.y, it.start.x, Int(it.axis)))
  [Options { schemes: [as_they_are] }]
    + lines.map(line => options_for(table, line, if line.axis == typed_axis { typed } else { [] }))
}

// A run keeps its numbers, unless each of its panes is being `typed` or is in another run. Words
// that lie side by side make such a run by chance, and it may turn out to start anywhere in a word.
fn options_for(table: Table, line: Run, typed: [Cell]) -> Options {
  claim if is_line(table, line) and counts_up(table, line) { are_counts(result.schemes, line) }

  cells = line.cells()
  settled = cells.filter(cell => not typed.has(cell) and not table.is_in_two_runs(cell))
  numbering = if line.first_break(line.axis) is none { line.axis } else { line.axis.other() }
  if line.first_break(numbering) is not none {
    prove if is_line(table, line) {
      not counts_along(table, line, :across) and not counts_along(table, line, :down)
    }

    return Options { schemes: [settled.map(cell => as_it_is(table, cell, line.axis))] }
  }

  var schemes: List<Scheme> = [counting(cells, numbering, line.panes[0].number(numbering))]
  if settled.is_empty() {
    schemes.append(counting_schemes(table, line, line.axis))
    if typed.has(line.start) {
      schemes.append(counting_schemes(table, line, line.axis.other()))
    }
  }

  Options { schemes: Set.of(schemes).into_list() }
}

fn as_it_is(table: Table, cell: Cell, numbering: Axis) -> Need {
  Need { cell, numbering, number: table.panes[table.laid[cell]].number(numbering) }
}

fn counting(cells: [Cell], numbering: Axis, first_number: Int) -> Scheme {
  List.filled_by(cells.size, k => Need { cell: cells[k], numbering, number: first_number + k })
}

// From each number that the line's first letter could have.
fn counting_schemes(table: Table, line: Run, numbering: Axis) -> List<Scheme> {
  claim are_counts(result, line)

  alike = table.panes.filter(pane => pane.letter == line.panes[0].letter)
  numbers = Set.of(alike.map(pane => pane.number(numbering))).into_list()
  numbers.map(first_number => counting(line.cells(), numbering, first_number))
}
