// Plays with drawn windows. The claims in pieces.stet and bench.stet say what a move does to the
// piece that it's given, so these check which piece that is, where the cursor goes, and that the
// moves which a player needs are allowed.
import random
import ./bench { Bench }
import ./designer { design }
import ./generators { Step, odd_window, pick, take_step }
import ./grid { Axis, Cell }
import ./helpers { rows_of }
import ./pane { Pane }
import ./pieces { Move, piece_at }
import ./runs { Run, all_runs, run_through, words_made }
import ./table { Table }
import ./themes { Theme }
import ./typing { type_letter }

// The plain way to find a piece: keep adding both panes of any pair whose numbers follow on.
fn plain_piece(table: Table, start: Cell) -> Set<Cell> {
  var piece = Set.of([start])
  for _ in table.panes {
    for cell, id in table.laid {
      for next in [Cell { x: cell.x + 1, y: cell.y }, Cell { x: cell.x, y: cell.y + 1 }] {
        (first, second) = (table.panes[id], table.pane_at(next) else continue)
        follows = Axis.all.any(axis => second.number(axis) == first.number(axis) + 1)
        if follows and (piece.has(cell) or piece.has(next)) { piece.extend([cell, next]) }
      }
    }
  }

  piece
}

// The panes under the cursor and just behind it.
fn at_cursor(bench: Bench) -> List<Int?> {
  [bench.cursor, bench.previous_cell()].map(cell => bench.table.laid.get(cell).map(id => copy id))
}

test "after any steps, a piece is just the panes that follow on, and the cursor turns with its piece" (
  theme: Theme,
  steps: List<Step>,
) {
  set_time_limit(120s)
  var bench = Bench { table: design(theme, 0).bare_table() }
  for step in steps {
    held = at_cursor(bench)
    take_step(edit bench, step)
    if step is :turn and held.find_where(id => id is not none) is some(k) {
      // A cursor that was just past the piece gives way if another pane is there now.
      cell = bench.table.place_of(held[k] else panic("it was found")) else panic("it's still laid")
      is_past = k == 1 and not bench.table.laid.has(cell.step(bench.axis))
      expect at_cursor(bench)[if is_past { 1 } else { 0 }] == held[k]
    }
  }

  for cell, _ in bench.table.laid {
    expect Set.of(piece_at(bench.table, cell)) == plain_piece(bench.table, cell)
  }
}

test "a word that's typed or tapped after Enter neither covers nor touches earlier glass" (
  theme: Theme?,
  steps: List<Step>,
  seed: u16,
) {
  set_time_limit(120s)
  var rng = random.new(seed)
  puzzle = theme.map(it => design(it, seed)) else odd_window(edit rng)
  var bench = Bench { table: puzzle.bare_table() }
  for step in steps { take_step(edit bench, step) }
  var words = all_runs(puzzle.original)
  rng.shuffle(edit words)
  for word in words {
    before = copy bench.table
    bench.start_new_run(copy bench.axis)
    is_typed = rng.chance(0.5)
    for pane in word.panes {
      if is_typed {
        _ = type_letter(edit bench, pane.letter)
      } else {
        bench.lay(bench.table.loose().first_where(id => bench.table.panes[id] == pane) else break)
      }
    }

    expect before.laid.all(
      (cell, id) => bench.table.pane_at(cell)?.letter == before.panes[id].letter
    )
    added = bench.table.laid.keys().filter(cell => not before.laid.has(cell))
    expect not added.any(cell => cell.neighbors().any(next => before.laid.has(next)))
  }
}

test "a whole window slides as one, turns as one, and turns back, by any of its panes" (
  theme: Theme,
  edition: u16,
  pane: u8,
  axis: Axis,
) {
  set_time_limit(120s)
  original = design(theme, edition).original
  cursor = pick(original.laid.keys(), pane) else panic("a window has panes")
  var bench = Bench { table: copy original, cursor }
  bench.turn()
  expect all_runs(bench.table).map(run => (run.text(), Int(run.axis.other()))).sorted()
    == all_runs(original).map(run => (run.text(), Int(run.axis))).sorted()
  bench.turn()
  expect bench == Bench { table: copy original, cursor }

  bench.slide(axis, 1)
  expect bench.cursor == cursor.step(axis)
  expect original.laid.all((cell, id) => bench.table.laid.get(cell.step(axis)) == id)
}

fn lay_word(edit table: Table, word: Run, original: Table, shift: Cell) {
  for cell in word.cells() { table.lay(original.laid[cell], cell.plus(shift)) }
}

type Position = Int where 1 <= it <= 8

// A pane that does for the crossing along the axis. It's plain, unless it has a second number.
fn stand_in(crossing: Pane, axis: Axis, second: Position?) -> Pane {
  own = crossing.number(axis)
  other = second else return Pane { ..crossing, numbers: :single(own) }
  Pane {
    ..crossing,
    numbers: if axis == :across { :crossing(own, other) } else { :crossing(other, own) },
  }
}

fn loose_panes(table: Table) -> List<Text> {
  table.loose().map(id => table.panes[id].label()).sorted()
}

test "two words join at any crossing, whatever stands in for it in one, and whichever is moved" (
  theme: Theme,
  edition: u16,
  axis: Axis,
  second: Position?,
) {
  set_time_limit(120s)
  original = design(theme, edition).original
  for cell, id in original.laid.filter((_, it) => original.panes[it].is_crossing()) {
    (crossing, far) = (original.panes[id], Cell { x: 40, y: 40 })
    (word, other) = (run_through(original, cell, axis), run_through(original, cell, axis.other()))
    spare = stand_in(crossing, axis, second)
    var table = Table(original.panes + [spare])
    lay_word(edit table, word, original, far)
    lay_word(edit table, other, original, grid.origin)
    table.lay(original.panes.size, cell.plus(far))

    for (from, to) in [(cell, cell.plus(far)), (cell.plus(far), cell)] {
      var bench = Bench { table: copy table }
      bench.drop_piece(piece_at(table, from), Move { from, to })
      expect words_made(bench.table).map(run => run.text()).sorted()
        == [word.text(), other.text()].sorted()
      expect bench.table.pane_at(to) == crossing
      expect loose_panes(bench.table) == (loose_panes(table) + [spare.label()]).sorted()
    }
  }
}

test "any word joins the rest of its window at all its crossings, though they're all in the rack" (
  theme: Theme,
  edition: u16,
) {
  set_time_limit(120s)
  (original, far) = (design(theme, edition).original, Cell { x: 40, y: 40 })
  for word in all_runs(original) {
    joints = word.cells().filter(cell => original.panes[original.laid[cell]].is_crossing())
    spares = joints.flat_map(cell => {
      crossing = original.panes[original.laid[cell]]
      [
        (cell, stand_in(crossing, word.axis.other(), none)),
        (cell.plus(far), stand_in(crossing, word.axis, none)),
      ]
    })

    var table = Table(original.panes + spares.map(spare => spare.1))
    for cell, id in original.laid { table.lay(id, cell) }
    lay_word(edit table, word, original, far)
    for k, (cell, _) in spares { table.lay(original.panes.size + k, cell) }

    move = Move { from: word.start.plus(far), to: word.start }
    var bench = Bench { table: copy table }
    bench.drop_piece(piece_at(table, move.from), move)
    expect rows_of(bench.table) == rows_of(original)
  }
}
