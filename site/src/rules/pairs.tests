// Lays one word across another at every letter that they share, and compares what happens with a
// model that tries each of the window's panes there.
import ./bench { Bench }
import ./designer { design }
import ./grid { Axis, Cell }
import ./joins { DropRefusal }
import ./pane { Pane }
import ./pieces { Move }
import ./runs { Run, all_runs, run_through }
import ./table { Table }
import ./themes { Theme }
import ./typing { type_letter }

// A run, and which of its panes meets the other run.
data Side { run: Run, at: Int }

fn Side.cell(self) -> Cell { @run.start.step(@run.axis, count: @at) }

fn Side.panes_with(self, pane: Pane) -> List<Pane> {
  var panes = copy @run.panes
  panes[@at] = pane
  panes
}

fn suits(pane: Pane, sides: [Side], is_turned: Bool) -> Bool {
  pane.is_crossing() and sides.all(side => {
    axis = if is_turned { side.run.axis.other() } else { side.run.axis }
    numbers = side.panes_with(pane).map(it => it.number(axis))
    pane.letter == side.run.panes[side.at].letter
      and numbers == List.filled_by(numbers.size, k => numbers[0] + k)
  })
}

// The first of the panes that suits the runs as they lie, or else the first that does once turned.
fn first_to_suit(panes: [Pane], sides: [Side]) -> Pane? {
  [false, true].flat_map(is_turned => panes.filter(pane => suits(pane, sides, is_turned))).first()
}

fn labels(panes: [Pane]) -> List<Text> { panes.map(pane => pane.label()).sorted() }

fn rack(table: Table) -> List<Pane> { table.loose().map(id => table.panes[id]) }

fn check_drop(table: Table, held: Side, lying: Side) {
  sides = [held, lying]
  met = sides.map(side => side.run.panes[side.at])
  var bench = Bench { table }
  move = Move { from: held.cell(), to: lying.cell() }
  crossing = first_to_suit(met, sides) else first_to_suit(rack(table), sides) else {
    refusal: DropRefusal = match first_to_suit(table.panes, sides) {
      some(pane) => :crossing_elsewhere(pane.letter)
      none => :no_crossing
    }

    expect bench.drop_piece(held.run.cells(), move) fails refusal
    expect bench == Bench { table }
    return
  }

  bench.drop_piece(held.run.cells(), move)
  for side in sides {
    expect run_through(bench.table, lying.cell(), side.run.axis).panes == side.panes_with(crossing)
  }

  expect labels(rack(bench.table) + [crossing]) == labels(rack(table) + met)
}

fn check_drops(table: Table, first: Run, second: Run) {
  for i, one in first.panes {
    for j, other in second.panes {
      if one.letter != other.letter { continue }
      check_drop(table, Side { run: first, at: i }, Side { run: second, at: j })
      check_drop(table, Side { run: second, at: j }, Side { run: first, at: i })
    }
  }
}

// Types as much of the word as the rack allows.
fn type_run(edit table: Table, word: Str, start: Cell, axis: Axis) {
  var bench = Bench { table, cursor: start, axis }
  for letter in word.bytes {
    if not type_letter(edit bench, letter) { break }
  }

  table = bench.table
}

test "two typed words join just where a crossing suits both, and with the right one" (
  theme: Theme,
  edition: u16,
  stray: u8?,
) {
  set_time_limit(120s)
  puzzle = design(theme, edition)
  var start = puzzle.bare_table()
  crossings = start.loose().filter(id => start.panes[id].is_crossing())
  if stray is some(k) {
    start.lay(crossings[Int(k) % crossings.size], Cell { x: -40, y: 0 })
  }

  words = puzzle.words().into_list()
  across = words[Int(edition) % words.size]
  for down in words {
    var table = copy start
    type_run(edit table, across, grid.origin, :across)
    type_run(edit table, down, Cell { x: 40, y: 0 }, :down)
    if all_runs(table) is [first, second] and first.axis != second.axis {
      check_drops(table, first, second)
    }
  }
}
