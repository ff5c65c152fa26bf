// Finds the player's correct runs. A run is correct if its letters, and their positions in the
// word, match a stretch of one of the original's words, whichever panes it uses.
import ./grid { Axis, Cell, origin }
import ./pane { Pane }
import ./pieces { Move }
import ./runs { Run, all_runs }
import ./table { Table }

// A correct run, and a move to each place that it could have in the original. "ST" might begin
// either STAR or STONE. Every move is from the origin, so moves that do the same are equal.
pub data Stretch { cells: List<Cell>, ways: List<Move> }

// A line that's wrong as a whole may still have correct parts.
pub fn find_stretches(table: Table, original: Table) -> List<Stretch> {
  words = all_runs(original)
  all_runs(table).flat_map(line => stretches_in(line, words))
}

// The line's longest correct part, and then those on either side of it.
fn stretches_in(line: Run, words: [Run]) -> List<Stretch> {
  for size in reverse 2..=line.panes.size {
    for from in 0..=line.panes.size - size {
      run = part_of(line, from, from + size)
      ways = words.flat_map(word => ways_into(run, word))
      if ways.is_empty() { continue }
      sides = [part_of(line, 0, from), part_of(line, from + size, line.panes.size)]
      return [Stretch { cells: run.cells(), ways }] + sides.flat_map(it => stretches_in(it, words))
    }
  }

  []
}

fn part_of(line: Run, from: Int, to: Int) -> Run {
  Run {
    start: line.start.step(line.axis, count: from),
    axis: line.axis,
    panes: line.panes[from..to],
  }
}

fn ways_into(run: Run, word: Run) -> List<Move> {
  var ways = List<Move>()
  for from in 0..=word.panes.size - run.panes.size {
    if not spells(run.panes, word, from) { continue }
    move = Move {
      from: run.start,
      to: word.start.step(word.axis, count: from),
      is_turned: run.axis != word.axis,
    }

    ways.push(Move { ..move, from: origin, to: move.of(origin) })
  }

  ways
}

// Either of a crossing's numbers will do.
fn spells(panes: [Pane], word: Run, from: Int) -> Bool {
  for k, pane in panes {
    if pane.letter != word.panes[from + k].letter { return false }
    if not Axis.all.any(axis => pane.number(axis) == from + k + 1) { return false }
  }

  true
}
