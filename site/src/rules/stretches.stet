// Finds the player's correct runs. A run is correct if its letters, and their positions in the
// word, match a stretch of one of the original's words, whichever panes it uses.
import ./correct { may_displace, is_correct, is_part_of, reads_as }
import ./grid { Axis, Cell, origin }
import ./pane { Pane }
import ./pieces { Move }
import ./runs { Run, all_runs, lies_on }
import ./table { Table }

// A correct run, and a move to each place that it could have in the original. "ST" might begin
// either STAR or STONE. Every move is from the origin, so moves that do the same are equal.
pub data Stretch { run: Run, cells: List<Cell>, moves: List<Move> }

pub spec fn Stretch.is_sound(self, words: [Run]) -> Bool {
  @run.panes.size >= 2
    and @run.has_cells(@cells)
    and not @moves.is_empty()
    and every move in @moves {
      any word in words { is_move_into(move, @run, word) }
    }
}

// The move takes the run to a stretch of the word that it reads as.
pub spec fn is_move_into(move: Move, run: Run, word: Run) -> Bool {
  any from in 0..word.panes.size {
    reads_as(run.panes, word, from) and leads_to(move, run, word, from)
  }
}

pub spec fn leads_to(move: Move, run: Run, word: Run, from: Int) -> Bool {
  move.is_turned == (run.axis != word.axis)
    and move.image(run.start) is some(place)
    and word.start.along(word.axis, from) == place
}

// Each correct part of `low..high` in the line is found, or gives way to one that is.
pub spec fn are_all_found(found: [Stretch], line: Run, low: Int, high: Int, words: [Run]) -> Bool {
  every from in max(low, 0)..high {
    every to in from..=min(high, line.panes.size) {
      if is_correct(line.panes[from..to], words) {
        any stretch in found { may_displace(stretch.run, line, from, to) }
      }
    }
  }
}

// A line that's wrong as a whole may still have correct parts.
pub fn find_stretches(table: Table, original: Table) -> List<Stretch> {
  claim every stretch in result {
    lies_on(table, stretch.run) and stretch.is_sound(all_runs(original))
  }

  claim every line in all_runs(table) {
    are_all_found(result, line, 0, line.panes.size, all_runs(original))
  }

  words = all_runs(original)
  lines = all_runs(table)
  var found = List<Stretch>()
  for k, line in lines {
    invariant every stretch in found { lies_on(table, stretch.run) and stretch.is_sound(words) }
    invariant every done in lines[..k] { are_all_found(found, done, 0, done.panes.size, words) }

    found.append(stretches_in(line, 0, line.panes.size, words))
  }

  found
}

// The longest correct part of `low..high` in the line, and then those on either side of it.
fn stretches_in(line: Run, low: Int, high: Int, words: [Run]) -> List<Stretch> {
  proved require 0 <= low <= high <= line.panes.size
  claim every stretch in result { is_part_of(line, stretch.run) and stretch.is_sound(words) }
  claim are_all_found(result, line, low, high, words)

  (from, stretch) = longest_stretch(line, low, high, words) else return []
  to = from + stretch.cells.size
  [stretch] + stretches_in(line, low, from, words) + stretches_in(line, to, high, words)
}

// The first of the longest, and where in the line it starts.
fn longest_stretch(line: Run, low: Int, high: Int, words: [Run]) -> (Int, Stretch)? {
  proved require 0 <= low <= high <= line.panes.size
  claim if result is some((from, stretch)) {
    low <= from
      and from + stretch.cells.size <= high
      and line.start.along(line.axis, from) == stretch.run.start
      and is_part_of(line, stretch.run)
      and stretch.is_sound(words)
      and has_none_over(stretch.cells.size, line, low, high, words)
  } else {
    has_none_over(1, line, low, high, words)
  }

  for size in reverse 2..high - low + 1 {
    invariant has_none_over(size - 1, line, low, high, words)

    for from in low..high - size + 1 {
      run = part_of(line, from, from + size)
      moves = moves_for(run, words)
      if not moves.is_empty() { return (from, Stretch { cells: run.cells(), run, moves }) }
    }
  }

  none
}

spec fn has_none_over(size: Int, line: Run, low: Int, high: Int, words: [Run]) -> Bool {
  every from in max(low, 0)..high {
    every to in from..=min(high, line.panes.size) {
      to - from <= size or not is_correct(line.panes[from..to], words)
    }
  }
}

fn part_of(line: Run, from: Int, to: Int) -> Run {
  Run {
    start: line.start.step(line.axis, count: from),
    axis: line.axis,
    panes: line.panes[from..to],
  }
}

fn moves_for(run: Run, words: [Run]) -> List<Move> {
  proved require run.panes.size >= 2
  claim result.is_empty() == not is_correct(run.panes, words)
  claim every move in result {
    any word in words { is_move_into(move, run, word) }
  }

  var moves = List<Move>()
  for word in words { moves.append(moves_into(run, word)) }
  moves
}

fn moves_into(run: Run, word: Run) -> List<Move> {
  proved require run.panes.size >= 2
  claim result.is_empty()
    == every from in 0..word.panes.size { not reads_as(run.panes, word, from) }
  claim every move in result { is_move_into(move, run, word) }

  var moves = List<Move>()
  for from in 0..word.panes.size - run.panes.size + 1 {
    if not spells(run.panes, word, from) { continue }
    move = Move {
      from: run.start,
      to: word.start.step(word.axis, count: from),
      is_turned: run.axis != word.axis,
    }

    moves.push(Move { ..move, from: origin, to: move.of(origin) })
  }

  moves
}

// Either of a crossing's numbers will do.
fn spells(panes: [Pane], word: Run, from: Int) -> Bool {
  proved require 0 <= from and from + panes.size <= word.panes.size
  claim result == reads_as(panes, word, from)

  for k, pane in panes {
    if pane.letter != word.panes[from + k].letter { return false }
    if not Axis.all.any(axis => pane.number(axis) == from + k + 1) { return false }
  }

  true
}
