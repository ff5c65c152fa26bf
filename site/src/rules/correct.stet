// What a correct run is, and what it is to keep one, in README.md's words. These are only for
// claims, and `words` is always the original's.
import ./grid { Axis, Cell }
import ./pane { Pane }
import ./runs { Run }
import ./table { Table }

// The panes have the letters of a stretch of the word, and a number for each one's position there.
pub spec fn reads_as(panes: [Pane], word: Run, from: Int) -> Bool {
  0 <= from and from + panes.size <= word.panes.size and every k, pane in panes {
    pane.letter == word.panes[from + k].letter
      and (pane.number(:across) == from + k + 1 or pane.number(:down) == from + k + 1)
  }
}

pub spec fn is_correct(panes: [Pane], words: [Run]) -> Bool {
  panes.size >= 2 and any word in words {
    any from in 0..word.panes.size { reads_as(panes, word, from) }
  }
}

// The table has the run in one line, either as it was, or with the panes and the direction that a
// stretch which it reads as had in the original.
pub spec fn still_reads(table: Table, run: Run, words: [Run]) -> Bool {
  has_row(table, run.axis, run.panes) or any word in words {
    any from in 0..word.panes.size {
      reads_as(run.panes, word, from)
        and has_row(table, word.axis, word.panes[from..from + run.panes.size])
    }
  }
}

pub spec fn has_row(table: Table, axis: Axis, panes: [Pane]) -> Bool {
  any start: Cell {
    every k, pane in panes { table.pane_along(start, axis, k) == pane }
  }
}

// A correct line still reads, and so do the correct parts of a wrong one.
pub spec fn keeps_line(table: Table, line: Run, words: [Run]) -> Bool {
  (if is_correct(line.panes, words) { still_reads(table, line, words) })
    and keeps_parts(table, line, words)
}

// Each correct part of the line still reads, or gave way to another that does.
spec fn keeps_parts(table: Table, line: Run, words: [Run]) -> Bool {
  every from in 0..line.panes.size {
    every to in from..=line.panes.size {
      if is_correct(line.panes[from..to], words) {
        any run: Run {
          may_displace(run, line, from, to)
            and is_correct(run.panes, words)
            and still_reads(table, run, words)
        }
      }
    }
  }
}

// The run is a part of the line that has one of the panes in `from..to`, and is at least as long.
pub spec fn may_displace(run: Run, line: Run, from: Int, to: Int) -> Bool {
  at = offset_in(line, run)
  is_part_of(line, run) and at < to and from < at + run.panes.size and run.panes.size >= to - from
}

pub spec fn is_part_of(line: Run, run: Run) -> Bool {
  at = offset_in(line, run)
  run.axis == line.axis
    and line.start.along(line.axis, at) == run.start
    and 0 <= at
    and at + run.panes.size <= line.panes.size
    and run.panes == line.panes[at..at + run.panes.size]
}

spec fn offset_in(line: Run, run: Run) -> Int {
  if line.axis == :across { run.start.x - line.start.x } else { run.start.y - line.start.y }
}
