// The lemmas behind `lines_are_words`.
part of finish

proof fn pane_is_in_line(table: Table, run: Run, k: Int) {
  require is_finished(table) and is_line(table, run) and 0 <= k < run.panes.size
  claim is_word(run.letters()) and run.panes[k].number(run.axis) == k + 1

  if run.start.along(run.axis, k) is some(cell) {
    position = run.panes[k].number(run.axis)
    beside = if k == 0 { 1 } else { -1 }
    prove table.pane_along(run.start, run.axis, k + beside) is not none
    prove is_satisfied(table, cell, run.panes[k])
    prove every word: List<u8> {
      if reads(table, cell, run.axis, position, word) {
        position == k + 1 and word == run.letters()
      }
    } by {
      reads_as_line(table, run, k, cell, position, word)
    }
  }
}

// A word and a line that share a cell both stop at the same empty cells.
proof fn reads_as_line(table: Table, run: Run, k: Int, cell: Cell, position: Int, word: [u8]) {
  require is_line(table, run) and 0 <= k < run.panes.size
  require run.start.along(run.axis, k) == cell and reads(table, cell, run.axis, position, word)
  claim position == k + 1 and word == run.letters()

  (start, axis, size) = (run.start, run.axis, run.panes.size)
  prove every j in -1..=size {
    letter_at(table, cell, axis, j - k) == table.pane_along(start, axis, j)?.letter
  }
}
