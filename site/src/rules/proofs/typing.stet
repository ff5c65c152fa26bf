// The words that `type_letter` and its stages use in their claims, and the lemmas that link them.
part of typing

spec fn is_written_over(bench: Bench, letter: u8, line: Run) -> Bool {
  line.passes_through(bench.cursor) and bench.table.pane_at(bench.cursor)?.letter != letter
}

spec fn still_counts(before: Table, after: Table, line: Run) -> Bool {
  not counts_up(before, line) or counts_up(after, line)
}

// The panes in the line's cells count up, as they lie or after one Turn.
spec fn counts_up(table: Table, line: Run) -> Bool {
  any numbering: Axis { counts_along(table, line, numbering) }
}

spec fn counts_along(table: Table, line: Run, numbering: Axis) -> Bool {
  table.pane_at(line.start) is some(first) and every k in 0..line.panes.size {
    table.pane_along(line.start, line.axis, k) is some(pane)
      and pane.number(numbering) == first.number(numbering) + k
  }
}

spec fn Trial.allows(self, table: Table) -> Bool {
  has_same_letters(@table, table) and meets_each(table, @options)
}

// If the line counts up, then one of the options has it count up in every scheme.
spec fn protects(options: [Options], table: Table, line: Run) -> Bool {
  not counts_up(table, line) or any it in options { are_counts(it.schemes, line) }
}

spec fn are_counts(schemes: [Scheme], line: Run) -> Bool {
  every scheme in schemes {
    scheme.size == line.panes.size and every k, need in scheme {
      line.start.along(line.axis, k) == need.cell
        and need.numbering == scheme[0].numbering
        and need.number == scheme[0].number + k
    }
  }
}

proof fn protected_lines_count(before: Table, after: Table, options: [Options]) {
  require meets_each(after, options) and every cell, _ in before.laid { after.laid.has(cell) }
  claim every line in all_runs(before) {
    if protects(options, before, line) { still_counts(before, after, line) }
  }

  prove every line in all_runs(before) {
    if protects(options, before, line) { still_counts(before, after, line) }
  } by {
    if protects(options, before, line) { goes_on_counting(before, after, options, line) }
  }
}

// Whichever scheme was chosen for a protected line, it has the line count up.
proof fn goes_on_counting(before: Table, after: Table, options: [Options], line: Run) {
  require protects(options, before, line) and meets_each(after, options) and line.panes.size >= 2
  require every cell, _ in before.laid { after.laid.has(cell) }
  claim still_counts(before, after, line)
}

spec fn is_loose(table: Table, id: Int, letter: u8) -> Bool {
  table.panes.get(id)?.letter == letter and table.place_of(id) is none
}
