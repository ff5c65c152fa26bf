// What's kept of a window between visits, whether it's a subject's or one of the player's own.
import json { Json }
import ./designer { design, early_design }
import ./drawing { Drawing }
import ./finish { is_finished }
import ./grid { Cell }
import ./puzzle { Puzzle }
import ./table { Table }
import ./themes { Theme }

pub data Laid is Json { pane: Int, x: i32, y: i32 }

pub data Record is Json {
  // Which of its subject's designs this is. One of the player's own has no others.
  edition: u32 = 0,
  // The original's rows are kept, so that a change to the designer can't spoil a game that's begun.
  original: Text = "",
  laid: List<Laid> = [],
  hints: u32 = 0,
  // The rows of the window that the player last finished, which hangs in the chapel.
  restored: Text? = none,
}

// Makes a subject's puzzle and table again. If it's new or damaged, its edition starts afresh.
pub fn Record.resume(self, theme: Theme) -> (Puzzle, Table) {
  claim result.1.panes == result.0.original.panes

  if Puzzle.of(Drawing.read(@original)) is some(puzzle)
      and table_from(puzzle, @laid) is some(table) {
    return (puzzle, table)
  }

  puzzle = early_design(theme, @edition)
  (puzzle, puzzle.bare_table())
}

// The table of one of the player's own windows, whose puzzle is known without its record.
pub fn Record.table_for(self, puzzle: Puzzle) -> Table {
  claim result.panes == puzzle.original.panes

  table_from(puzzle, @laid) else puzzle.bare_table()
}

fn table_from(puzzle: Puzzle, laid: [Laid]) -> Table? {
  var table = puzzle.bare_table()
  for one in laid {
    if not (0 <= one.pane < table.panes.size) { return none }
    table.lay(one.pane, Cell { x: one.x, y: one.y })
  }

  table
}

pub fn Record.update(edit self, puzzle: Puzzle, table: Table, hints: u32) {
  // Only a finished window is hung in the chapel.
  claim is_finished(table) or @restored == old @restored

  @original = puzzle.rows()
  @laid = table.laid.map((cell, pane) => Laid { pane, x: i32(cell.x), y: i32(cell.y) })
  @hints = hints
  if is_finished(table) { @restored = Drawing.of(table).rows() }
}

// A new window on the same subject. The finished one stays in the chapel meanwhile. An edition that
// repeats its words is skipped.
pub fn Record.next_edition(self, theme: Theme) -> Record {
  claim result.resume(theme).0.words() != @resume(theme).0.words()
  claim result.restored == @restored

  words = @resume(theme).0.words()
  var next = Record { edition: @edition, restored: @restored }
  loop {
    next.edition = next.edition +% 1
    next.original = design(theme, next.edition).rows()
    if next.resume(theme).0.words() != words { return next }
  }
}
