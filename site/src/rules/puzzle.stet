// A window that's been taken down.
import ./drawing { Drawing }
import ./finish { is_finished, lines_are_words }
import ./pane { Pane }
import ./runs { Run, all_runs, is_line }
import ./table { Table }
import ./words { is_word }

// Every puzzle can be solved, since its panes once made a finished window.
pub type Puzzle { pub readonly original: Table }
  claim is_finished(@original) and not @original.panes.is_empty()

// This is none unless the drawing is a connected crossword of built-in words.
pub fn Puzzle.of(drawing: Drawing) -> Puzzle? {
  original = drawing.cut()
  if original.panes.is_empty() or not is_finished(original) { return none }
  Puzzle { original }
}

// The light table before any pane is laid.
pub fn Puzzle.bare_table(self) -> Table {
  claim result.panes == @original.panes and result.laid.is_empty()

  Table(@original.panes)
}

// The original as text, such as "CAT/..O/..P".
pub fn Puzzle.rows(self) -> Text { Drawing.of(@original).rows() }

// Whether the table shows the old window, wherever on it that lies.
pub fn Puzzle.is_original(self, table: Table) -> Bool { Drawing.of(table).rows() == @rows() }

// The original's words.
pub fn Puzzle.words(self) -> Set<Text> {
  claim every word: Text {
    result.has(word) == any run: Run { is_line(@original, run) and run.letters() == word.bytes }
  }

  prove every run: Run {
    if is_line(@original, run) { is_word(run.letters()) }
  } by {
    lines_are_words(@original, run)
  }

  Set.of(all_runs(@original).map(run => run.text()))
}

// Each word starts at a 1, so every solution has this many words.
pub fn Puzzle.word_count(self) -> Int { @original.panes.sum(words_started) }

fn words_started(pane: Pane) -> Int {
  match pane.numbers {
    :single(number) => if number == 1 { 1 } else { 0 }
    :crossing(across, down) => [across, down].count(number => number == 1)
  }
}
