// A window that the player can choose in the chapel.
import ./collection { Kept }
import ./puzzle { Puzzle }
import ./records { Record }
import ./table { Table }
import ./themes { Theme }

pub type Choice = subject(Theme) | own(Kept)

pub fn Choice.theme(self) -> Theme? {
  if self is :subject(theme) { theme } else { none }
}

pub fn Choice.title(self) -> Text {
  match self {
    :subject(theme) => theme.title
    :own(kept) => kept.window.title
  }
}

pub fn Choice.word_count(self) -> Int {
  match self {
    :subject(theme) => theme.word_count
    :own(kept) => kept.window.puzzle.word_count()
  }
}

// Its puzzle, and the table as its record left it.
pub fn Choice.resume(self, record: Record) -> (Puzzle, Table) {
  claim result.1.panes == result.0.original.panes
  claim if self is :own(kept) { identical(result.0, kept.window.puzzle) }

  match self {
    :subject(theme) => record.resume(theme)
    :own(kept) => (kept.window.puzzle, record.table_for(kept.window.puzzle))
  }
}
