// Tests write a table as rows of marks. "A2" is an A numbered 2, "T31" is a crossing that's 3
// across and 1 down, and "." is an empty cell.
import ./bench { Bench }
import ./drawing { Drawing }
import ./grid { Bounds, Cell }
import ./joins { dropped }
import ./pane { Pane }
import ./pieces { Move, piece_at }
import ./puzzle { Puzzle }
import ./table { Table }

// The first window of The Orchard.
pub const orchard = "..P/BEE/U.A/D.R"

// These have as many letters as a window may.
pub const longest_words = "fortresses princesses sandwiches symphonies tapestries umbrellas crown"

pub fn puzzle_of(rows: Str) -> Puzzle { Puzzle.of(Drawing.read(rows)) else panic("not a window") }

pub fn pane(mark: Str) -> Pane {
  number = Int(mark[1] - '0')
  if mark.size == 2 { return Pane { letter: mark[0], numbers: :single(number) } }
  Pane { letter: mark[0], numbers: :crossing(number, Int(mark[2] - '0')) }
}

pub fn mark_of(pane: Pane) -> Text {
  match pane.numbers {
    :single(number) => "{Char(pane.letter)}{number}"
    :crossing(across, down) => "{Char(pane.letter)}{across}{down}"
  }
}

fn marks_in(rows: [Str]) -> List<(Cell, Pane)> {
  var marks = List<(Cell, Pane)>()
  for y, row in rows {
    for x, mark in row.words().list() {
      if mark != "." { marks.push((Cell { x, y }, pane(mark))) }
    }
  }

  marks
}

// A table with just these panes laid, and the `loose` ones in its rack.
pub fn table_of(rows: [Str], loose: Str = "") -> Table {
  laid_out(marks_in(rows).map(mark => mark.1) + loose.words().list().map(pane), rows)
}

// A table that has these panes, some of which are laid as the rows show.
pub fn laid_out(panes: [Pane], rows: [Str]) -> Table {
  var table = Table(panes)
  for (cell, wanted) in marks_in(rows) { table.lay(loose_id(table, wanted), cell) }

  table
}

fn loose_id(table: Table, wanted: Pane) -> Int {
  table.loose().first_where(id => table.panes[id] == wanted) else panic("that pane isn't loose")
}

// Taps the panes with these marks in the rack.
pub fn tap(edit bench: Bench, marks: Str) {
  for mark in marks.words() { bench.lay(loose_id(bench.table, pane(mark))) }
}

// The rows that show what's laid, from its top left corner.
pub fn rows_of(table: Table) -> List<Text> {
  bounds = Bounds.around(table.laid.keys())
  List.filled_by(bounds.height(), y => {
    cells = List.filled_by(bounds.width(), x => bounds.first.plus(Cell { x, y }))
    cells.map(cell => table.pane_at(cell).map(mark_of) else ".").join(" ")
  })
}

// Drags the piece at one cell to another, and gives the table's rows and then its rack.
pub fn drop(table: Table, from: (Int, Int), to: (Int, Int)) -> (List<Text>, Text) {
  move = Move { from: Cell { x: from.0, y: from.1 }, to: Cell { x: to.0, y: to.1 } }
  after = dropped(table, piece_at(table, move.from), move)
  (rows_of(after), after.loose().map(id => mark_of(after.panes[id])).sorted().join(" "))
}
