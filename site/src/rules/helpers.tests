// Tests write a table as rows of marks. "A2" is an A numbered 2, "T31" is a crossing that's 3
// across and 1 down, and "." is an empty cell.
import ./grid { Bounds, Cell }
import ./pane { Pane }
import ./table { Table }

pub fn pane(mark: Str) -> Pane {
  number = Int(mark[1] - '0')
  if mark.size == 2 { return Pane { letter: mark[0], numbers: :single(number) } }
  Pane { letter: mark[0], numbers: :crossing(number, Int(mark[2] - '0')) }
}

pub fn mark_of(pane: Pane) -> Text {
  match pane.numbers {
    :single(number) => "{Char(pane.letter)}{number}"
    :crossing(across, down) => "{Char(pane.letter)}{across}{down}"
  }
}

fn marks_in(rows: [Str]) -> List<(Cell, Pane)> {
  var marks = List<(Cell, Pane)>()
  for y, row in rows {
    for x, mark in row.words().list() {
      if mark != "." { marks.push((Cell { x, y }, pane(mark))) }
    }
  }

  marks
}

// A table with just these panes laid, and the `loose` ones in its rack.
pub fn table_of(rows: [Str], loose: Str = "") -> Table {
  laid_out(marks_in(rows).map(mark => mark.1) + loose.words().list().map(pane), rows)
}

// A table that has these panes, some of which are laid as the rows show.
pub fn laid_out(panes: [Pane], rows: [Str]) -> Table {
  var table = Table(panes)
  for (cell, wanted) in marks_in(rows) {
    id = table.loose().first_where(it => panes[it] == wanted) else panic("that pane isn't loose")
    table.lay(id, cell)
  }

  table
}

// The rows that show what's laid, from its top left corner.
pub fn rows_of(table: Table) -> List<Text> {
  bounds = Bounds.around(table.laid.keys())
  List.filled_by(bounds.height(), y => {
    cells = List.filled_by(bounds.width(), x => bounds.first.plus(Cell { x, y }))
    cells.map(cell => table.pane_at(cell).map(mark_of) else ".").join(" ")
  })
}
