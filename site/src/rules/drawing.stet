// A window's letters without their numbers, which follow from where the letters are.
import ./grid { Axis, Bounds, Cell }
import ./pane { Pane }
import ./table { Table }

pub data Drawing { letters: Map<Cell, u8> = Map() }

// Reads rows such as "CAT/..O/..P", where anything but a capital is an empty cell.
pub fn Drawing.read(text: Str) -> Drawing {
  var drawing = Drawing {}
  for y, row in text.split('/').list() {
    for x, letter in row.bytes {
      if letter is 'A'..='Z' { drawing.letters[Cell { x, y }] = letter }
    }
  }

  drawing
}

pub fn Drawing.of(table: Table) -> Drawing {
  Drawing { letters: Map.of_pairs(table.laid.map((cell, id) => (cell, table.panes[id].letter))) }
}

pub fn Drawing.bounds(self) -> Bounds { Bounds.around(@letters.keys()) }

pub fn Drawing.rows(self) -> Text {
  bounds = @bounds()
  var text = ""
  for y in bounds.first.y..=bounds.last.y {
    if y > bounds.first.y { text.add("/") }
    for x in bounds.first.x..=bounds.last.x {
      text.add("{Char(@letters.get(Cell { x, y }) else '.')}")
    }
  }

  text
}

// Cuts a pane for each letter, and lays it in its place. The panes are listed in the order of their
// marks, so that the list gives away nothing about the window.
pub fn Drawing.cut(self) -> Table {
  var cuts = @letters.map((cell, letter) => (cell, @cut_pane(cell, letter)))
  cuts.sort_by(
    ((_, pane)) => (pane.is_crossing(), pane.number(:across), pane.number(:down), pane.letter)
  )
  var table = Table(cuts.map(((_, pane)) => pane))
  for id, (cell, _) in cuts { table.lay(id, cell) }
  table
}

fn Drawing.cut_pane(self, cell: Cell, letter: u8) -> Pane {
  (across, down) = (@position(cell, :across), @position(cell, :down))
  is_crossing = @has_neighbor(cell, :across) and @has_neighbor(cell, :down)
  Pane {
    letter,
    numbers: if is_crossing { :crossing(across, down) } else { :single(max(across, down)) },
  }
}

fn Drawing.position(self, cell: Cell, axis: Axis) -> Int {
  var position = 1
  while @letters.has(cell.step(axis, count: -position)) { position += 1 }
  position
}

pub fn Drawing.has_neighbor(self, cell: Cell, axis: Axis) -> Bool {
  @letters.has(cell.step(axis)) or @letters.has(cell.step(axis, count: -1))
}
