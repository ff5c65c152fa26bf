// Reads the table as it stands, to show the player what's sound so far. None of this knows the
// original window.
import ./grid { Axis, Cell }
import ./pane { Pane }
import ./table { Table }
import ./words { is_word }

// An unbroken line of panes, with an empty cell at either end.
pub data Run { start: Cell, axis: Axis, panes: List<Pane> }

// The table has these two panes or more in a row, and an empty cell at either end.
pub spec fn is_line(table: Table, run: Run) -> Bool {
  run.panes.size >= 2 and is_unbroken(table, run)
}

spec fn is_unbroken(table: Table, run: Run) -> Bool {
  lies_on(table, run)
    and table.pane_along(run.start, run.axis, -1) is none
    and table.pane_along(run.start, run.axis, run.panes.size) is none
}

// The table has these panes in a row, whatever is at their ends.
pub spec fn lies_on(table: Table, run: Run) -> Bool {
  every k in 0..run.panes.size { table.pane_along(run.start, run.axis, k) == run.panes[k] }
}

pub spec fn Run.passes_through(self, cell: Cell) -> Bool {
  distance = cell.x - @start.x + cell.y - @start.y
  0 <= distance < @panes.size and @start.along(@axis, distance) == cell
}

pub type Reading =
  | word
  | beginning  // Its numbers count up from 1, but it isn't a word as it stands.
  | fragment   // Its numbers count up from later in a word.
  | sideways   // Its numbers would count up if it ran the other way.
  | misnumbered(before: Int, after: Int)

// The run through a cell, which has to hold a pane.
pub fn run_through(table: Table, cell: Cell, axis: Axis) -> Run {
  claim result.axis == axis and is_unbroken(table, result)
  claim if table.pane_along(cell, axis, -1) is none { result.start == cell }
  claim if table.laid.has(cell) { result.passes_through(cell) }

  var back = 0
  while table.laid.has(cell.step(axis, count: -back - 1)) {
    invariant back >= 0 and every k in -back..0 { table.pane_along(cell, axis, k) is not none }

    back += 1
  }

  start = cell.step(axis, count: -back)
  var panes = List<Pane>()
  while table.pane_at(start.step(axis, count: panes.size)) is some(pane) { panes.push(pane) }
  prove table.pane_along(cell, axis, panes.size - back) is none
  Run { start, axis, panes }
}

// Every run of two panes or more.
pub fn all_runs(table: Table) -> List<Run> {
  claim every run in result { is_line(table, run) }
  claim every run: Run {
    if is_line(table, run) { result.has(run) }
  }

  var runs = List<Run>()
  for cell, _ in table.laid {
    invariant every run in runs { is_line(table, run) }
    invariant every run: Run {
      if is_line(table, run) and not _rest.has(run.start) { runs.has(run) }
    }

    if run_from(table, cell, :across) is some(across) { runs.push(across) }
    if run_from(table, cell, :down) is some(down) { runs.push(down) }
  }

  runs
}

// The run of two panes or more that starts in this cell, which has to hold a pane.
fn run_from(table: Table, cell: Cell, axis: Axis) -> Run? {
  proved require table.laid.has(cell)
  claim if result is some(run) { is_line(table, run) }
  claim every run: Run {
    if is_line(table, run) and run.start == cell and run.axis == axis { result == run }
  }

  if not table.laid.has(cell.step(axis)) or table.laid.has(cell.step(axis, count: -1)) {
    return none
  }

  run_through(table, cell, axis)
}

// A word doesn't count while it shares a pane that isn't a crossing.
pub fn words_made(table: Table) -> List<Run> {
  claim every run in result { is_line(table, run) and run.reading() == :word }

  all_runs(table).filter(run => {
    run.reading() == :word and not run.cells().any(cell => is_overworked(table, cell))
  })
}

pub spec fn Run.letters(self) -> [u8] { @panes.map(pane => pane.letter) }

pub fn Run.text(self) -> Text {
  claim if is_utf8(@letters()) { result.bytes == @letters() }

  @panes.map(pane => pane.letter).utf8_lossy()
}

pub spec fn Run.has_cells(self, cells: [Cell]) -> Bool {
  cells.size == @panes.size and every k, cell in cells { @start.along(@axis, k) == cell }
}

pub fn Run.cells(self) -> List<Cell> {
  claim @has_cells(result)

  List.filled_by(@panes.size, k => @start.step(@axis, count: k))
}

pub fn Run.reading(self) -> Reading {
  claim (result == :word)
    == (is_word(@text()) and every k, pane in @panes { pane.number(@axis) == k + 1 })

  if @first_break(@axis) is some(k) {
    if @first_break(@axis.other()) is none { return :sideways }
    return :misnumbered(@panes[k - 1].number(@axis), @panes[k].number(@axis))
  }

  if @panes[0].number(@axis) != 1 { return :fragment }
  if is_word(@text()) { :word } else { :beginning }
}

pub fn Run.first_break(self, axis: Axis) -> Int? {
  for k in 1..@panes.size {
    if not @panes[k].follows(@panes[k - 1], axis) { return k }
  }

  none
}

// Where the pane in `cell` meets the next one along the axis.
pub data Seam { cell: Cell, axis: Axis, is_sound: Bool }

pub fn seams(table: Table) -> List<Seam> {
  var found = List<Seam>()
  for cell, id in table.laid {
    for axis in Axis.all {
      next = table.pane_at(cell.step(axis)) else continue
      is_sound = next.follows(table.panes[id], axis)
        and not is_overworked(table, cell)
        and not is_overworked(table, cell.step(axis))
      found.push(Seam { cell, axis, is_sound })
    }
  }

  found
}

// Whether a pane with one number has been put in two runs.
pub fn is_overworked(table: Table, cell: Cell) -> Bool {
  pane = table.pane_at(cell) else return false
  not pane.is_crossing() and table.is_in_two_runs(cell)
}

// An empty cell that the numbers nearby say must hold this position of a word.
pub data Chalk { axis: Axis, number: Int }

pub fn chalk_marks(table: Table) -> Map<Cell, Chalk> {
  var marks = Map<Cell, Chalk>()
  for cell, id in table.laid {
    pane = table.panes[id]
    for axis in Axis.all {
      // A lone pane with one number could still run either way.
      if not pane.is_crossing() and table.is_alone(cell, axis) { continue }
      if run_through(table, cell, axis).first_break(axis) is not none { continue }

      // A word has every position before this one, and at least three in all.
      own = pane.number(axis)
      for number in 1..=max(own, 3) {
        place = cell.step(axis, count: number - own)
        if not table.laid.has(place) { marks[place] = Chalk { axis, number } }
      }
    }
  }

  marks
}
