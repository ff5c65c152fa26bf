// When a window is finished. The spec functions give the rule as the brief does, and `is_finished`
// is proved to agree with them. None of this knows the original window, so any arrangement that
// satisfies the panes is accepted.
import ./grid { Axis, Cell }
import ./pane { Pane }
import ./runs { Run, is_line }
import ./table { Table }
import ./words { is_word }

part proofs/finish

// The letter that lies `distance` cells along the axis from this one, if any does.
spec fn letter_at(table: Table, cell: Cell, axis: Axis, distance: Int) -> u8? {
  x = if axis == :across { cell.x + distance } else { cell.x }
  y = if axis == :down { cell.y + distance } else { cell.y }
  if not (Int.min_value() <= x <= Int.max_value()) { return none }
  if not (Int.min_value() <= y <= Int.max_value()) { return none }
  table.pane_at(Cell { x, y })?.letter
}

// The cell is letter number `position` of a built-in word, which has an empty cell at either end.
pub spec fn is_in_word(table: Table, cell: Cell, axis: Axis, position: Int) -> Bool {
  any word: List<u8> { is_word(word) and reads(table, cell, axis, position, word) }
}

spec fn reads(table: Table, cell: Cell, axis: Axis, position: Int, word: [u8]) -> Bool {
  1 <= position <= word.size
    and letter_at(table, cell, axis, -position) is none
    and letter_at(table, cell, axis, word.size + 1 - position) is none
    and every k in 0..word.size { letter_at(table, cell, axis, k + 1 - position) == word[k] }
}

spec fn has_no_neighbor(table: Table, cell: Cell, axis: Axis) -> Bool {
  letter_at(table, cell, axis, -1) is none and letter_at(table, cell, axis, 1) is none
}

// A pane with one number is in one word and touches nothing else, and a crossing is in two.
pub spec fn is_satisfied(table: Table, cell: Cell, pane: Pane) -> Bool {
  match pane.numbers {
    :single(n) => (is_in_word(table, cell, :across, n) and has_no_neighbor(table, cell, :down))
      or (is_in_word(table, cell, :down, n) and has_no_neighbor(table, cell, :across))
    :crossing(across, down) =>
      is_in_word(table, cell, :across, across) and is_in_word(table, cell, :down, down)
  }
}

// No pane outside the group touches one inside it.
pub spec fn is_closed(table: Table, group: Set<Cell>) -> Bool {
  every here in group {
    every there, _ in table.laid {
      if here.touches(there) { group.has(there) }
    }
  }
}

// The panes can't be parted into two groups that don't touch.
pub spec fn is_one_piece(table: Table) -> Bool {
  every group: Set<Cell> {
    if is_closed(table, group) {
      every a, _ in table.laid {
        every b, _ in table.laid { group.has(a) == group.has(b) }
      }
    }
  }
}

pub fn is_finished(table: Table) -> Bool {
  claim result
    == ((every id in 0..table.panes.size { table.place_of(id) is not none })
      and (every cell, id in table.laid { is_satisfied(table, cell, table.panes[id]) })
      and is_one_piece(table))

  table.loose().is_empty()
    and table.laid.all((cell, id) => is_settled(table, cell, table.panes[id]))
    and is_connected(table)
}

// In a finished window, every line is a built-in word whose panes count up from 1. This is rule 2
// as a player reads it, where the claim above goes pane by pane.
pub proof fn lines_are_words(table: Table, run: Run) {
  require is_finished(table) and is_line(table, run)
  claim is_word(run.letters())
  claim every k in 0..run.panes.size { run.panes[k].number(run.axis) == k + 1 }

  pane_is_in_line(table, run, 0)

  // Each pane's own word is this line, since both stop at the same empty cells.
  prove every k in 0..run.panes.size { run.panes[k].number(run.axis) == k + 1 } by {
    // What holds of the first pane holds of each.
    pane_is_in_line(table, run, k)
  }
}

// Whether this pane has all that its numbers ask for.
pub fn is_settled(table: Table, cell: Cell, pane: Pane) -> Bool {
  claim result == is_satisfied(table, cell, pane)

  across = has_position(table, cell, :across, pane.number(:across))
  down = has_position(table, cell, :down, pane.number(:down))
  if pane.is_crossing() { return across and down }
  (across and table.is_alone(cell, :down)) or (down and table.is_alone(cell, :across))
}

fn has_position(table: Table, cell: Cell, axis: Axis, position: Int) -> Bool {
  claim result == is_in_word(table, cell, axis, position)

  if table.laid.has(cell.step(axis, count: -position)) { return false }
  var letters = List<u8>()
  while table.pane_at(cell.step(axis, count: letters.size + 1 - position)) is some(pane) {
    invariant every k in 0..letters.size {
      letter_at(table, cell, axis, k + 1 - position) == letters[k]
    }

    letters.push(pane.letter)
  }

  prove every word: List<u8> {
    if reads(table, cell, axis, position, word) { word == letters }
  }

  1 <= position <= letters.size and is_word(letters)
}

pub fn is_connected(table: Table) -> Bool {
  claim result == is_one_piece(table)

  if table.laid.is_empty() { return true }
  reached = reach(table, table.laid.key_at(0))
  table.laid.all((cell, _) => reached.has(cell))
}

// The panes that are joined to `start`, however long the way.
fn reach(table: Table, start: Cell) -> Set<Cell> {
  require table.laid.has(start)
  claim result.has(start) and is_closed(table, result)
  claim every group: Set<Cell> {
    if is_closed(table, group) {
      every cell in result { group.has(cell) == group.has(start) }
    }
  }

  var reached = Set<Cell>()
  reached.add(start)
  while next_outside(table, reached) is some(cell) {
    invariant reached.has(start) and every other in reached { table.laid.has(other) }
    invariant every group: Set<Cell> {
      if is_closed(table, group) {
        every other in reached { group.has(other) == group.has(start) }
      }
    }

    reached.add(cell)
  }

  reached
}

fn next_outside(table: Table, group: Set<Cell>) -> Cell? {
  claim (result is none) == is_closed(table, group)
  claim if result is some(there) {
    table.laid.has(there) and any here in group { here.touches(there) }
  }

  for here in group {
    for there in here.neighbors() {
      if table.laid.has(there) and not group.has(there) { return there }
    }
  }

  none
}
