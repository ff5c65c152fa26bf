// Chooses the pane that a typed letter means, from the numbers round the cursor.
import ./bench { Bench }
import ./finish { is_alone }
import ./pane { Pane }
import ./pieces { stands_in_for }
import ./runs { chalk_marks }

// Returns false, and changes nothing, if no loose pane suits. As in a crossword, the cursor goes on
// by one cell, so that a word can be typed straight through a crossing.
pub fn type_letter(edit bench: Bench, letter: u8) -> Bool {
  if bench.table.pane_at(bench.cursor) is some(pane) and pane.letter == letter {
    if crossing_for(bench, pane) is some(id) { bench.table.lay(id, bench.cursor) }
    bench.cursor = bench.cursor.step(bench.axis)
    return true
  }

  id = best_pane(bench, letter) else return false
  bench.lay(id)
  bench.cursor = (bench.table.place_of(id) else panic("it was just laid")).step(bench.axis)
  true
}

// The position that the run or the chalk calls for at the cursor, if either does.
pub fn number_wanted(bench: Bench) -> Int? {
  if bench.table.pane_at(bench.previous_cell()) is some(previous) {
    return previous.number(bench.axis) + 1
  }

  chalk = try chalk_marks(bench.table).get(bench.cursor).map(it => copy it)
  if chalk.axis == bench.axis { chalk.number } else { none }
}

fn best_pane(bench: Bench, letter: u8) -> Int? {
  panes = bench.table.panes
  bench.table.loose()
    .filter(id => panes[id].letter == letter and misfit(bench, panes[id]) is not none)
    .min_by(id => (misfit(bench, panes[id]) else 0, panes[id].is_crossing() != is_crossed(bench)))
}

// Lower is better, and none rules a pane out. One that suits the run the other way round is let in,
// since the player can't yet know which way a word runs.
fn misfit(bench: Bench, pane: Pane) -> Int? {
  (along, athwart) = (pane.number(bench.axis), pane.number(bench.axis.other()))
  wanted = number_wanted(bench) else return min(2 * along, 2 * athwart + 1)
  if along == wanted { return 0 }
  previous = try bench.table.pane_at(bench.previous_cell())
  if pane.follows(previous, bench.axis.other()) { 1 } else { none }
}

// Whether another run passes through the cursor.
fn is_crossed(bench: Bench) -> Bool { not is_alone(bench.table, bench.cursor, bench.axis.other()) }

// A word that's typed through a plain pane of another word needs the crossing in its place.
fn crossing_for(bench: Bench, plain: Pane) -> Int? {
  if not is_crossed(bench) { return none }
  bench.table.loose().first_where(id => {
    pane = bench.table.panes[id]
    stands_in_for(plain, pane)
      and pane.number(bench.axis.other()) == plain.number(bench.axis.other())
      and pane.number(bench.axis) == (number_wanted(bench) else 1)
  })
}
