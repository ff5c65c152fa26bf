// A hint makes one of the player's correct runs longer, by a pane or by joining another to it.
// Correct runs are never broken up, and only a pane that doesn't fit goes back to the rack.
import ./bench { Bench }
import ./finish { is_finished }
import ./fits { Fit, find_fits }
import ./grid { Axis, Cell }
import ./pieces { Move }
import ./puzzle { Puzzle }
import ./room { shift_to_clear }
import ./runs { all_runs }
import ./table { Table }

// `cell` is where the run grew, and `sent_back` counts the wrong panes that were in the way.
pub data Hint { cell: Cell, axis: Axis, kind: Kind, was_turned: Bool, sent_back: Int }

pub type Kind = laid_pane | joined_runs | only_turned

// A place in the original that's next to a fit, and whether it carries on a word that's begun.
data Opening { place: Cell, axis: Axis, continues_word: Bool }

// Changes the bench, and says what it did. A finished window needs no hint.
pub fn give_hint(edit bench: Bench, puzzle: Puzzle) -> Hint? {
  claim bench.table.panes == old bench.table.panes
  claim (result is none) == is_finished(old bench.table)
  claim if result is none { identical(bench, old bench) }

  if is_finished(bench.table) { return none }
  original = puzzle.original
  if bench.table.laid.is_empty() { lay_first_letter(edit bench, original) }
  var fits = find_fits(bench.table, original)
  if fits.is_empty() { fits.push(lone_pane(bench, original)) }

  chosen = fit_in_hand(bench, fits, original) else fits[0]
  hint = match best_opening(chosen, fits, original) {
    some(opening) => fill(edit bench.table, original, fits, chosen, opening)
    none => turn_whole_window(edit bench.table, chosen)
  }

  (bench.cursor, bench.axis) = (hint.cell, hint.axis)
  bench.skip_laid_panes()
  hint
}

// The longest word has the most to build on.
fn lay_first_letter(edit bench: Bench, original: Table) {
  word = all_runs(original).max_by(run => run.panes.size) else panic("a window has words")
  bench.table.lay(original.laid[word.start], bench.cursor)
}

// With no run to build on, a single pane will do, since every pane fits somewhere.
fn lone_pane(bench: Bench, original: Table) -> Fit {
  cell = bench.subject() else copy bench.table.laid.key_at(0)
  place = original.place_of(bench.table.laid[cell]) else panic("the original has every pane")
  Fit { cells: [cell], to_original: Move { from: cell, to: place } }
}

// The fit at the cursor, if the player is partway through one of its words.
fn fit_in_hand(bench: Bench, fits: [Fit], original: Table) -> Fit? {
  cell = try bench.subject()
  fits.first_where(
    fit => fit.cells.has(cell) and openings(fit, original).any(it => it.continues_word)
  )
}

// It's most use to finish a word, and next most to join two of the player's runs.
fn best_opening(fit: Fit, fits: [Fit], original: Table) -> Opening? {
  openings(fit, original).max_by(it => (it.continues_word, fit_with(fits, it.place) is not none))
}

// A fit with no openings is the whole window, which is unfinished only if it lies the wrong way.
fn turn_whole_window(edit table: Table, fit: Fit) -> Hint {
  corner = fit.cells[0]
  pieces.carry(edit table, fit.cells, Move { from: corner, to: corner, is_turned: true })
  Hint { cell: corner, axis: :across, kind: :only_turned, was_turned: true, sent_back: 0 }
}

fn fit_with(fits: [Fit], place: Cell) -> Fit? { fits.first_where(fit => fit.places().has(place)) }

fn openings(fit: Fit, original: Table) -> List<Opening> {
  places = fit.places()
  var found = List<Opening>()
  for count in [1, -1] {
    for from in places {
      for axis in Axis.all {
        place = from.step(axis, count: count)
        if places.has(place) or not original.laid.has(place) { continue }
        found.push(Opening {
          place,
          axis,
          continues_word: places.has(from.step(axis, count: -count)),
        })
      }
    }
  }

  found
}

// Of two fits that are joined, the larger stays where it is, turning only if it has to.
fn fill(edit table: Table, original: Table, fits: [Fit], chosen: Fit, opening: Opening) -> Hint {
  joined = fit_with(fits, opening.place)
  var parts: List<Fit> = [chosen]
  if joined is some(other) {
    parts.insert(if other.cells.size > chosen.cells.size { 0 } else { 1 }, other)
  }

  host = parts[0]
  to_table = Move { from: host.to_original.of(host.cells[0]), to: host.cells[0] }
  cell = to_table.of(opening.place)

  var wanted = Map<Cell, Int>()
  for part in parts {
    for own in part.cells {
      wanted[to_table.of(part.to_original.of(own))] = table.laid[own]
    }
  }

  if joined is none {
    wanted[cell] = spare_pane(table, original, fits, opening.place)
  }

  loose_before = table.loose()
  lay_among(edit table, wanted, fits.filter(fit => not parts.has(fit)))
  Hint {
    cell,
    axis: opening.axis,
    kind: if joined is none { :laid_pane } else { :joined_runs },
    was_turned: host.to_original.is_turned,
    sent_back: table.loose().count(id => not loose_before.has(id)),
  }
}

// A pane for this place, from the rack if one is there. The fits each use only as many of a mark
// as they have places for it, so there's always one to spare.
fn spare_pane(table: Table, original: Table, fits: [Fit], place: Cell) -> Int {
  strays = table.laid.filter_map((cell, id) => if fits.any(fit => fit.cells.has(cell)) {
    none
  } else {
    id
  })

  spare = (table.loose() + strays).first_where(id => original.pane_at(place) == table.panes[id])
  spare else panic("there's a pane for every place")
}

// Lays the wanted panes. Any other fit that they would cover or crowd is moved aside whole.
fn lay_among(edit table: Table, wanted: Map<Cell, Int>, others: [Fit]) {
  arrivals = wanted.filter((cell, id) => table.laid.get(cell) != id)
  in_the_way = others.filter(fit => {
    fit.cells.any(cell => arrivals.has(cell) or cell.neighbors().any(next => arrivals.has(next)))
  })

  set_aside = in_the_way.map(fit => fit.cells.map(cell => (cell, table.laid[cell])))
  for fit in in_the_way {
    for cell in fit.cells { table.lift(cell) }
  }

  for cell, id in arrivals { table.lay(id, cell) }
  for panes in set_aside {
    shift = shift_to_clear(table, panes.map(((cell, _)) => cell))
    for (cell, id) in panes { table.lay(id, cell.plus(shift)) }
  }
}
