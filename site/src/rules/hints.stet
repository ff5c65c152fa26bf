// A hint builds on one of the player's correct runs. It adds a pane, joins on another run, or gives
// the run the panes that the original had. No correct run is broken up.
import ./bench { Bench }
import ./correct { has_first_call, has_row, is_correct, keeps_parts, reads_as, still_reads }
import ./finish { is_finished }
import ./fits { Fit, find_fits }
import ./grid { Axis, Cell }
import ./layouts { Join, Layout, has_join, has_join_at }
import ./pane { Pane }
import ./pieces { Move }
import ./puzzle { Puzzle }
import ./runs { Run, all_runs, lies_on, run_through }
import ./setting { Setting, has_places, is_rebuilt, stays_whole, is_within, set_fit }
import ./stretches { Stretch, are_all_found, find_stretches, is_way, leads_to }
import ./table { Table }

part proofs/hints

// `cell` is where the run grew or changed. `sent_back` counts the panes that went to the rack,
// apart from those that were exchanged for the original's.
pub data Hint {
  cell: Cell,
  axis: Axis,
  kind: Kind,
  was_turned: Bool,
  was_exchanged: Bool,
  sent_back: Int,
}

pub type Kind = laid_pane | joined_runs | only_exchanged | only_turned

// What a hint will do, at which place in the original.
data Step { kind: Kind, place: Cell, axis: Axis }

// A place in the original that's next to a fit, and whether it carries on a word that's begun.
data Opening { place: Cell, axis: Axis, continues_word: Bool }

// Changes the bench, and says what it did. A finished window needs no hint.
pub fn give_hint(edit bench: Bench, puzzle: Puzzle) -> Hint? {
  claim bench.table.panes == old bench.table.panes
  claim (result is none) == is_finished(old bench.table)
  claim if result is none { identical(bench, old bench) }

  spec words = all_runs(puzzle.original)

  // A hint keeps every correct line, and the correct parts of a wrong one.
  claim if result is not none {
    every line in all_runs(old bench.table) {
      (if is_correct(line.panes, words) { still_reads(bench.table, line, words) })
        and keeps_parts(bench.table, line, words)
    }
  }

  if is_finished(bench.table) { return none }
  prove every line in all_runs(bench.table) {
    bench.table.pane_along(line.start, line.axis, 0) is not none
  }

  prove if bench.table.laid.is_empty() { all_runs(bench.table).is_empty() }
  original = puzzle.original
  if bench.table.laid.is_empty() { lay_first_letter(edit bench, original) }
  var fits = find_fits(bench.table, original)
  if fits.is_empty() { fits.push(lone_pane(bench, original)) }

  chosen = fit_in_hand(bench, fits, original) else fits[0]
  Step { kind, place, axis } = next_step(bench, original, fits, chosen)
  new_place = if kind is :laid_pane | :joined_runs { some(place) } else { none }
  spec before = bench.table
  Setting { to_table, was_turned, was_exchanged, sent_back } =
    set_fit(edit bench.table, original, fits, chosen, new_place)
  proof keeps_runs(before, bench.table, original, fits)
  cell = to_table.of(place)
  (bench.cursor, bench.axis) = (cell, axis)
  bench.skip_laid_panes()
  Hint { cell, axis, kind, was_turned, was_exchanged, sent_back }
}

// The longest word has the most to build on.
fn lay_first_letter(edit bench: Bench, original: Table) {
  word = all_runs(original).max_by(run => run.panes.size) else panic("a window has words")
  bench.table.lay(original.laid[word.start], bench.cursor)
}

// With no run to build on, a single pane will do, since every pane fits somewhere.
fn lone_pane(bench: Bench, original: Table) -> Fit {
  cell = bench.subject() else copy bench.table.laid.key_at(0)
  place = original.place_of(bench.table.laid[cell]) else panic("the original has every pane")
  Fit { cells: [cell], to_original: Move { from: cell, to: place } }
}

// The fit at the cursor, if the player is partway through one of its words or has used a stand-in.
// One that only repeats what earlier fits have is passed over.
fn fit_in_hand(bench: Bench, fits: [Fit], original: Table) -> Fit? {
  cell = try bench.subject()
  in_need = fits.filter(fit => {
    fit.cells.has(cell)
      and fit.places().any(place => fit_with(fits, place) == fit)
      and (openings(fit, original).any(it => it.continues_word)
        or not fit.stand_ins(bench.table, original).is_empty())
  })

  // Where two fits cross, the cursor points along one of them.
  in_need.max_by(fit => runs_along(fit.cells, cell, bench.axis))
}

fn runs_along(cells: [Cell], cell: Cell, axis: Axis) -> Bool {
  cells.has(cell.step(axis)) or cells.has(cell.step(axis, count: -1))
}

// It's most use to finish a word, the cursor's before any other, then to exchange a stand-in, and
// then to join two of the player's runs.
fn next_step(bench: Bench, original: Table, fits: [Fit], fit: Fit) -> Step {
  found = openings(fit, original)
  stand_ins = fit.stand_ins(bench.table, original)
  if not found.any(it => it.continues_word) and stand_ins.first() is some(cell) {
    place = fit.to_original.of(cell)
    axis: Axis = if runs_along(fit.places(), place, :across) { :across } else { :down }
    return Step { kind: :only_exchanged, place, axis }
  }

  best = found.max_by(it => {
    (
      it.continues_word,
      continues_at_cursor(it, fit, bench, original),
      fit_with(fits, it.place) is not none,
    )
  })

  // A fit with no openings is the whole window, which is unfinished only if it lies the wrong way.
  opening = best else return Step { kind: :only_turned, place: fit.places()[0], axis: :across }
  kind: Kind = if fit_with(fits, opening.place) is none { :laid_pane } else { :joined_runs }
  Step { kind, place: opening.place, axis: opening.axis }
}

// Whether the opening carries on a word that the cursor's pane is in.
fn continues_at_cursor(opening: Opening, fit: Fit, bench: Bench, original: Table) -> Bool {
  cell = bench.subject() else return false
  opening.continues_word
    and fit.cells.has(cell)
    and run_through(original, opening.place, opening.axis).cells().has(fit.to_original.of(cell))
}

fn fit_with(fits: [Fit], place: Cell) -> Fit? { fits.first_where(fit => fit.places().has(place)) }

fn openings(fit: Fit, original: Table) -> List<Opening> {
  places = fit.places()
  var found = List<Opening>()
  for count in [1, -1] {
    for from in places {
      for axis in Axis.all {
        place = from.step(axis, count: count)
        if places.has(place) or not original.laid.has(place) { continue }
        found.push(Opening {
          place,
          axis,
          continues_word: places.has(from.step(axis, count: -count)),
        })
      }
    }
  }

  found
}
