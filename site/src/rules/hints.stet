// A hint builds on one of the player's correct runs. It adds a pane, joins on another run, or gives
// the run the panes that the original had. No correct run is broken up.
import ./bench { Bench }
import ./correct { keeps_line }
import ./finish { is_closed, is_finished, is_one_piece }
import ./fits { Fit, find_fits }
import ./grid { Axis, Cell }
import ./layouts { Layout }
import ./pieces { Move }
import ./puzzle { Puzzle }
import ./runs { all_runs, run_through }
import ./setting { Setting, has_places, is_rebuilt, set_fit }
import ./table { Table }

part proofs/hints

// `cell` is where the run grew or changed. `sent_back` counts the panes that went to the rack,
// apart from those that were exchanged for the original's.
pub data Hint {
  cell: Cell,
  axis: Axis,
  kind: Kind,
  was_turned: Bool,
  was_exchanged: Bool,
  sent_back: Int,
}

pub type Kind = laid_pane | joined_runs | only_exchanged | only_turned

// What a hint will do, at which place in the original.
data Step { kind: Kind, place: Cell, axis: Axis }

// A place in the original that's next to a fit, and whether it carries on a word that's begun.
data Opening { place: Cell, axis: Axis, continues_word: Bool }

spec fn may_be_helped(fit: Fit, fits: [Fit], bench: Bench) -> Bool {
  (bench.active_cell() is some(cell) and fit.cells.has(cell))
    or every other in fits { other.cells.size <= fit.cells.size }
}

// The fit now has the original's panes, joined as they were there, and it has gained something: a
// pane beside it, the right pane for a stand-in, or the right way round for the whole window.
spec fn builds_on(fit: Fit, kind: Kind, before: Table, after: Table, original: Table) -> Bool {
  any panes: Layout {
    is_rebuilt(after, original, panes) and has_places(panes, fit) and match kind {
      :laid_pane | :joined_runs => any place, _ in panes { is_beside(fit, place) }
      :only_exchanged => has_a_stand_in(fit, before, original)
      :only_turned => is_whole_window(fit, original)
    }
  }
}

// In the original, the place touches one of the fit's, and isn't one of them.
spec fn is_beside(fit: Fit, place: Cell) -> Bool {
  not fit.to_original.covers(fit.cells, place) and any cell in fit.cells {
    fit.to_original.image(cell) is some(own) and own.touches(place)
  }
}

spec fn has_a_stand_in(fit: Fit, table: Table, original: Table) -> Bool {
  any cell in fit.cells {
    fit.to_original.image(cell) is some(place) and table.pane_at(cell) != original.pane_at(place)
  }
}

spec fn is_whole_window(fit: Fit, original: Table) -> Bool {
  every place, _ in original.laid { fit.to_original.covers(fit.cells, place) }
}

// Changes the bench, and says what it did. A finished window needs no hint.
pub fn give_hint(edit bench: Bench, puzzle: Puzzle) -> Hint? {
  claim bench.table.panes == old bench.table.panes
  claim (result is none) == is_finished(old bench.table)
  claim if result is none { identical(bench, old bench) }

  // A hint keeps every correct run.
  claim if result is not none {
    spec words = all_runs(puzzle.original)
    every line in all_runs(old bench.table) { keeps_line(bench.table, line, words) }
  }

  // If the player has a correct run, the hint builds on the fit at the cursor or on the largest.
  claim if result is some(hint) {
    spec (before, fits) = (old bench.table, find_fits(old bench.table, puzzle.original))
    fits.is_empty() or any fit in fits {
      may_be_helped(fit, fits, old bench)
        and builds_on(fit, hint.kind, before, bench.table, puzzle.original)
    }
  }

  if is_finished(bench.table) { return none }
  proof bare_table_has_no_runs(bench.table, puzzle.original)
  original = puzzle.original
  if bench.table.laid.is_empty() { lay_first_letter(edit bench, original) }
  var fits = find_fits(bench.table, original)
  if fits.is_empty() { fits.push(lone_pane(bench, original)) }

  chosen = fit_in_hand(bench, fits, original) else fits[0]
  Step { kind, place, axis } = next_step(bench, original, fits, chosen)
  new_place = if kind is :laid_pane | :joined_runs { some(place) } else { none }
  spec before = bench.table
  Setting { to_table, was_turned, was_exchanged, sent_back } =
    set_fit(edit bench.table, original, fits, chosen, new_place)
  proof keeps_runs(before, bench.table, original, fits)
  proof makes_progress(chosen, kind, place, before, bench.table, original)
  cell = to_table.of(place)
  (bench.cursor, bench.axis) = (cell, axis)
  bench.skip_laid_panes()
  Hint { cell, axis, kind, was_turned, was_exchanged, sent_back }
}

// The longest word has the most to build on.
fn lay_first_letter(edit bench: Bench, original: Table) {
  word = all_runs(original).max_by(run => run.panes.size) else panic("a window has words")
  bench.table.lay(original.laid[word.start], bench.cursor)
}

// With no run to build on, a single pane will do, since every pane fits somewhere.
fn lone_pane(bench: Bench, original: Table) -> Fit {
  cell = bench.active_cell() else copy bench.table.laid.key_at(0)
  place = original.place_of(bench.table.laid[cell]) else panic("the original has every pane")
  Fit { cells: [cell], to_original: Move { from: cell, to: place } }
}

// The fit at the cursor, if the player is partway through one of its words or has used a stand-in.
// One that only repeats what earlier fits have is passed over.
fn fit_in_hand(bench: Bench, fits: [Fit], original: Table) -> Fit? {
  claim if result is some(fit) {
    fits.has(fit) and bench.active_cell() is some(cell) and fit.cells.has(cell)
  }

  cell = try bench.active_cell()
  in_need = fits.filter(fit => {
    fit.cells.has(cell)
      and fit.slots().any(slot => fits.first_where(it => it.slots().has(slot)) == fit)
      and (openings(fit, original).any(it => it.continues_word)
        or not fit.stand_ins(bench.table, original).is_empty())
  })

  // Where two fits cross, the cursor points along one of them.
  in_need.max_by(fit => runs_along(fit.cells, cell, bench.axis))
}

fn runs_along(cells: [Cell], cell: Cell, axis: Axis) -> Bool {
  cells.has(cell.step(axis)) or cells.has(cell.step(axis, count: -1))
}

// It's most use to finish a word, the cursor's before any other, then to exchange a stand-in, and
// then to join two of the player's runs.
fn next_step(bench: Bench, original: Table, fits: [Fit], fit: Fit) -> Step {
  claim match result.kind {
    :laid_pane | :joined_runs => is_beside(fit, result.place)
    :only_exchanged => has_a_stand_in(fit, bench.table, original)
    :only_turned => not fit.cells.is_empty() and has_all_or_none(fit, original)
  }

  found = openings(fit, original)
  stand_ins = fit.stand_ins(bench.table, original)
  if not found.any(it => it.continues_word) and stand_ins.first() is some(cell) {
    place = fit.to_original.of(cell)
    axis: Axis = if runs_along(fit.places(), place, :across) { :across } else { :down }
    return Step { kind: :only_exchanged, place, axis }
  }

  // At a crossing, the cursor points along one of its two words.
  pointed = if fit.to_original.is_turned { bench.axis.other() } else { bench.axis }
  best = found.max_by(it => {
    is_at_cursor = continues_at_cursor(it, fit, bench, original)
    is_pointed_at = is_at_cursor and it.axis == pointed
    (it.continues_word, is_at_cursor, is_pointed_at, fit_with(fits, it.place) is not none)
  })

  // A fit with no openings is the whole window, which is unfinished only if it lies the wrong way.
  opening = best else return Step { kind: :only_turned, place: fit.places()[0], axis: :across }
  kind: Kind = if fit_with(fits, opening.place) is none { :laid_pane } else { :joined_runs }
  Step { kind, place: opening.place, axis: opening.axis }
}

// Whether the opening carries on a word that the cursor's pane is in.
fn continues_at_cursor(opening: Opening, fit: Fit, bench: Bench, original: Table) -> Bool {
  cell = bench.active_cell() else return false
  opening.continues_word
    and fit.cells.has(cell)
    and run_through(original, opening.place, opening.axis).cells().has(fit.to_original.of(cell))
}

fn fit_with(fits: [Fit], place: Cell) -> Fit? { fits.first_where(fit => fit.places().has(place)) }

// The original is one piece, so a fit that has any of it and no openings has all of it.
spec fn has_all_or_none(fit: Fit, original: Table) -> Bool {
  not is_one_piece(original)
    or is_whole_window(fit, original)
    or every place, _ in original.laid { not fit.to_original.covers(fit.cells, place) }
}

fn openings(fit: Fit, original: Table) -> List<Opening> {
  claim every opening in result { is_beside(fit, opening.place) }
  claim if result.is_empty() { has_all_or_none(fit, original) }

  places = Set.of(fit.places())
  prove every place: Cell {
    places.has(place) == fit.to_original.covers(fit.cells, place)
  }

  found = openings_toward(1, places, original) + openings_toward(-1, places, original)
  prove if found.is_empty() { is_closed(original, places) }
  found
}

// The openings that come after one of the places, or before one if `count` is -1.
fn openings_toward(count: Int, places: Set<Cell>, original: Table) -> List<Opening> {
  proved require count == 1 or count == -1
  claim every opening in result {
    not places.has(opening.place) and any from in places { from.touches(opening.place) }
  }

  claim if result.is_empty() {
    every from in places {
      every axis: Axis { not is_open(from, axis, count, places, original) }
    }
  }

  var found = List<Opening>()
  for from in places {
    spec earlier = found
    for k, axis in Axis.all {
      invariant if found.is_empty() {
        earlier.is_empty()
          and every done in Axis.all[..k] { not is_open(from, done, count, places, original) }
      }

      place = from.step(axis, count: count)
      if places.has(place) or not original.laid.has(place) { continue }
      found.push(Opening {
        place,
        axis,
        continues_word: places.has(from.step(axis, count: -count)),
      })
    }
  }

  found
}

spec fn is_open(from: Cell, axis: Axis, count: Int, places: Set<Cell>, original: Table) -> Bool {
  from.along(axis, count) is some(place) and original.laid.has(place) and not places.has(place)
}
