// Holds hints to their rules on drawn tables. What's correct is worked out here from README.md's
// words, and not by the code that hints use.
import random { Rng }
import ./bench { Bench }
import ./designer { design }
import ./finish { is_finished }
import ./grid { Axis, Cell }
import ./hints { give_hint }
import ./pane { Pane }
import ./puzzle { Puzzle }
import ./room { shift_to_clear }
import ./runs { Run, all_runs, seams }
import ./table { Table }
import ./themes { Theme }

// Letters, each with its position in a word.
type Spelling = List<(u8, Int)>

fn spelling_of(word: Run) -> Spelling {
  List.filled_by(word.panes.size, k => (word.panes[k].letter, k + 1))
}

fn can_spell(pane: Pane, letter: u8, position: Int) -> Bool {
  pane.letter == letter and (pane.number(:across) == position or pane.number(:down) == position)
}

// The stretches of the original's words that a line matches. It's correct if there are any.
fn spellings(line: Run, original: Table) -> List<Spelling> {
  var found = List<Spelling>()
  for word in all_runs(original) {
    for from in 0..=word.panes.size - line.panes.size {
      stretch = spelling_of(word)[from..from + line.panes.size]
      if stretch.all(((letter, at)) => can_spell(line.panes[at - 1 - from], letter, at)) {
        found.push(stretch)
      }
    }
  }

  found
}

// How many of the table's lines are correct, and read as this one does or longer.
fn lines_reading(line: Run, table: Table, original: Table) -> Int {
  own = spellings(line, original)
  all_runs(table).count(other => {
    spellings(other, original).any(longer => own.any(it => it.all(mark => longer.has(mark))))
  })
}

// Each red cross, by the two panes that it lies between.
fn red_crosses(table: Table) -> Set<(Int, Int)> {
  clashes = seams(table).filter(seam => not seam.is_sound)
  Set.of(clashes.map(seam => (table.laid[seam.cell], table.laid[seam.cell.step(seam.axis)])))
}

// Whether glass that was laid or moved touches only what it did in the original, or moved with.
fn touches_rightly(before: Table, after: Table, original: Table) -> Bool {
  seams(after).all(seam => {
    (here, there) = (seam.cell, seam.cell.step(seam.axis))
    touched_before = before.place_of(after.laid[here]) is some(from)
      and before.laid.get(from.step(seam.axis)) == after.laid[there]
    touched_before or original.laid.any((place, _) => {
      original.pane_at(place) == after.pane_at(here)
        and original.pane_at(place.step(seam.axis)) == after.pane_at(there)
    })
  })
}

// Takes hints until the window is finished, and checks each one.
fn check_hints(take bench: Bench, puzzle: Puzzle) {
  original = puzzle.original
  for _ in original.panes {
    before = copy bench.table
    _ = give_hint(edit bench, puzzle) else break
    for line in all_runs(before) {
      expect spellings(line, original) == [] or lines_reading(line, bench.table, original) > 0
    }

    expect red_crosses(before).has_all(red_crosses(bench.table))
    expect touches_rightly(before, bench.table, original)
  }

  expect is_finished(bench.table)
}

// Lays a spelling with any loose panes that suit it, straight through what's there already.
fn spell(edit table: Table, spelling: [(u8, Int)], start: Cell, axis: Axis, edit rng: Rng) {
  for k, (letter, position) in spelling {
    cell = start.step(axis, count: k)
    if table.laid.has(cell) { continue }
    suitable = table.loose().filter(id => can_spell(table.panes[id], letter, position))
    table.lay(rng.choice(suitable) else return, cell)
  }
}

fn spell_apart(edit table: Table, spelling: [(u8, Int)], edit rng: Rng) {
  axis = Axis.all[rng.below(2)]
  line = List.filled_by(spelling.size, k => grid.origin.step(axis, count: k))
  spell(edit table, spelling, shift_to_clear(table, line), axis, edit rng)
}

// Spells through a pane that suits one of the letters, whether or not the original crossed there.
fn spell_through(edit table: Table, spelling: [(u8, Int)], edit rng: Rng) {
  k = rng.below(spelling.size)
  shared = table.laid.filter((_, id) => can_spell(table.panes[id], spelling[k].0, spelling[k].1))
  cell = rng.choice(shared.keys()) else return
  axis: Axis = if finish.is_alone(table, cell, :down) { :down } else { :across }
  spell(edit table, spelling, cell.step(axis, count: -k), axis, edit rng)
}

// A whole word half of the time, and otherwise a part of it.
fn some_of(word: Run, edit rng: Rng) -> Spelling {
  whole = spelling_of(word)
  if rng.chance(0.5) { return whole }
  from = rng.below(whole.size - 1)
  whole[from..rng.between(from + 2, whole.size)]
}

fn near_the_glass(table: Table, edit rng: Rng) -> Cell {
  cell = rng.choice(table.laid.keys()) else grid.origin
  cell.plus(Cell { x: rng.between(-1, 1), y: rng.between(-1, 1) })
}

// Correct runs that lie apart, cross, touch and repeat one another, with stray panes among them.
fn muddle(puzzle: Puzzle, edit rng: Rng) -> Bench {
  words = all_runs(puzzle.original)
  var table = puzzle.bare_table()
  for _ in 0..rng.below(4 * words.size) {
    spelling = some_of(words[rng.below(words.size)], edit rng)
    cell = near_the_glass(table, edit rng)
    match rng.below(8) {
      0..=1 => spell_apart(edit table, spelling, edit rng)
      2..=5 => spell_through(edit table, spelling, edit rng)
      6 => spell(edit table, spelling, cell, Axis.all[rng.below(2)], edit rng)
      else => table.lay(rng.below(table.panes.size), cell)
    }
  }

  Bench { cursor: near_the_glass(table, edit rng), axis: Axis.all[rng.below(2)], table }
}

test "hints keep every correct run, add no red cross, touch no wrong pane, and finish in time" (
  theme: Theme,
  seed: u16,
) {
  set_time_limit(120s)
  var rng = random.new(seed)
  puzzle = design(theme, seed)
  check_hints(muddle(puzzle, edit rng), puzzle)
}

test "runs that can each have a place of their own aren't made into one" (theme: Theme, seed: u16) {
  set_time_limit(120s)
  var rng = random.new(seed)
  puzzle = design(theme, seed)
  var before = puzzle.bare_table()
  for word in all_runs(puzzle.original) {
    spell_apart(edit before, some_of(word, edit rng), edit rng)
  }

  var bench = Bench { cursor: near_the_glass(before, edit rng), table: copy before }
  _ = give_hint(edit bench, puzzle)
  for line in all_runs(before) {
    expect lines_reading(line, bench.table, puzzle.original)
      >= lines_reading(line, before, puzzle.original)
  }
}
