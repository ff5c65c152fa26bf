// Holds hints to their rules on drawn tables. What's correct is worked out here from README.md's
// words, and not by the code that hints use.
import random { Rng }
import ./bench { Bench }
import ./designer { design }
import ./finish { is_finished }
import ./generators { Step, alike_window, odd_window, take_step }
import ./grid { Axis, Cell }
import ./helpers { puzzle_of, table_of, tap }
import ./hints { Hint, give_hint }
import ./own { make }
import ./pane { Pane }
import ./puzzle { Puzzle }
import ./room { shift_to_clear }
import ./runs { Run, all_runs, run_through, seams }
import ./table { Table }
import ./themes { Theme }
import ./typing { type_letter }

// Letters, each with its position in a word.
type Spelling = List<(u8, Int)>

fn spelling_of(word: Run) -> Spelling {
  List.filled_by(word.panes.size, k => (word.panes[k].letter, k + 1))
}

fn can_spell(pane: Pane, letter: u8, position: Int) -> Bool {
  pane.letter == letter and (pane.number(:across) == position or pane.number(:down) == position)
}

// The stretches of the original's words that some panes match. They're correct if there are any.
fn spellings(panes: [Pane], words: [Run]) -> List<Spelling> {
  var found = List<Spelling>()
  for word in words {
    for from in 0..=word.panes.size - panes.size {
      if panes[0].letter != word.panes[from].letter { continue }
      stretch = spelling_of(word)[from..from + panes.size]
      if stretch.all(((letter, at)) => can_spell(panes[at - 1 - from], letter, at)) {
        found.push(stretch)
      }
    }
  }

  found
}

// Two or more panes in a row that are correct, whatever the rest of their line is.
data Part { line: Run, from: Int, to: Int, spellings: List<Spelling> }

fn Part.size(self) -> Int { @to - @from }

fn Part.is_whole_line(self) -> Bool { @size() == @line.panes.size }

// Whether the other could have one of this part's panes, as EAR has the E of BE in BEAR.
fn Part.yields_to(self, other: Part) -> Bool {
  other.line == @line and other.from < @to and @from < other.to and other.size() >= @size()
}

fn correct_parts(table: Table, original: Table) -> List<Part> {
  words = all_runs(original)
  var parts = List<Part>()
  for line in all_runs(table) {
    for from in 0..line.panes.size {
      for to in from + 2..=line.panes.size {
        found = spellings(line.panes[from..to], words)
        if found == [] { break }
        parts.push(Part { line, from, to, spellings: found })
      }
    }
  }

  parts
}

fn Part.is_within(self, longer: Spelling) -> Bool {
  @spellings.any(own => own.all(mark => longer.has(mark)))
}

// The parts that read as this one does, or longer.
fn Part.readings(self, parts: [Part]) -> List<Part> {
  parts.filter(other => other.spellings.any(it => @is_within(it)))
}

// A correct line has to be left in a correct line. A part of a wrong one has to be left too, unless
// one that it yields to is.
fn keeps_correct_runs(before: [Part], after: [Part]) -> Bool {
  before.all(part => {
    if part.is_whole_line() { return part.readings(after).any(it => it.is_whole_line()) }
    before.any(kept => part.yields_to(kept) and kept.readings(after) != [])
  })
}

// Each red cross, by the two panes that it lies between.
fn red_crosses(table: Table) -> Set<(Int, Int)> {
  clashes = seams(table).filter(seam => not seam.is_sound)
  Set.of(clashes.map(seam => (table.laid[seam.cell], table.laid[seam.cell.step(seam.axis)])))
}

// Whether glass that was laid or moved touches only what it did in the original, or moved with.
fn touches_rightly(before: Table, after: Table, original: Table) -> Bool {
  seams(after).all(seam => {
    (here, there) = (seam.cell, seam.cell.step(seam.axis))
    touched_before = before.place_of(after.laid[here]) is some(from)
      and before.laid.get(from.step(seam.axis)) == after.laid[there]
    touched_before or original.laid.any((place, _) => {
      original.pane_at(place) == after.pane_at(here)
        and original.pane_at(place.step(seam.axis)) == after.pane_at(there)
    })
  })
}

// Whether the line is a stretch of one of the original's words, with its panes and its way round.
fn is_as_it_was(line: Run, original: Table) -> Bool {
  from = line.panes[0].number(line.axis) - 1
  all_runs(original).any(word => {
    word.axis == line.axis
      and from + line.panes.size <= word.panes.size
      and word.panes[from..from + line.panes.size] == line.panes
  })
}

// The table changes, the hint's line holds no wrong pane, and what the remark is made from is true.
fn check_progress(before: Table, after: Table, hint: Hint, original: Table) {
  expect after != before
  line = run_through(after, hint.cell, hint.axis)
  expect is_as_it_was(line, original)
  gone = before.laid.count((_, id) => after.place_of(id) is none)
  expect if hint.was_exchanged { hint.sent_back <= gone } else { hint.sent_back == gone }
  match hint.kind {
    :laid_pane | :joined_runs => expect line.panes.size >= 2
    :only_exchanged => expect hint.was_exchanged and line.panes.size >= 2
    :only_turned => expect hint.was_turned and is_finished(after)
  }
}

// Takes hints until the window is finished, and checks each one.
fn check_hints(take bench: Bench, puzzle: Puzzle) {
  original = puzzle.original
  for _ in original.panes {
    before = copy bench.table
    hint = give_hint(edit bench, puzzle) else break
    check_progress(before, bench.table, hint, original)
    expect keeps_correct_runs(correct_parts(before, original), correct_parts(bench.table, original))
    expect red_crosses(before).has_all(red_crosses(bench.table))
    expect touches_rightly(before, bench.table, original)
  }

  expect is_finished(bench.table)
}

// Lays a spelling with any loose panes that suit it, straight through what's there already.
fn spell(edit table: Table, spelling: [(u8, Int)], start: Cell, axis: Axis, edit rng: Rng) {
  for k, (letter, position) in spelling {
    cell = start.step(axis, count: k)
    if table.laid.has(cell) { continue }
    suitable = table.loose().filter(id => can_spell(table.panes[id], letter, position))
    table.lay(rng.choice(suitable) else return, cell)
  }
}

fn spell_apart(edit table: Table, spelling: [(u8, Int)], edit rng: Rng) {
  axis = Axis.all[rng.below(2)]
  line = List.filled_by(spelling.size, k => grid.origin.step(axis, count: k))
  spell(edit table, spelling, shift_to_clear(table, line), axis, edit rng)
}

// Spells through a pane that suits one of the letters, whether or not the original crossed there.
fn spell_through(edit table: Table, spelling: [(u8, Int)], edit rng: Rng) {
  k = rng.below(spelling.size)
  shared = table.laid.filter((_, id) => can_spell(table.panes[id], spelling[k].0, spelling[k].1))
  cell = rng.choice(shared.keys()) else return
  axis: Axis = if table.is_alone(cell, :down) { :down } else { :across }
  spell(edit table, spelling, cell.step(axis, count: -k), axis, edit rng)
}

// Puts any loose pane at an end of some line, as the D of BED is, which nearly always spoils it.
fn spoil_a_line(edit table: Table, edit rng: Rng) {
  line = rng.choice(all_runs(table)) else return
  end = line.start.step(line.axis, count: if rng.chance(0.5) { -1 } else { line.panes.size })
  table.lay(rng.choice(table.loose()) else return, end)
}

// A whole word half of the time, and otherwise a part of it.
fn some_of(word: Run, edit rng: Rng) -> Spelling {
  whole = spelling_of(word)
  if rng.chance(0.5) { return whole }
  from = rng.below(whole.size - 1)
  whole[from..rng.between(from + 2, whole.size)]
}

fn near_the_glass(table: Table, edit rng: Rng) -> Cell {
  cell = rng.choice(table.laid.keys()) else grid.origin
  cell.plus(Cell { x: rng.between(-1, 1), y: rng.between(-1, 1) })
}

// Correct runs that lie apart, cross, touch and repeat one another, with stray panes among them.
fn muddle(puzzle: Puzzle, edit rng: Rng) -> Bench {
  words = all_runs(puzzle.original)
  var table = puzzle.bare_table()
  for _ in 0..rng.below(4 * words.size) {
    spelling = some_of(words[rng.below(words.size)], edit rng)
    cell = near_the_glass(table, edit rng)
    match rng.below(9) {
      0..=1 => spell_apart(edit table, spelling, edit rng)
      2..=5 => spell_through(edit table, spelling, edit rng)
      6 => spell(edit table, spelling, cell, Axis.all[rng.below(2)], edit rng)
      7 => spoil_a_line(edit table, edit rng)
      else => table.lay(rng.below(table.panes.size), cell)
    }
  }

  Bench { cursor: near_the_glass(table, edit rng), axis: Axis.all[rng.below(2)], table }
}

test "hints keep every correct run, add no red cross, touch no wrong pane, and finish in time" (
  theme: Theme,
  seed: u16,
) {
  set_time_limit(120s)
  var rng = random.new(seed)
  puzzle = design(theme, seed)
  check_hints(muddle(puzzle, edit rng), puzzle)
}

test "hints keep their rules in a window of the player's own words" (seed: u16) {
  set_time_limit(120s)
  var rng = random.new(seed)
  puzzle = odd_window(edit rng)
  check_hints(muddle(puzzle, edit rng), puzzle)
}

// As many short runs as the panes allow, so that they compete for the same few places.
fn crowd(puzzle: Puzzle, edit rng: Rng) -> Bench {
  words = all_runs(puzzle.original).map(spelling_of)
  var table = puzzle.bare_table()
  for _ in 0..8 * words.size {
    word = words[rng.below(words.size)]
    from = rng.below(word.size - 1)
    run = word[from..min(from + rng.between(2, 3), word.size)]
    loose = table.loose().map(id => table.panes[id])
    if run.all(((letter, at)) => loose.any(it => can_spell(it, letter, at))) {
      spell_apart(edit table, run, edit rng)
    }
  }

  Bench { cursor: near_the_glass(table, edit rng), table }
}

test "hints come, and keep their rules, where many runs could each go in many words" (seed: u16) {
  var rng = random.new(seed)
  puzzle = alike_window(edit rng)
  check_hints(crowd(puzzle, edit rng), puzzle)
}

test "hints keep their rules where words lie side by side, as a link could have them" (seed: u16) {
  set_time_limit(120s)
  var rng = random.new(seed)
  puzzle = puzzle_of("SAP/ORE/WET")
  check_hints(muddle(puzzle, edit rng), puzzle)
}

test "hints keep their rules on a table that a player's own steps have made" (
  theme: Theme,
  steps: List<Step>,
) {
  set_time_limit(120s)
  puzzle = design(theme, 0)
  var bench = Bench { table: puzzle.bare_table() }
  for step in steps { take_step(edit bench, step) }
  check_hints(bench, puzzle)
}

test "runs that can each have a place of their own aren't made into one, even in wrong lines" (
  theme: Theme,
  seed: u16,
) {
  set_time_limit(120s)
  var rng = random.new(seed)
  puzzle = design(theme, seed)
  var before = puzzle.bare_table()
  for word in all_runs(puzzle.original) {
    spell_apart(edit before, some_of(word, edit rng), edit rng)
  }

  // A pane that happens to suit its line could take another run's place, so it's left off.
  var parts = correct_parts(before, puzzle.original)
  for _ in 0..each(0, 4) {
    var spoiled = copy before
    spoil_a_line(edit spoiled, edit rng)
    parts_now = correct_parts(spoiled, puzzle.original)
    if parts_now.size == parts.size { (before, parts) = (spoiled, parts_now) }
  }

  var bench = Bench { cursor: near_the_glass(before, edit rng), table: copy before }
  _ = give_hint(edit bench, puzzle)
  after = correct_parts(bench.table, puzzle.original)
  for part in parts {
    // T14 E52 may begin TEMPO or end FLUTE, so it's owed to neither.
    owed = parts.filter(other => other.spellings.all(it => part.is_within(it)))
    kept = part.readings(after)
    expect kept.count(it => it.size() == part.size()) >= owed.count(it => it.size() == part.size())
    expect kept.count(it => it.is_whole_line()) >= owed.count(it => it.is_whole_line())
  }
}

// Whether the two could need the same place in a word, so that one may be merged into the other.
fn Part.may_repeat(self, other: Part, words: [Spelling]) -> Bool {
  @spellings.any(own => other.spellings.any(theirs => {
    own.any(mark => theirs.has(mark))
      and words.any(word => (own + theirs).all(mark => word.has(mark)))
  }))
}

test "a hint lengthens the unfinished correct line that the cursor is in and points along" (
  theme: Theme,
  seed: u16,
) {
  set_time_limit(120s)
  var rng = random.new(seed)
  puzzle = design(theme, seed)
  (table, words) = (muddle(puzzle, edit rng).table, all_runs(puzzle.original).map(spelling_of))
  parts = correct_parts(table, puzzle.original)
  for part in parts {
    if not part.is_whole_line() or part.spellings.any(it => words.has(it)) { continue }
    if parts.any(other => other.line != part.line and part.may_repeat(other, words)) { continue }
    for cursor in part.line.cells() {
      var bench = Bench { table: copy table, cursor, axis: part.line.axis }
      _ = give_hint(edit bench, puzzle)
      expect part.readings(correct_parts(bench.table, puzzle.original))
        .any(it => it.size() > part.size())
    }
  }
}

test "hints keep their rules from every line of three panes in The Orchard, lying either way" {
  set_time_limit(120s)
  puzzle = design(:orchard, 0)
  (axis, count) = (each(Axis.across, Axis.down), puzzle.original.panes.size)
  for choice in 0..count.pow(3) {
    var table = puzzle.bare_table()
    for k in 0..3 {
      table.lay(choice / count.pow(k) % count, grid.origin.step(axis, count: k))
    }

    check_hints(Bench { table, axis }, puzzle)
  }
}

test "the check itself wants the BE of BED kept, and of BE and EAR in BEAR, just the longer" {
  original = design(:orchard, 0).original
  (before, after, is_kept) = each(
    ("B11 E2 D3", "B11 E2 E32", true),
    ("B11 E2 D3", "B11 U2 D3", false),
    ("B11 E2 A3 R4", "P1 E32 A3 R4", true),
    ("B11 E2 A3 R4", "B11 E2 E32", false),
  )

  [was, now] =
    [before, after].map(row => correct_parts(table_of([row]), original)) else panic("there are two")
  expect keeps_correct_runs(was, now) == is_kept
}

// Taps each run's panes in the rack, with Enter after each.
fn tapped(puzzle: Puzzle, runs: Str) -> Bench {
  var bench = Bench { table: puzzle.bare_table() }
  for run in runs.split(';') {
    tap(edit bench, run)
    bench.start_new_run(copy bench.axis)
  }

  bench
}

// These three keep the usual time limit, which trying every way would far exceed.
test "hints don't try every way to place runs that could end any of ten words" {
  words = "ballet bullet cutlet outlet fillet pallet mallet tablet piglet wallet"
  puzzle = make("Lets", words).puzzle
  runs = "L4 E5 T6;".repeat(6)
    + "P11 A2; L44 E5; E5 T6; E55 T61; U2 T3; I2 G3; A2 L3; F1 I2; L3 L44; U22 T3; A2 L3; M1 A2; A2 L3"
  check_hints(tapped(puzzle, runs), puzzle)
}

test "hints don't try every way to place runs that could begin any of ten words" {
  words = "strange stranger strict strait stray stroll strand struck string strong"
  puzzle = make("Strs", words).puzzle
  runs = "S1 T2 R3;".repeat(4)
    + "S11 T2 R3; S11 T2 R33; S11 T2 R33; N5 G6; N5 G6; C5 T26; T2 R83; O4 N5; N55 G6; A4 Y5; G6 E7"
  check_hints(tapped(puzzle, runs), puzzle)
}

test "hints don't try every way to place a word that's typed ten times, and begins all the others" {
  words = "rev reverse review reveal revise revive revolt revel revue revere"
  puzzle = make("Revs", words).puzzle
  var bench = Bench { table: puzzle.bare_table() }
  for _ in 0..10 {
    for letter in "REV".bytes { _ = type_letter(edit bench, letter) }
    bench.start_new_run(copy bench.axis)
  }

  check_hints(bench, puzzle)
}
