import random { Rng }
import ./designer { design }
import ./finish { is_finished }
import ./generators { Step, odd_window, take_step }
import ./grid { Axis, Cell }
import ./helpers { puzzle_of, rows_of, table_of }
import ./puzzle { Puzzle }
import ./runs { Run, all_runs, words_made }
import ./themes { Theme }

fn typed(take bench: Bench, letters: Str) -> List<Text> {
  for letter in letters.bytes { _ = type_letter(edit bench, letter) }
  rows_of(bench.table)
}

test "each letter takes the pane whose number comes next" {
  expect typed(Bench { table: table_of([], loose: "E3 B2 E2 B1") }, "BEE") == ["B1 E2 E3"]
}

test "a letter with no suitable pane does nothing" {
  expect typed(Bench { table: table_of([], loose: "B1 E3") }, "BEX") == ["B1"]
}

test "a plain pane is preferred, and a crossing will do, even sideways" {
  expect typed(Bench { table: table_of([], loose: "C1 A21 A2") }, "CA") == ["C1 A2"]
  expect typed(Bench { table: table_of([], loose: "P1 E32 A3 R4") }, "PEAR") == ["P1 E32 A3 R4"]
}

test "a word that's typed through another swaps in their crossing" {
  table = table_of(["", "B1 E2 E3"], loose: "P1 E31 E32 A3 R4")
  expect typed(Bench { table, cursor: Cell { x: 2, y: 0 }, axis: :down }, "PEAR")
    == [". . P1", "B1 E2 E32", ". . A3", ". . R4"]
}

test "chalk says which number to take" {
  table = table_of([". . T31"], loose: "A1 A2")
  expect typed(Bench { table, cursor: Cell { x: 1, y: 0 } }, "A") == ["A2 T31"]
}

test "a word that has to be turned is numbered the one way throughout" {
  (theme, word, row) =
    each((Theme.weather, "GUST", "G1 U2 S13 T4"), (Theme.music, "DRUM", "D1 R12 U3 M4"))

  var bench = Bench { table: design(theme, 0).bare_table() }
  for letter in word.bytes { expect type_letter(edit bench, letter) }
  expect rows_of(bench.table) == [row]
  bench.turn()
  expect words_made(bench.table).map(run => run.text()) == [word]
}

test "each of the original's words can be typed, as it lies or after one Turn" (
  theme: Theme,
  edition: u16,
  axis: Axis,
) {
  set_time_limit(120s)
  check_typing(design(theme, edition), axis)
}

test "each word of a window of the player's own can be typed, as it lies or after one Turn" (
  seed: u16,
  axis: Axis,
) {
  set_time_limit(120s)
  var rng = random.new(seed)
  check_typing(odd_window(edit rng), axis)
}

fn check_typing(puzzle: Puzzle, axis: Axis) {
  for word in all_runs(puzzle.original).map(run => run.text()) {
    var bench = Bench { table: puzzle.bare_table(), axis }
    for letter in word.bytes { expect type_letter(edit bench, letter) }
    if words_made(bench.table) == [] { bench.turn() }
    expect words_made(bench.table).map(run => run.text()) == [word]
    expect bench.table.laid.size == word.size
  }
}

// Whether the panes that are now in the line's cells count up, by their numbers along `numbering`.
fn has_rising_numbers(table: Table, line: Run, numbering: Axis) -> Bool {
  numbers = line.cells().map(cell => table.panes[table.laid[cell]].number(numbering))
  numbers == List.filled_by(numbers.size, k => numbers[0] + k)
}

// Types a letter, and checks that it did no harm. Only the run being typed may come to need a Turn.
fn check_key(edit bench: Bench, letter: u8) -> Bool {
  before = copy bench
  is_accepted = type_letter(edit bench, letter)
  changed = before.table.laid.keys()
    .filter(cell => before.table.pane_at(cell)?.letter != bench.table.pane_at(cell)?.letter)
  expect changed.all(cell => cell == before.cursor)
  for line in all_runs(before.table) {
    if changed.any(cell => line.cells().has(cell)) { continue }
    counted = Axis.all.filter(numbering => has_rising_numbers(before.table, line, numbering))
    counts = Axis.all.filter(numbering => has_rising_numbers(bench.table, line, numbering))
    expect counted == [] or counts != []
    is_typed = line.axis == before.axis and line.cells().has(before.previous_cell())
    expect is_typed or counts.has(line.axis) or not counted.has(line.axis)
  }

  is_accepted
}

// Types the original's words where they were, in a drawn order, each crossing an earlier one.
fn check_typing_in_place(puzzle: Puzzle, edit rng: Rng) {
  var bench = Bench { table: puzzle.bare_table() }
  var done = List<Run>()
  words = all_runs(puzzle.original)
  while rng.choice(words.filter(it => may_come_next(it, done))) is some(word) {
    (bench.cursor, bench.axis) = (word.start, word.axis)
    for pane in word.panes { expect check_key(edit bench, pane.letter) }
    done.push(word)
    made = words_made(bench.table).map(run => run.cells())
    expect done.all(it => made.has(it.cells()))
  }

  expect done.size == words.size and is_finished(bench.table)
}

fn may_come_next(word: Run, done: [Run]) -> Bool {
  done.is_empty()
    or (not done.has(word) and done.any(it => it.cells().any(cell => word.cells().has(cell))))
}

test "a subject's window can be typed in place, in any order" (theme: Theme, seed: u16) {
  set_time_limit(120s)
  var rng = random.new(seed)
  check_typing_in_place(design(theme, seed), edit rng)
}

test "a window of the player's own can be typed in place, in any order" (seed: u16) {
  set_time_limit(120s)
  var rng = random.new(seed)
  check_typing_in_place(odd_window(edit rng), edit rng)
}

// There, words that lie side by side make parts of others before those are typed.
test "a solid window, as a link could have, can be typed in place" (seed: u16) {
  set_time_limit(120s)
  var rng = random.new(seed)
  rows = each("SAP/ORE/WET", "CARD/AREA/REAR/DART", "HEART/EMBER/ABUSE/RESIN/TREND")
  check_typing_in_place(puzzle_of(rows), edit rng)
}

test "on any table, a key moves no letter, and every run that counted up still does" (
  theme: Theme,
  steps: List<Step>,
  seed: u16,
) {
  set_time_limit(120s)
  var rng = random.new(seed)
  puzzle = design(theme, 0)
  var bench = Bench { table: puzzle.bare_table() }
  for step in steps { take_step(edit bench, step) }

  // Each word goes through a pane with one of its letters, whether or not that's right.
  for word in all_runs(puzzle.original) {
    k = rng.below(word.panes.size)
    shared =
      bench.table.laid.filter((_, id) => bench.table.panes[id].letter == word.panes[k].letter)
    bench.axis = Axis.all[rng.below(2)]
    bench.cursor = (rng.choice(shared.keys()) else bench.cursor).step(bench.axis, count: -k)
    for pane in word.panes { _ = check_key(edit bench, pane.letter) }
  }
}

test "an earlier pane is exchanged when the word turns out to need the other numbers" {
  table = table_of([], loose: "C1 A25 A42 T53")
  expect typed(Bench { table }, "CA") == ["C1 A25"]
  expect typed(Bench { table }, "CAT") == ["C1 A42 T53"]
}

test "a pane that's given up can serve later in the word" {
  expect typed(Bench { table: table_of([], loose: "B1 E23 E52") }, "BEE") == ["B1 E52 E23"]
}

test "a run whose crossings count up both ways is carried on from 1" {
  expect typed(Bench { table: table_of([], loose: "S15 S31 T42 O5 O3") }, "STO") == ["S31 T42 O3"]
}

test "a pane isn't exchanged if another run would stop counting up" {
  table = table_of(["C1 A25", ". B6"], loose: "A42 T53")
  expect typed(Bench { table, cursor: Cell { x: 2, y: 0 } }, "T") == ["C1 A25", ". B6"]
}

test "a pane isn't exchanged if that would spoil a run that counts up only after a Turn" {
  table = table_of(["B15", "E2"], loose: "E12")
  expect typed(Bench { table, cursor: Cell { x: 0, y: 1 } }, "E") == ["B15", "E2"]
}

test "a word that lies apart gives up a pane, if a loose one does as well there" {
  table = table_of(["C1 A2 T3"], loose: "H1 A25")
  expect typed(Bench { table, cursor: Cell { x: 4, y: 0 }, axis: :down }, "HA")
    == ["C1 A25 T3 . H1", ". . . . A2"]
}

test "chalk from a crossing is believed, until the line spells a word that can count from 1" {
  table = table_of([". . T41", ". . O2"], loose: "E1 E2 A2 A3 T31")
  expect typed(Bench { table: copy table }, "E") == ["E2 . T41", ". . O2"]
  expect typed(Bench { table }, "EA") == ["E1 A2 T31", ". . O2"]
}

test "chalk from a run that's in no other is always believed" {
  table = table_of([". . T4 E5"], loose: "E1")
  expect typed(Bench { table }, "E") == ["T4 E5"]
}

test "a letter that's refused exchanges nothing" {
  expect typed(Bench { table: table_of([], loose: "C1 A25 A42 T54") }, "CAT") == ["C1 A25"]
}
