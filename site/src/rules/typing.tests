import random
import ./designer { design }
import ./grid { Axis, Cell }
import ./helpers { rows_of, table_of }
import ./own { odd_window }
import ./puzzle { Puzzle }
import ./runs { all_runs, words_made }
import ./themes { Theme }

fn typed(take bench: Bench, letters: Str) -> List<Text> {
  for letter in letters.bytes { _ = type_letter(edit bench, letter) }
  rows_of(bench.table)
}

test "each letter takes the pane whose number comes next" {
  expect typed(Bench { table: table_of([], loose: "E3 B2 E2 B1") }, "BEE") == ["B1 E2 E3"]
}

test "a letter with no suitable pane does nothing" {
  expect typed(Bench { table: table_of([], loose: "B1 E3") }, "BEX") == ["B1"]
}

test "a plain pane is preferred, and a crossing will do, even sideways" {
  expect typed(Bench { table: table_of([], loose: "C1 A21 A2") }, "CA") == ["C1 A2"]
  expect typed(Bench { table: table_of([], loose: "P1 E32 A3 R4") }, "PEAR") == ["P1 E32 A3 R4"]
}

test "a word that's typed through another swaps in their crossing" {
  table = table_of(["", "B1 E2 E3"], loose: "P1 E31 E32 A3 R4")
  expect typed(Bench { table, cursor: Cell { x: 2, y: 0 }, axis: :down }, "PEAR")
    == [". . P1", "B1 E2 E32", ". . A3", ". . R4"]
}

test "chalk says which number to take" {
  table = table_of([". . T31"], loose: "A1 A2")
  expect typed(Bench { table, cursor: Cell { x: 1, y: 0 } }, "A") == ["A2 T31"]
}

test "a word that has to be turned is numbered the one way throughout" {
  (theme, word, row) =
    each((Theme.weather, "GUST", "G1 U2 S13 T4"), (Theme.music, "DRUM", "D1 R12 U3 M4"))

  var bench = Bench { table: design(theme, 0).bare_table() }
  for letter in word.bytes { expect type_letter(edit bench, letter) }
  expect rows_of(bench.table) == [row]
  bench.turn()
  expect words_made(bench.table).map(run => run.text()) == [word]
}

test "each of the original's words can be typed, as it lies or after one Turn" (
  theme: Theme,
  edition: u16,
  axis: Axis,
) {
  set_time_limit(120s)
  check_typing(design(theme, edition), axis)
}

test "so can each word of a window of the player's own" (seed: u16, axis: Axis) {
  set_time_limit(120s)
  var rng = random.new(seed)
  check_typing(odd_window(edit rng), axis)
}

fn check_typing(puzzle: Puzzle, axis: Axis) {
  for word in all_runs(puzzle.original).map(run => run.text()) {
    var bench = Bench { table: puzzle.bare_table(), axis }
    for letter in word.bytes { expect type_letter(edit bench, letter) }
    if words_made(bench.table) == [] { bench.turn() }
    expect words_made(bench.table).map(run => run.text()) == [word]
    expect bench.table.laid.size == word.size
  }
}

test "an earlier pane is exchanged when the word turns out to need the other numbers" {
  table = table_of([], loose: "C1 A25 A42 T53")
  expect typed(Bench { table }, "CA") == ["C1 A25"]
  expect typed(Bench { table }, "CAT") == ["C1 A42 T53"]
}

test "a pane that's given up can serve later in the word" {
  expect typed(Bench { table: table_of([], loose: "B1 E23 E52") }, "BEE") == ["B1 E52 E23"]
}

test "a run whose crossings count up both ways is carried on from 1" {
  expect typed(Bench { table: table_of([], loose: "S15 S31 T42 O5 O3") }, "STO") == ["S31 T42 O3"]
}

test "a pane that's also in another run isn't exchanged" {
  table = table_of(["C1 A25", ". B6"], loose: "A42 T53")
  expect typed(Bench { table, cursor: Cell { x: 2, y: 0 } }, "T") == ["C1 A25", ". B6"]
}

test "a letter that's refused exchanges nothing" {
  expect typed(Bench { table: table_of([], loose: "C1 A25 A42 T54") }, "CAT") == ["C1 A25"]
}
