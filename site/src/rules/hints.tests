import random
import ./designer { design }
import ./helpers { laid_out, orchard, pane, puzzle_of, rows_of }
import ./room { shift_to_clear }
import ./runs { Run, Seam, seams, words_made }
import ./themes { Theme }
import ./typing { type_letter }

const kitchen = "..L...B/PLATE.U/..D...T/..L...T/.KETTLE/....E.R/....A.."

// The bench after one hint, with the cursor starting at the top left corner of the rows.
fn hinted(window: Str, rows: [Str]) -> (Bench, Hint) {
  puzzle = puzzle_of(window)
  var bench = Bench { table: laid_out(puzzle.original.panes, rows) }
  hint = give_hint(edit bench, puzzle) else panic("no hint")
  (bench, hint)
}

test "on a bare table, a hint begins the longest word" {
  expect rows_of(hinted(orchard, []).0.table) == ["P1", "E32"]
}

test "a hint carries on the player's run, where the player laid it" {
  (bench, hint) = hinted(orchard, ["", ". . . . . B11 E2"])
  expect rows_of(bench.table) == ["B11 E2 E32"] and hint.cell == Cell { x: 7, y: 1 }
}

test "a run that lies the wrong way is turned and carried on" {
  (bench, hint) = hinted(orchard, ["P1 E32"])
  expect rows_of(bench.table) == ["P1", "E32", "A3"] and hint.was_turned
}

test "a whole window that lies the wrong way is just turned" {
  (bench, hint) = hinted("CAT/..O/..P", ["C1", "A2", "T31 O2 P3"])
  expect is_finished(bench.table) and hint.kind == :only_turned
}

test "a wrong pane makes way for the right one" {
  (bench, hint) = hinted(orchard, ["B11 E2 D3"])
  expect rows_of(bench.table) == ["B11 E2 E32"] and hint.sent_back == 1
}

test "two correct runs are joined, and the larger stays still" {
  (bench, hint) = hinted(orchard, ["U2 D3 . . B11 E2 E32"])
  expect rows_of(bench.table) == ["B11 E2 E32", "U2 . .", "D3 . ."] and hint.kind == :joined_runs
  expect bench.table.pane_at(Cell { x: 4, y: 0 }) == pane("B11")
}

test "the word at the cursor is helped before a larger piece" {
  (bench, _) = hinted("STARS/....O/....U/CRAMP", ["C1 R2", "", "S1 T2 A3 R4"])
  expect rows_of(bench.table) == ["C1 R2 A3 .", ". . . .", "S1 T2 A3 R4"]
}

test "a correct run that's in the way is moved aside whole" {
  (bench, hint) = hinted("STARS/....O/....U/CRAMP", ["S1 T2 A3 C1 R2"])
  expect all_runs(bench.table).map(run => run.text()).sorted() == ["CR", "STAR"]
  expect hint.sent_back == 0
}

test "of two runs that could only have the same place, the longer gets it" {
  (bench, _) = hinted("STARS/....O/....U/CRAMP", ["A3 R4", "", "S1 T2 A3"])
  expect rows_of(bench.table) == ["S1 T2 A3 R4"]
  expect bench.table.pane_at(Cell { x: 0, y: 2 }) == pane("S1")
}

test "a run at the cursor that only repeats a longer one is passed over" {
  (bench, _) = hinted(kitchen, ["A3 T4", "", "", "P1 L2 A32 T4"])
  expect all_runs(bench.table).map(run => run.text()).sorted() == ["AT", "PLATE"]
}

test "a run that has the pane that's needed gets its own in exchange, and stays apart" {
  (bench, hint) = hinted(kitchen, ["L1 . . . E25 R6", "A32", "D3", "L4"])
  expect rows_of(bench.table)
    == ["L1 . . . E65", "A32 . . . R6", "D3 . . . .", "L4 . . . .", "E25 . . . ."]
  expect hint.was_exchanged and hint.sent_back == 0
}

test "in a piece with two unfinished words, the one at the cursor is helped" {
  puzzle = puzzle_of(orchard)
  (cursor, grown) = each((Cell { x: 1, y: 0 }, "E32"), (Cell { x: 0, y: 1 }, "D3"))
  var bench = Bench { table: laid_out(puzzle.original.panes, ["B11 E2", "U2"]), cursor }
  hint = give_hint(edit bench, puzzle) else panic("no hint")
  expect bench.table.pane_at(hint.cell) == pane(grown)
}

test "at a crossing of two unfinished words, the one that the cursor points along is helped" {
  puzzle = puzzle_of(orchard)
  (rows, axis, grown) = each(
    (["B11 E2", "U2"], Axis.across, "E32"),
    (["B11 E2", "U2"], Axis.down, "D3"),
    (["B11 U2", "E2"], Axis.across, "D3"),
    (["B11 U2", "E2"], Axis.down, "E32"),
  )

  var bench = Bench { table: laid_out(puzzle.original.panes, rows), axis }
  hint = give_hint(edit bench, puzzle) else panic("no hint")
  expect bench.table.pane_at(hint.cell) == pane(grown)
}

test "a run at the cursor is helped though other runs end at both of its crossings" {
  window = "....F/P...O/A...N/CRYPT/T..S./...A./...L./...M."
  (bench, _) = hinted(window, ["P41 T54", "", "P1 S2 A3 L4", "", "O2 N3 T4"])
  expect all_runs(bench.table).any(run => run.text() == "YPT")
}

test "a whole word at the cursor gets its own panes before a larger piece is helped" {
  (bench, hint) = hinted(kitchen, ["P1 L2 A3 T4 E5", "", "", "K1 E25 T3 T41 L5 E65"])
  expect rows_of(bench.table)[0] == "P1 L2 A32 T4 E5 ." and hint.kind == :only_exchanged
}

test "a right pane that the new one comes to touch stays, and a wrong one goes back" {
  (bench, hint) = hinted("STARS/....O/....U/CRAMP", ["S1 T2 . R4", ". . M4 . . . U3"])
  expect rows_of(bench.table) == ["S1 T2 A3 R4 . . .", ". . . . . . U3"] and hint.sent_back == 1
}

test "a wrong word may go on hanging from a crossing that the hint doesn't touch" {
  (bench, hint) = hinted(orchard, ["B11 E2", "A3"])
  expect rows_of(bench.table) == ["B11 E2 E32", "A3 . ."] and hint.sent_back == 0
}

test "a window that's finished another way gets no hint" {
  puzzle = puzzle_of("CAT/..O/..P")
  var bench = Bench { table: laid_out(puzzle.original.panes, ["C1 O2 T31", ". . A2", ". . P3"]) }
  expect give_hint(edit bench, puzzle) is none
}

// Lays stretches of the original's words, each on its own and either way round.
fn correct_runs(puzzle: Puzzle, edit rng: random.Rng) -> Table {
  var table = puzzle.bare_table()
  for word in all_runs(puzzle.original) {
    from = rng.below(word.panes.size)
    ids = word.cells()[from..rng.between(from, word.panes.size)].map(it => puzzle.original.laid[it])
    if ids.any(id => table.place_of(id) is not none) { continue }
    axis = Axis.all[rng.below(2)]
    line = List.filled_by(ids.size, k => Cell { x: 0, y: 0 }.step(axis, count: k))
    shift = shift_to_clear(table, line)
    for k, id in ids { table.lay(id, line[k].plus(shift)) }
  }

  table
}

// Whether the panes of a run still follow one another in a straight line.
fn is_whole(run: Run, before: Table, after: Table) -> Bool {
  places = run.cells().map(cell => after.place_of(before.laid[cell]))
  start = places[0] else return false
  Axis.all.any(axis => places == List.filled_by(places.size, k => some(start.step(axis, count: k))))
}

test "a hint breaks none of the player's correct runs, and makes one of them longer" (
  theme: Theme,
  seed: u16,
) {
  set_time_limit(120s)
  var rng = random.new(seed)
  puzzle = design(theme, seed)
  before = correct_runs(puzzle, edit rng)
  var bench = Bench { table: copy before }
  hint = give_hint(edit bench, puzzle) else return
  expect all_runs(before).all(run => is_whole(run, before, bench.table))

  // The cell that the hint filled touches a pane of one of those runs.
  ids = all_runs(before).flat_map(run => run.cells()).map(cell => before.laid[cell])
  touched = hint.cell.neighbors().filter_map(cell => bench.table.laid.get(cell).map(id => copy id))
  expect ids.is_empty() or touched.any(id => ids.has(id))
}

test "from any muddle, hints finish the window with no more hints than it has panes" (
  theme: Theme,
  seed: u16,
  strays: u8,
) {
  set_time_limit(120s)
  var rng = random.new(seed)
  puzzle = design(theme, seed)
  var bench = Bench { table: correct_runs(puzzle, edit rng) }
  for _ in 0..strays {
    bench.cursor = Cell { x: rng.between(-4, 4), y: rng.between(-4, 4) }
    bench.table.lay(rng.below(bench.table.panes.size), bench.cursor)
  }

  for _ in bench.table.panes { _ = give_hint(edit bench, puzzle) }
  expect is_finished(bench.table)
}

// A subject's first window, with these letters typed on its bare table.
fn typed_in(theme: Theme, letters: Str) -> (Bench, Puzzle) {
  puzzle = design(theme, 0)
  var bench = Bench { table: puzzle.bare_table() }
  for letter in letters.bytes { _ = type_letter(edit bench, letter) }
  (bench, puzzle)
}

fn red_crosses(table: Table) -> List<Seam> { seams(table).filter(seam => not seam.is_sound) }

// Whether hints finish the window, with these words in the tally and no red cross after each one.
fn finishes_keeping(take bench: Bench, puzzle: Puzzle, words: [Str]) -> Bool {
  for _ in puzzle.original.panes {
    _ = give_hint(edit bench, puzzle)
    made = words_made(bench.table).map(run => run.text())
    if not words.all(word => made.has(word)) or red_crosses(bench.table) != [] { return false }
  }

  is_finished(bench.table)
}

test "a run with a plain pane for a crossing gets the crossing, and stays in one line" {
  (start, puzzle) = typed_in(:orchard, each("PEA", "PEAR"))
  var bench = start
  _ = give_hint(edit bench, puzzle)
  expect rows_of(bench.table) == ["P1", "E32", "A3", "R4"]
}

test "a typed word lasts through every hint" {
  word = each("KETTLE", "BUTTER", "PLATE")
  (bench, puzzle) = typed_in(:kitchen, word)
  expect finishes_keeping(bench, puzzle, [word])
}

test "two words that lie apart both last, though one has their crossing" {
  puzzle = design(:kitchen, 0)
  rows: List<Str> = ["P1 L2 A3 T4 E5", "", "", "L1", "A32", "D3", "L4", "E25"]
  cursor = Cell { x: 0, y: each(0, 1, 3) }
  bench = Bench { table: laid_out(puzzle.original.panes, rows), cursor }
  expect finishes_keeping(bench, puzzle, ["PLATE", "LADLE"])
}

test "two words that cross where the original's didn't both last" {
  puzzle = design(:cathedral, 0)
  rows = [". . . . A21", ". . . . I2", ". . . . S3", ". . . . L4", "P1 R2 A3 Y4 E55 R6"]
  cursor = each(Cell { x: 4, y: 0 }, Cell { x: 4, y: 4 }, Cell { x: 6, y: 4 })
  bench = Bench { table: laid_out(puzzle.original.panes, rows), cursor }
  expect finishes_keeping(bench, puzzle, ["AISLE", "PRAYER"])
}

test "a typed word that wasn't in the original loses its wrong pane" {
  (start, puzzle) = typed_in(:orchard, "BED")
  var bench = start
  _ = give_hint(edit bench, puzzle)
  expect rows_of(bench.table) == ["B11 E2 E32"]
}

test "a run that's merged into part of a wrong line is left in a correct one" {
  rows: List<Str> = ["T41", "R2 R11", "E3 E4", "E4", "P3"]
  (bench, _) = hinted("ROOT/I..R/P..E/E..E", rows)
  expect words_made(bench.table).map(run => run.text()) == ["TREE"]
}

test "a pane that a hint lays where it already lay is left in a correct line" {
  (bench, hint) = hinted(".SOUP/.P..A/.OVEN/.O.../ONION", ["S11 V2 U3 P41 A2 N43"])
  expect rows_of(bench.table) == ["S11 . U3 P41", ". . . A2", ". . . N43"] and hint.sent_back == 1
}
