import ./grid { origin }
import ./helpers { table_of }

fn reading_of(row: Str) -> Reading { run_through(table_of([row]), origin, :across).reading() }

expect reading_of("P1 E2 A31 R4") == :word
expect reading_of("P1 E2 R3 A4") == :beginning
expect reading_of("E2 A3 R4") == :fragment
expect reading_of("P1 E2 A13 R4") == :sideways
expect reading_of("P1 E2 A4 R3") == :misnumbered(2, 4)

test "only runs that are words with the right numbers are counted as made" {
  table = table_of(["C1 A2 T31 . D1 O3 G2", ". . O2", ". . P3", ". . X4"])
  expect all_runs(table).map(run => run.text()) == ["CAT", "TOPX", "DOG"]
  expect words_made(table).map(run => run.text()) == ["CAT"]
}

expect words_made(table_of(["T1 A2 P3", "O2", "P3"])) == []

test "a seam is sound where the numbers count up" {
  expect seams(table_of(["C1 A2 T4"])).map(seam => seam.is_sound) == [true, false]
}

test "no seam is sound on a pane with one number that's in two runs" {
  expect seams(table_of(["T1 A2", "O2"])).map(seam => seam.is_sound) == [false, false]
  expect seams(table_of(["T11 A2", "O2"])).map(seam => seam.is_sound) == [true, true]
}

fn chalk_of(rows: [Str]) -> List<(Int, Int, Int)> {
  chalk_marks(table_of(rows)).map((cell, chalk) => (cell.x, cell.y, chalk.number)).sorted()
}

test "chalk shows where a crossing's two words must lie" {
  expect chalk_of(["R41"]) == [(-3, 0, 1), (-2, 0, 2), (-1, 0, 3), (0, 1, 2), (0, 2, 3)]
}

test "chalk waits until a pane's direction is known, and its run is in order" {
  expect chalk_of(["A3"]) == []
  expect chalk_of(["A3", "R4"]) == [(0, -2, 1), (0, -1, 2)]
  expect chalk_of(["A3", "R5"]) == []
}
