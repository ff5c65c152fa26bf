import ./drawing { Drawing }
import ./helpers { orchard, table_of }

// The letters of each correct run, and how many places it could have.
fn stretches_of(window: Str, rows: [Str]) -> List<Text> {
  table = table_of(rows)
  find_stretches(table, Drawing.read(window).cut()).map(stretch => {
    letters = stretch.cells.map(cell => table.panes[table.laid[cell]].letter).utf8_lossy()
    "{letters} {stretch.moves.size}"
  })
}

test "a run is correct with a plain pane for a crossing, or one crossing for another" {
  row = each("P1 E32 A3 R4", "P1 E2 A3 R4", "P1 E25 A3 R4", "P14 E52 A33 R4")
  expect stretches_of(orchard, [row]) == ["PEAR 1"]
}

test "the right letters in the wrong positions aren't correct" {
  expect stretches_of(orchard, [each("P1 E3", "E1 A2 R3", "A3 E2", "P1")]) == []
}

test "a wrong line has its correct parts, and the longest gets a pane that two could use" {
  expect stretches_of(orchard, ["B11 E2 D3"]) == ["BE 1"]
  expect stretches_of(orchard, ["U2 D3 B1 E2 A3 R4 B1 U2"]) == ["EAR 1", "UD 1", "BU 1"]
}

test "a run may have several places, and runs that cross are found each on its own" {
  expect stretches_of("STARS/....O/....U/STAMP", ["S1 T2 A3", "O2"]) == ["STA 2", "SO 1"]
}
