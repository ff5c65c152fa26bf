import ./drawing { Drawing }
import ./helpers { laid_out, orchard }

// The letters of each fit, with a star if it has to be turned.
fn fits_of(window: Str, rows: [Str]) -> List<Text> {
  original = Drawing.read(window).cut()
  table = laid_out(original.panes, rows)
  find_fits(table, original).map(fit => {
    letters = fit.cells.map(cell => table.panes[table.laid[cell]].letter).utf8_lossy()
    if fit.to_original.is_turned { "{letters}*" } else { letters }
  })
}

// The row of the original that each fit is given.
fn rows_placed(window: Str, rows: [Str]) -> List<Int> {
  original = Drawing.read(window).cut()
  find_fits(laid_out(original.panes, rows), original).map(fit => fit.places()[0].y)
}

test "a run fits wherever it lies, and the largest comes first" {
  expect fits_of(orchard, ["U2 . . B11 E2 E32", "D3"]) == ["BEE", "UD"]
}

test "a run that lies the wrong way fits once it's turned" {
  expect fits_of(orchard, ["P1 E32 A3 R4"]) == ["PEAR*"]
}

test "a word that wasn't in the window doesn't fit, but its right part does" {
  expect fits_of(orchard, ["P1 U2 D3"]) == ["UD*"]
  expect fits_of(orchard, ["P1 E2 D3"]) == ["PE*"]
}

test "a run fits with a plain pane for its crossing" {
  expect fits_of(orchard, ["P1 E2 A3"]) == ["PEA*"]
}

test "runs that cross as the original's did are one fit, and otherwise two" {
  expect fits_of(orchard, ["B11 E2", "U2"]) == ["BEU"]
  expect fits_of(orchard, [". P1", "B11 E2"]) == ["PE", "BE"]
}

test "a run that fits in two places leaves one for a run that fits only there" {
  // STARS and STAMP both begin with STA, but only one has AR, and only the other AM.
  window = "STARS/....O/....U/STAMP"
  expect fits_of(window, ["S1 T2 A3", "", "A3 R4"]) == ["STA", "AR"]
  expect fits_of(window, ["S1 T2 A3", "", "A3 M4"]) == ["STA", "AM"]
}

test "two runs have the same place only if there's no other for them" {
  expect rows_placed("STARS/....O/....U/STOMP", ["S1 T2 A3", "", "S1 T2"]) == [0, 3]
  expect rows_placed("STARS/....O/....U/STAMP", ["S1 T2 A3", "", "A3 R4"]) == [3, 0]
  expect rows_placed("STARS/....O/....U/CRAMP", ["S1 T2 A3", "", "A3 R4"]) == [0, 0]
}

test "one run is turned, if that saves exchanging another's pane" {
  // VIOLIN has the plain O, so VI is left to begin VIOLA.
  window = "..S../VIOLA/I.N../O.G../L..../I..../N...."
  expect fits_of(window, ["V11 . I2", "I2 . O3"]) == ["VI*", "IO"]
}
