import ./drawing { Drawing }
import ./helpers { laid_out }

// The letters of each fit, with a star if it has to be turned.
fn fits_of(window: Str, rows: [Str]) -> List<Text> {
  original = Drawing.read(window).cut()
  table = laid_out(original.panes, rows)
  find_fits(table, original).map(fit => {
    letters = fit.cells.map(cell => table.panes[table.laid[cell]].letter).utf8_lossy()
    if fit.to_original.is_turned { "{letters}*" } else { letters }
  })
}

const orchard = "..P/BEE/U.A/D.R"

test "a run fits wherever it lies, and the largest comes first" {
  expect fits_of(orchard, ["U2 . . B11 E2 E32", "D3"]) == ["BEE", "UD"]
}

test "a run that lies the wrong way fits once it's turned" {
  expect fits_of(orchard, ["P1 E32 A3 R4"]) == ["PEAR*"]
}

test "a word that wasn't in the window doesn't fit, but its right part does" {
  expect fits_of(orchard, ["P1 U2 D3"]) == ["UD*"]
  expect fits_of(orchard, ["P1 E2 A3"]) == []
}

test "a run that fits in two places leaves one for a run that fits only there" {
  // STARS and STAMP both begin with STA, but only one has AR, and only the other AM.
  window = "STARS/....O/....U/STAMP"
  expect fits_of(window, ["S1 T2 A3", "", "A3 R4"]) == ["STA", "AR"]
  expect fits_of(window, ["S1 T2 A3", "", "A3 M4"]) == ["STA", "AM"]
}

test "two runs can't have the same place" {
  expect fits_of("STARS/....O/....U/STOMP", ["S1 T2 A3", "", "S1 T2"]) == ["STA", "ST"]
  expect fits_of("STARS/....O/....U/CRAMP", ["S1 T2 A3", "", "A3 R4"]) == ["STA"]
}
