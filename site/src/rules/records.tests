test "a table comes back as it was saved" (theme: Theme, edition: u8, laid: List<(u8, i8, i8)>) {
  puzzle = design(theme, edition)
  var table = puzzle.bare_table()
  for (pane, x, y) in laid { table.lay(Int(pane) % table.panes.size, Cell { x, y }) }

  var record = Record {}
  record.update(puzzle, table, 0)
  (puzzle_again, table_again) = json.decode<Record>(json.encode(record)).resume(theme)
  expect table_again == table
  expect Drawing.of(puzzle_again.original).rows() == Drawing.of(puzzle.original).rows()
}

test "a damaged record starts afresh" {
  record = each(
    Record { original: "CTA" },
    Record { original: "CAT", laid: [Laid { pane: 3, x: 0, y: 0 }] },
  )

  expect record.resume(:pets) == (design(:pets, 0), design(:pets, 0).bare_table())
}

fn rows_of_pets(edition: Int) -> Text { Drawing.of(design(:pets, edition).original).rows() }

test "a finished window is kept through the next edition" {
  puzzle = design(:pets, 0)
  var record = Record {}
  record.update(puzzle, puzzle.bare_table(), 0)
  expect record.restored is none
  record.update(puzzle, puzzle.original, 2)
  expect record.next_edition(:pets)
    == Record { edition: 1, original: rows_of_pets(1), restored: ".D../PONY/.G.." }
}

test "every subject has a next window with other words" (theme: Theme, edition: u32) {
  set_time_limit(120s)
  next = Record { edition }.next_edition(theme)
  expect next.resume(theme).0.words() == design(theme, next.edition).words()
  expect design(theme, next.edition).words() != early_design(theme, edition).words()
}

test "the next window differs from the one that was saved, whatever its edition would draw" {
  next = Record { edition: 18, original: rows_of_pets(19) }.next_edition(:pets)
  expect next == Record { edition: 20, original: rows_of_pets(20) }
}

test "a game that was saved with only its edition is the window that it always was" {
  (theme, edition, rows) = each(
    (Theme.pets, u32(0), ".D../PONY/.G.."),
    (Theme.pets, u32(1), ".P./DOG/.N./.Y."),
    (Theme.pets, u32(19), "..P../MOUSE/..P../..P../..Y.."),
    (Theme.weather, u32(0), "G.F.../U.R.../SNOW../T.S.../.STORM"),
  )

  expect Drawing.of(Record { edition }.resume(theme).0.original).rows() == rows
}

// How many sets of words there are in this window and the next eleven.
fn variety(theme: Theme, edition: u32) -> Int {
  var record = Record { edition }, seen = Set<List<Text>>()
  for _ in 0..12 {
    seen.add(record.resume(theme).0.words().into_list().sorted())
    record = record.next_edition(theme)
  }

  seen.size
}

test "every subject's first twelve windows have at least eight sets of words" {
  set_time_limit(120s)
  expect Theme.all.filter(theme => variety(theme, 0) < 8) == []
}

test "the next twelve windows of Pets have at least eight sets of words, from any edition" (
  edition: u8,
) {
  expect variety(:pets, edition) >= 8
}
