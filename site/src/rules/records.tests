test "a table comes back as it was saved" (theme: Theme, edition: u8, laid: List<(u8, i8, i8)>) {
  puzzle = design(theme, edition)
  var table = puzzle.bare_table()
  for (pane, x, y) in laid { table.lay(Int(pane) % table.panes.size, Cell { x, y }) }

  var record = Record {}
  record.update(puzzle, table, 0)
  (puzzle_again, table_again) = json.decode<Record>(json.encode(record)).resume(theme)
  expect table_again == table
  expect Drawing.of(puzzle_again.original).rows() == Drawing.of(puzzle.original).rows()
}

test "a damaged record starts afresh" {
  record = each(
    Record { original: "CTA" },
    Record { original: "CAT", laid: [Laid { pane: 3, x: 0, y: 0 }] },
  )

  expect record.resume(:pets) == (design(:pets, 0), design(:pets, 0).bare_table())
}

test "a finished window is kept through the next edition" {
  puzzle = design(:pets, 0)
  var record = Record {}
  record.update(puzzle, puzzle.bare_table(), 0)
  expect record.restored is none
  record.update(puzzle, puzzle.original, 2)
  expect record.next_edition(:pets) == Record { edition: 1, restored: ".D../PONY/.G.." }
}
