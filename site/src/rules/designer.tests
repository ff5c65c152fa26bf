import ./helpers { puzzle_of }

fn words_in(puzzle: Puzzle) -> List<Text> {
  across = Drawing.of(puzzle.original)
  down = Drawing { letters: Map.of_pairs(across.letters.map((cell, it) => (cell.turned(), it))) }
  text = "{across.rows()} {down.rows()}".replace("/", " ").replace(".", " ")
  text.words().list().filter(word => word.size > 1).map(word => copy word)
}

test "a window has as many words as its subject asks for, all different and all its own" (
  theme: Theme,
  edition: u16,
) {
  set_time_limit(120s)
  puzzle = design(theme, edition)
  words = words_in(puzzle)
  expect words.size == theme.word_count and puzzle.word_count() == theme.word_count
  expect Set.of(words).size == words.size and puzzle.words() == Set.of(words)
  expect words.all(word => theme.words().has(word))
}

test "an edition is always the same window, and the next is another" {
  expect design(:garden, 0) == design(:garden, 0)
  expect design(:garden, 0) != design(:garden, 1)
}

test "a new window is the very one that its rows give, so it has the same hints" {
  puzzle = design(Theme.all[each(0..12)], 0)
  again = puzzle_of(puzzle.rows())
  expect again == puzzle and again.original.laid.keys() == puzzle.original.laid.keys()
}
