import ./helpers { mark_of, puzzle_of, rows_of }

test "panes are numbered from the start of each word, and crossings twice" {
  expect rows_of(puzzle_of(".T../PEAR/.A.U/...G").original)
    == [". T1 . .", "P1 E22 A3 R41", ". A3 . U2", ". . . G3"]
}

test "the panes are listed by their marks, with the crossings last" {
  expect puzzle_of("CAT/..O/..P").bare_table().panes.map(mark_of) == ["C1", "A2", "O2", "P3", "T31"]
}

test "a crossing that starts two words counts for both" {
  expect puzzle_of("CAT/O.O/W.P").word_count() == 3
}

test "a drawing reads back as it was written" {
  expect Drawing.of(puzzle_of(".T../PEAR/.A.U/...G").original).rows() == ".T../PEAR/.A.U/...G"
}

test "a drawing that isn't a window makes no puzzle" {
  expect Puzzle.of(Drawing.read(each("", "A", "CAT/DOG", "CAT.DOG", "CTA"))) is none
}
