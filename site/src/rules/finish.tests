import ./helpers { table_of }

test "a window is finished when its words are built in and its numbers are right" {
  expect is_finished(table_of(["C1 A2 T31", ". . O2", ". . P3"]))
}

test "the same panes may make other words" {
  expect is_finished(table_of(["C1 O2 T31", ". . A2", ". . P3"]))
}

test "words may lie side by side, if every run across them is a word too" {
  expect is_finished(table_of(["B11 A21 T31", "A12 R22 E32", "T13 E23 N33"]))
}

test "a window isn't finished while a pane is left in the rack" {
  expect not is_finished(table_of(["C1 A2 T31", ". . O2", ". . P3"], loose: "S4"))
}

test "a window isn't finished with a run that isn't a word" {
  expect not is_finished(table_of(["P1 A2 T31", ". . O2", ". . C3"]))
}

test "a window isn't finished with the right letters and the wrong numbers" {
  expect not is_finished(table_of(["C1 A3 T31", ". . O2", ". . P2"]))
  expect not is_finished(table_of(["C2 A3 T4"]))
}

test "a window isn't finished with a crossing whose numbers are the wrong way round" {
  expect not is_finished(table_of(["C1 A2 T13", ". . O2", ". . P3"]))
}

test "a window isn't finished with a crossing that's in only one word" {
  expect not is_finished(table_of(["C1 A2 T31"]))
}

test "a window isn't finished with a plain pane in two words, though it fits both" {
  expect not is_finished(table_of(["T1 A2 P3", "O2", "P3"]))
}

test "a window isn't finished with another pane at the end of a word" {
  expect not is_finished(table_of(["C1 A2 T3 D1 O2 G3"]))
}

test "a window isn't finished with words that are apart, or meet only at a corner" {
  expect not is_finished(table_of(["C1 A2 T3 . D1 O2 G3"]))
  expect not is_finished(table_of(["C1 A2 T3", ". . . D1 O2 G3"]))
}
