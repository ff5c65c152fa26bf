import ./helpers { table_of }

fn said(rows: [Str], loose: Str = "") -> Text {
  remark_on(Bench { table: table_of(rows, loose: loose) }).text
}

test "while panes are loose, the remark is about the run at the cursor" {
  expect said(["C1"], loose: "X1") == "C is letter 1 of its word."
  expect said(["C21"], loose: "X1")
    == "C is letter 2 of a word across, and letter 1 of a word down."
  expect said(["C1", "A2", "T3"], loose: "X1") == "CAT is a word."
  expect said(["C1 A2"], loose: "X1") == "CA isn't a built-in word yet."
  expect said(["A2 T3"], loose: "X1") == "…AT needs its beginning."
  expect said(["C1 A52"], loose: "X1") == "By its crossing's numbers, CA runs down. Turn it."
  expect said(["C1 T3"], loose: "X1") == "In CT, the numbers jump from 1 to 3."
}

test "once every pane is laid, the remark says what's still wrong, wherever that is" {
  expect said(["C1 A2 T31", ". . O2", ". . C3"]) == "TOC isn't a built-in word yet."
  expect said(["C1 A2 T31"]) == "The crossing T still needs its word down."
  expect said(["C1 A2 T3 . S4"]) == "S 4 isn't in a word yet."
  expect said(["T1 A2 P3", "O2", "P3"]) == "That T has one number, so it can be in only one word."
  expect said(["C1 A2 T3 . D1 O2 G3"])
    == "These are all words, but they don't join into one window."
  expect said(["C1 A2 T3"]) == "Every pane has its place."
}
