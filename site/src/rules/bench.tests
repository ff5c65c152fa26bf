import ./helpers { pane, rows_of, table_of, tap }
import ./runs { all_runs }
import ./words { built_in }

expect built_in.all(word => word.size <= room_for_a_word)

test "panes are laid one after another, passing over those that are there" {
  var bench = Bench { table: table_of([". A2"], loose: "C1 T3") }
  tap(edit bench, "C1 T3")
  expect rows_of(bench.table) == ["C1 A2 T3"]
}

test "a first letter starts a new run, a line below the last" {
  var bench = Bench { table: table_of([], loose: "C1 A2 T3 D1 O2") }
  tap(edit bench, "C1 A2 T3 D1 O2")
  expect rows_of(bench.table) == ["C1 A2 T3", ". . .", "D1 O2 ."]
}

test "a crossing continues a run that it fits, and otherwise starts the word that it begins" {
  var bench = Bench { table: table_of([], loose: "C1 A21 D41 O2") }
  tap(edit bench, "C1 A21 D41 O2")
  expect all_runs(bench.table).map(run => (run.text(), run.axis))
    == [("CA", :across), ("DO", :down)]
}

test "a pane that's laid on another replaces it" {
  var bench = Bench { table: table_of(["C1 A2"], loose: "B1") }
  tap(edit bench, "B1")
  expect rows_of(bench.table) == ["B1 A2"]
}

test "the cursor points along chalk, and turns when its cell is chosen again" {
  var bench = Bench { table: table_of(["C1 A2 T31"]) }
  bench.choose(Cell { x: 2, y: 1 })
  expect bench.axis == :down
  bench.choose(Cell { x: 2, y: 1 })
  expect bench.axis == :across
}

test "putting back takes the last pane, again and again" {
  var bench = Bench { table: table_of([], loose: "C1 A2 T3") }
  tap(edit bench, "C1 A2 T3")
  bench.put_back()
  bench.put_back()
  expect rows_of(bench.table) == ["C1"] and bench.cursor == Cell { x: 1, y: 0 }
}

test "a new run keeps clear of the chalk" {
  var bench = Bench { table: table_of([], loose: "C11 A2 D1") }
  tap(edit bench, "C11 A2 D1")
  expect rows_of(bench.table) == ["C11 A2", ". .", ". .", ". .", "D1 ."]
}

test "a run that was laid sideways turns as a whole, and the cursor with it" {
  var bench = Bench { table: table_of([], loose: "C1 A52 T3") }
  tap(edit bench, "C1 A52 T3")
  bench.turn()
  expect rows_of(bench.table) == ["C1", "A52", "T3"]
  expect bench.axis == :down and bench.table.pane_at(bench.previous_cell()) == pane("T3")
}

test "a run with no room to turn moves away, and covers nothing" {
  var bench = Bench { table: table_of(["C1 A2 T3", "", "X9"]) }
  bench.turn()
  expect bench.table.loose() == []
  expect bench.table.pane_at(bench.cursor.step(:down, count: 2)) == pane("T3")
}

test "a second Turn turns the same run back, though the first took it clear of another pane" {
  var bench = Bench { table: table_of(["C1 A2 T3", ". . X9"]), cursor: Cell { x: 3, y: 0 } }
  bench.turn()
  expect rows_of(bench.table) == ["C1", "A2", "T3", ".", "X9"]
  bench.turn()
  expect rows_of(bench.table) == ["C1 A2 T3", ". . .", ". . X9"]
}

test "a run turns in place beside a corner, and a single pane does whatever it touches" {
  var bench = Bench { table: table_of(["C1 A2", "", ". X9 Y5"]) }
  bench.turn()
  bench.choose(Cell { x: 1, y: 2 })
  bench.turn()
  expect rows_of(bench.table) == ["C1 . .", "A2 . .", ". X9 Y5"]
}

test "a second slide moves the same run, though the first took it up to another pane" {
  var bench = Bench { table: table_of(["C1 A2 T3 . X9"]), cursor: Cell { x: 3, y: 0 } }
  bench.slide(:across, 1)
  bench.slide(:down, 1)
  expect rows_of(bench.table) == [". . . X9", "C1 A2 T3 ."]
}
