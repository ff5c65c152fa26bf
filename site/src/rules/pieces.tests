import ./grid { origin }
import ./helpers { mark_of, rows_of, table_of }
import ./joins

fn drop(table: Table, from: (Int, Int), to: (Int, Int)) -> Table? {
  move = Move { from: Cell { x: from.0, y: from.1 }, to: Cell { x: to.0, y: to.1 } }
  joins.dropped(table, piece_at(table, move.from), move) catch _ { return none }
}

fn loose_marks(table: Table) -> List<Text> { table.loose().map(id => mark_of(table.panes[id])) }

test "a piece goes round its crossings, and stops where the numbers don't follow" {
  table = table_of(["C1 A2 T31 X9", ". . O2", ". . P4"])
  expect piece_at(table, origin).size == 4
  expect piece_at(table, Cell { x: 2, y: 2 }).size == 1
}

test "a piece can slide along itself" {
  expect drop(table_of(["C1 A2 T3 . . X1"]), (0, 0), (1, 0)).map(rows_of) == ["C1 A2 T3 . X1"]
}

test "a piece can't be dropped on other panes" {
  expect drop(table_of(["C1 A2 T3", "", "D1 O2 G3"]), (0, 0), (2, 2)) is none
}

test "one pane changes places with another" {
  expect drop(table_of(["C1 A2 . O2"]), (3, 0), (1, 0)).map(rows_of) == ["C1 O2 . A2"]
}

test "two runs join at a crossing, whichever of them is moved, and the spare pane is loose again" {
  table = table_of(["C1 A2 T31 . T1", ". . . . O2", ". . . . P3"])
  after = each(drop(table, (4, 0), (2, 0)), drop(table, (2, 0), (4, 0))) else panic("refused")
  expect rows_of(after) == ["C1 A2 T31", ". . O2", ". . P3"]
  expect loose_marks(after) == ["T1"]
}

test "a crossing isn't shared with another letter, or another number" {
  expect drop(table_of(["C1 A2 T31 . M1", ". . . . O2"]), (4, 0), (2, 0)) is none
  expect drop(table_of(["C1 A2 T31 . T2", ". . . . O3"]), (4, 0), (2, 0)) is none
}

test "two runs join though one has another crossing, or its twin, for their shared letter" {
  spare = each("R52", "R12")
  table = table_of([". . . . D1", "R12 H2 Y3 . {spare}", ". . . . U3", ". . . . M4"])
  after = each(drop(table, (4, 1), (0, 1)), drop(table, (0, 1), (4, 1))) else panic("refused")
  expect rows_of(after) == ["D1 . .", "R12 H2 Y3", "U3 . .", "M4 . ."]
  expect loose_marks(after) == [spare]
}

test "a crossing isn't given up if its run needs another number, or if it joins two runs" {
  expect drop(table_of(["R12 H2 . R53", ". . . U4"]), (3, 0), (0, 0)) is none
  expect drop(table_of(["R12 H2 . . . D1", ". . . . A4 R52"]), (5, 1), (0, 0)) is none
}
