import ./grid { origin }
import ./helpers { drop, table_of }

test "a piece goes round its crossings, and stops where the numbers don't follow" {
  table = table_of(["C1 A2 T31 X9", ". . O2", ". . P4"])
  expect piece_at(table, origin).size == 4
  expect piece_at(table, Cell { x: 2, y: 2 }).size == 1
}

test "a piece can slide along itself" {
  expect drop(table_of(["C1 A2 T3 . . X1"]), (0, 0), (1, 0)).0 == ["C1 A2 T3 . X1"]
}

test "a piece can't be dropped on other panes" {
  expect drop(table_of(["C1 A2 T3", "", "D1 O2 G3"]), (0, 0), (2, 2)) fails :in_the_way
}

test "one pane changes places with another" {
  expect drop(table_of(["C1 A2 . O2"]), (3, 0), (1, 0)).0 == ["C1 O2 . A2"]
}
