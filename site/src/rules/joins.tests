// pairs.tests covers two runs by themselves in drawn windows, so most of these have more glass
// about.
import ./helpers { drop, table_of }

test "two runs join at a crossing, whichever of them is moved, and the spare pane is loose again" {
  table = table_of(["C1 A2 T31 . T1", ". . . . O2", ". . . . P3"])
  (from, to) = each(((4, 0), (2, 0)), ((2, 0), (4, 0)))
  expect drop(table, from, to) == (["C1 A2 T31", ". . O2", ". . P3"], "T1")
}

test "a crossing isn't shared with another letter, or another number" {
  expect drop(table_of(["C1 A2 T31 . M1", ". . . . O2"]), (4, 0), (2, 0)) fails :in_the_way
  expect drop(table_of(["C1 A2 T31 . T2", ". . . . O3"]), (4, 0), (2, 0)) fails :no_crossing
}

test "two runs join though one has another crossing, or its twin, for their shared letter" {
  spare = each("R52", "R12")
  table = table_of([". . . . D1", "R12 H2 Y3 . {spare}", ". . . . U3", ". . . . M4"])
  (from, to) = each(((4, 1), (0, 1)), ((0, 1), (4, 1)))
  expect drop(table, from, to) == (["D1 . .", "R12 H2 Y3", "U3 . .", "M4 . ."], spare)
}

test "a crossing isn't given up if its run needs another number, or if it joins two runs" {
  expect drop(table_of(["R12 H2 . R53", ". . . U4"]), (3, 0), (0, 0)) fails :no_crossing
  expect drop(table_of(["R12 H2 . . . D1", ". . . . A4 R52"]), (5, 1), (0, 0)) fails :in_the_way
}

// Drops TOP on the end of CAT, given the T of each, and returns what's left in the rack.
fn rack_after(in_cat: Str, in_top: Str, loose: Str) -> Text {
  table = table_of(["C1 A2 {in_cat} . {in_top}", ". . . . O2", ". . . . P3"], loose: loose)
  drop(table, (4, 1), (2, 1)).1
}

test "a pane that's there comes first, and then one that suits the runs as they lie" {
  expect rack_after("T13", "T31", "") == "T13" and rack_after("T31", "T13", "") == "T13"
  expect rack_after("T3", "T13", "T31") == "T3 T31"
  expect rack_after("T3", "T1", "T13 T31") == "T1 T13 T3"
  expect rack_after("T35", "T41", "T13") == "T35 T41"
}

test "a loose crossing that needs a Turn comes before one that's laid elsewhere" {
  rows: List<Text> = ["C1 A2 T3 . T1 . T31", ". . . . O2"]
  expect drop(table_of(rows), (4, 0), (2, 0)) fails :crossing_elsewhere('T')
  expect drop(table_of(rows, loose: "T13"), (4, 0), (2, 0))
    == (["C1 A2 T13 . . . T31", ". . O2 . . . ."], "T1 T3")
}

test "a run that's sideways doesn't join one that isn't, and a misnumbered line joins nothing" {
  table = table_of([each("C51 A2 T3 . T1", "C7 A2 T3 . T1"), ". . . . O52"], loose: "T31 T13")
  expect drop(table, (4, 0), (2, 0)) fails :no_crossing
}

test "a loose crossing isn't fetched if the Turn that it needs would break a run" {
  table = table_of(
    ["B1 U2 T3 T4 E5 R6 . T41", ". . . . . . . E2", ". . . . . . . A3"],
    loose: "E25 A32 E65",
  )
  expect drop(table, (7, 1), (4, 0)) fails :no_crossing
}

test "runs don't join if other glass would lengthen one, or is under it" {
  last_row = each(". . S4", ". . X9")
  table = table_of(["C1 A2 T31 . T1", ". . . . O2", ". . . . P3", last_row])
  expect drop(table, (4, 0), (2, 0)) fails :in_the_way
  expect drop(
    table_of(["C1 A2 T31 . T1", ". . . . O2", ". . X9 . P3"]),
    (4, 0),
    (2, 0),
  ) fails :in_the_way
}

// Drops CAT across the tops of CO and TO.
fn bridge(first: Str, loose: Str) -> (List<Text>, Text) {
  drop(table_of(["C1 . {first} . C1 A2 T3", "O2 . O2"], loose: loose), (4, 0), (0, 0))
}

test "a piece that crosses in two places joins at both, or at neither" {
  expect bridge("T1", "C11 T31") == (["C11 A2 T31", "O2 . O2"], "C1 C1 T1 T3")
  expect bridge("T13", "C11 T31") == (["C11 A2 T13", "O2 . O2"], "C1 C1 T3 T31")
  expect bridge("T1", each("C11", "T31")) fails :no_crossing
  expect bridge("T31", "") fails :no_crossing
}

test "a run joins two that lie side by side, though their panes make a line under it" {
  table = table_of([". . A1", ". O1 T2 . H1 O2 T3", ". X2"], loose: "O21 T32")
  expect drop(table, (5, 1), (1, 1)) == ([". . A1", "H1 O21 T32", ". X2 ."], "O1 O2 T2 T3")
  expect drop(table, (1, 1), (5, 1)) == drop(table, (5, 1), (1, 1))
}

test "two joints have to agree on whether the whole needs a Turn" {
  rows: List<Text> = ["A1 . E1 . G1 A2 T3 E4", "X2 . X2"]
  expect drop(table_of(rows, loose: "A21 E14"), (5, 0), (0, 0)) fails :no_crossing
  expect drop(table_of(rows, loose: "A21 A12 E14"), (5, 0), (0, 0)).0
    == ["G1 A12 T3 E14", ". X2 . X2"]
}

test "two joints that call for the same crossing need one each" {
  rows: List<Text> = [
    ". . A1 . B11 C2 A3", ". . D2 . E2", ". . . . F3", ". . A1 . G14 H2 A3", ". . D2",
  ]
  expect drop(table_of(rows, loose: "A31"), (6, 0), (2, 0)) fails :no_crossing
  expect drop(table_of(rows, loose: "A31 A31"), (6, 0), (2, 0)).1 == "A1 A1 A3 A3"
}

test "along one line, or onto a lone pane, a stand-in gives way and nothing is fetched" {
  expect drop(table_of(["C1 A25 . A2 T3"]), (3, 0), (1, 0)) == (["C1 A25 T3"], "A2")
  expect drop(table_of(["A52 . C1 A2 T3"]), (3, 0), (0, 0)) == (["C1 A52 T3"], "A2")
  expect drop(
    table_of([each("C1 A2 . A2 T3", ". A2 . A2 T3")], loose: "A22"),
    (3, 0),
    (1, 0),
  ) fails :in_the_way
}

test "a run that overlaps one line at a crossing may finish it, but can't spoil it" {
  expect drop(table_of(["C1 A2 T31 . T1", ". . O2 . O2"]), (4, 0), (2, 0)) fails :in_the_way
  expect drop(table_of(["C1 A2 T31 . T3 S4", ". . O2"]), (4, 0), (2, 0))
    == (["C1 A2 T31 S4", ". . O2 ."], "T3")
  expect drop(table_of(["C1 A2 T31 . T1 E2 A3", ". . O2"]), (4, 0), (2, 0)) fails :no_crossing
}
