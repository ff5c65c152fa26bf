import ./grid { origin }

fn two_panes() -> Table {
  Table([Pane { letter: 'A', numbers: :single(1) }, Pane { letter: 'T', numbers: :single(2) }])
}

test "a pane that's laid again leaves its first cell" {
  var table = two_panes()
  table.lay(0, origin)
  table.lay(0, origin.step(:down))
  expect table.pane_at(origin) is none
  expect table.place_of(0) == Cell { x: 0, y: 1 }
  expect table.loose() == [1]
}

test "a pane that's covered or lifted goes back to the rack" {
  var table = two_panes()
  table.lay(0, origin)
  table.lay(1, origin)
  expect table.loose() == [0]
  table.lift(origin)
  expect table.loose() == [0, 1]
}
