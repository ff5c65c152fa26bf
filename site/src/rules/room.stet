// Finds room on the table, of which there's always more.
import ./grid { Cell, cell_at }
import ./runs { chalk_marks }
import ./table { Table }

// A short shift after which none of the cells touches a pane or a chalk mark, even at a corner.
pub fn shift_to_clear(table: Table, cells: [Cell]) -> Cell {
  claim every cell in cells {
    cell_at(cell.x + result.x, cell.y + result.y) is some(target)
      and not table.laid.has(target)
      and every other, _ in table.laid { not target.touches(other) }
  }

  taken = Set.of(table.laid.keys() + chalk_marks(table).keys())
  var distance = 0
  loop {
    for shift in ring(distance) {
      if cells.all(cell => is_clear_around(taken, cell.plus(shift))) { return shift }
    }

    distance += 1
  }
}

// The shifts that take this many steps, with the downward ones first, as on a page.
fn ring(distance: Int) -> List<Cell> {
  var shifts = List<Cell>()
  for y in reverse -distance..=distance {
    x = distance - y.abs()
    shifts.extend([Cell { x, y }, Cell { x: -x, y }])
  }

  shifts
}

fn is_clear_around(taken: Set<Cell>, cell: Cell) -> Bool {
  claim if result {
    not taken.has(cell) and every other in taken { not cell.touches(other) }
  }

  [-1, 0, 1].all(x => [-1, 0, 1].all(y => not taken.has(cell.plus(Cell { x, y }))))
}
