// Glass that's in the air during a hint, and how it's put down again without coming apart.
import ./grid { Axis, Cell, cell_at }
import ./pieces { Move, spread }
import ./room { shift_to_clear }
import ./table { Table }

// Panes, by the cells that they're to lie in.
pub type Layout = Map<Cell, Int>

// Two panes, of which the second lies just after the first.
pub spec data Bond { first: Int, second: Int, axis: Axis }

pub spec fn has_bond_at(layout: Layout, bond: Bond, cell: Cell) -> Bool {
  layout.get(cell) == bond.first
    and cell.along(bond.axis, 1) is some(next)
    and layout.get(next) == bond.second
}

pub spec fn has_bond(layout: Layout, bond: Bond) -> Bool {
  any cell, _ in layout { has_bond_at(layout, bond, cell) }
}

pub spec fn has_pane(layout: Layout, id: Int) -> Bool {
  any _, own in layout { own == id }
}

pub spec fn has_no_pane_twice(layout: Layout) -> Bool {
  every here, id in layout {
    every there, other in layout { id != other or here == there }
  }
}

pub spec fn are_apart(layout: Layout, other: Layout) -> Bool {
  every _, id in layout { not has_pane(other, id) }
}

// No pane is in two places, among the layouts and the `rest`.
pub spec fn are_all_apart(layouts: [Layout], rest: Layout) -> Bool {
  every k, layout in layouts {
    has_no_pane_twice(layout)
      and are_apart(layout, rest)
      and every earlier in 0..k { are_apart(layouts[earlier], layout) }
  }
}

// The layouts were taken out of `whole`, and left the `rest` as it lay.
pub spec fn is_split(whole: Layout, layouts: [Layout], rest: Layout) -> Bool {
  are_all_apart(layouts, rest)
    and (every cell, id in rest { whole.get(cell) == id })
    and every layout in layouts {
      every _, id in layout { has_pane(whole, id) }
    }
}

pub spec fn is_bonded_in(layouts: [Layout], rest: Layout, bond: Bond) -> Bool {
  has_bond(rest, bond) or any layout in layouts { has_bond(layout, bond) }
}

// Each of the whole's panes is in just one of the two, in the cell where it was.
pub spec fn is_parted(whole: Layout, piece: Layout, rest: Layout) -> Bool {
  (every cell, id in piece { whole.get(cell) == id and not rest.has(cell) })
    and (every cell, id in rest { whole.get(cell) == id })
    and every cell, _ in whole { piece.has(cell) or rest.has(cell) }
}

// The two have the same panes, and the same bonds.
pub spec fn is_alike(layout: Layout, other: Layout) -> Bool {
  (every _, id in other { has_pane(layout, id) })
    and (if has_no_pane_twice(layout) { has_no_pane_twice(other) })
    and every bond: Bond {
      if has_bond(layout, bond) { has_bond(other, bond) }
    }
}

pub fn part_of(layout: Layout, cells: [Cell]) -> Layout {
  claim every cell in cells { layout.has(cell) }
  claim every cell: Cell {
    result.get(cell) == if cells.has(cell) { layout.get(cell) } else { none }
  }

  var part = Layout()
  for cell in cells { part[cell] = layout[cell] }
  part
}

// Takes out the panes that touch the one at `start`, however long the way.
pub fn take_piece(edit rest: Layout, start: Cell) -> Layout {
  claim is_parted(old rest, result, rest)
  claim every bond: Bond {
    if has_bond(old rest, bond) { has_bond(result, bond) or has_bond(rest, bond) }
  }

  spec whole = rest
  piece = part_of(rest, spread(start, (_, cell) => rest.has(cell)))
  rest.retain((cell, _) => not piece.has(cell))
  prove every here, _ in whole {
    every there, _ in whole {
      if here.touches(there) { piece.has(here) == piece.has(there) }
    }
  }

  prove every bond: Bond {
    every cell, _ in whole {
      if has_bond_at(whole, bond, cell) {
        has_bond_at(piece, bond, cell) or has_bond_at(rest, bond, cell)
      }
    }
  }

  piece
}

pub fn shifted(layout: Layout, shift: Cell) -> Layout {
  claim every cell, id in result {
    cell_at(cell.x - shift.x, cell.y - shift.y) is some(from) and layout.get(from) == id
  }

  claim is_alike(layout, result)

  var moved = Layout()
  for cell, id in layout { moved[cell.plus(shift)] = id }
  prove every cell, id in layout {
    cell_at(cell.x + shift.x, cell.y + shift.y) is some(to) and moved.get(to) == id
  }

  moved
}

// Lays loose panes in empty cells.
pub fn put_down(edit table: Table, layout: Layout) {
  proved require has_no_pane_twice(layout) and are_apart(layout, table.laid)
  proved require every cell, _ in layout { not table.laid.has(cell) }
  claim table.panes == old table.panes
  claim every cell: Cell {
    table.laid.get(cell)
      == if layout.has(cell) { layout.get(cell) } else { (old table.laid).get(cell) }
  }

  claim every bond: Bond {
    if has_bond(layout, bond) or has_bond(old table.laid, bond) { has_bond(table.laid, bond) }
  }

  for cell, id in layout {
    invariant every it: Cell {
      table.laid.get(it)
        == if layout.has(it) and not _rest.has(it) {
          layout.get(it)
        } else {
          (old table.laid).get(it)
        }
    }

    table.lay(id, cell)
  }
}

// Lays each layout in a clear place, near its own.
pub fn put_aside(edit table: Table, layouts: [Layout]) {
  proved require are_all_apart(layouts, table.laid)
  claim table.panes == old table.panes
  claim every bond: Bond {
    if is_bonded_in(layouts, old table.laid, bond) { has_bond(table.laid, bond) }
  }

  for k, layout in layouts {
    invariant every later in k..layouts.size { are_apart(layouts[later], table.laid) }

    put_down(edit table, shifted(layout, shift_to_clear(table, layout.keys())))
  }
}
