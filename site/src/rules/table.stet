// The light table. A pane's id is its index in `panes`, and one that isn't laid is in the rack.
import ./grid { Axis, Cell }
import ./pane { Pane }

pub type Table { pub readonly panes: List<Pane>, pub readonly laid: Map<Cell, Int> }
  // Only the window's own panes are laid, and none is in two places.
  claim every _, id in @laid { 0 <= id < @panes.size }
  claim every here, id in @laid {
    every there, other in @laid { id != other or here == there }
  }
  claim every method { @panes == old @panes }

pub fn Table.new(take panes: List<Pane>) -> Table {
  claim result.panes == panes and result.laid.is_empty()

  Table { panes, laid: Map() }
}

pub fn Table.pane_at(self, cell: Cell) -> Pane? {
  claim (result is none) == not @laid.has(cell)
  claim if @laid.get(cell) is some(id) { result == @panes[id] }
  claim never panics

  @panes[try @laid.get(cell)]
}

// The pane that lies `count` cells along the axis from this one, if any does.
pub spec fn Table.pane_along(self, cell: Cell, axis: Axis, count: Int) -> Pane? {
  @pane_at(try cell.along(axis, count))
}

// Whether both of the cell's neighbors along the axis are empty.
pub fn Table.is_alone(self, cell: Cell, axis: Axis) -> Bool {
  claim result == (@pane_along(cell, axis, -1) is none and @pane_along(cell, axis, 1) is none)

  not @laid.has(cell.step(axis)) and not @laid.has(cell.step(axis, count: -1))
}

// Whether the cell has a neighbor across and a neighbor down.
pub fn Table.is_in_two_runs(self, cell: Cell) -> Bool {
  Axis.all.all(axis => not @is_alone(cell, axis))
}

pub fn Table.place_of(self, id: Int) -> Cell? {
  claim if result is some(cell) { @laid.get(cell) == id }
  claim (result is none) == every _, other in @laid { other != id }

  for cell, other in @laid {
    if other == id { return cell }
  }

  none
}

// The ids of the panes in the rack.
pub fn Table.loose(self) -> List<Int> {
  claim every id: Int {
    result.has(id) == (0 <= id < @panes.size and @place_of(id) is none)
  }

  var ids = List<Int>()
  for id in 0..@panes.size {
    if @place_of(id) is none { ids.push(id) }
  }

  ids
}

// Lays a pane, from the rack or from another cell. Whatever lay in its place goes back to the rack.
pub fn Table.lay(edit self, id: Int, cell: Cell) {
  require 0 <= id < @panes.size
  claim @panes == old @panes
  claim @laid.get(cell) == id
  claim every other: Cell {
    spec before = (old @laid).get(other)
    other == cell or @laid.get(other) == if before == id { none } else { before }
  }

  if @place_of(id) is some(from) { @laid.swap_remove(from) }
  @laid[cell] = id
}

// Returns the pane in this cell to the rack, if there is one.
pub fn Table.lift(edit self, cell: Cell) {
  claim @panes == old @panes
  claim not @laid.has(cell)
  claim every other: Cell { other == cell or @laid.get(other) == (old @laid).get(other) }

  @laid.swap_remove(cell)
}

pub fn Table.lift_all(edit self, cells: [Cell]) {
  claim @panes == old @panes
  claim every cell: Cell {
    @laid.get(cell) == if cells.has(cell) { none } else { (old @laid).get(cell) }
  }

  for cell in cells { @lift(cell) }
}
