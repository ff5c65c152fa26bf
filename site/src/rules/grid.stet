// The squares of the light table, which has no edges. x grows to the right, and y downward.

pub type Axis = across | down

pub fn Axis.other(self) -> Axis {
  match self {
    :across => :down
    :down => :across
  }
}

pub data Cell { x: Int, y: Int }

pub const origin = Cell { x: 0, y: 0 }

// The cell that's `count` further along the axis, or back along it if that's negative.
pub fn Cell.step(self, axis: Axis, count: Int = 1) -> Cell {
  claim @along(axis, count) == result

  match axis {
    :across => Cell { x: @x + count, y: @y }
    :down => Cell { x: @x, y: @y + count }
  }
}

// A claim's numbers have no limit, so for it there's no cell past the end of an Int.
pub spec fn cell_at(x: Int, y: Int) -> Cell? {
  if not (Int.min_value() <= x <= Int.max_value()) { return none }
  if not (Int.min_value() <= y <= Int.max_value()) { return none }
  Cell { x, y }
}

pub spec fn Cell.along(self, axis: Axis, count: Int) -> Cell? {
  if axis == :across { cell_at(@x + count, @y) } else { cell_at(@x, @y + count) }
}

pub spec fn Cell.touches(self, other: Cell) -> Bool {
  (@x - other.x).abs() + (@y - other.y).abs() == 1
}

pub fn Cell.plus(self, offset: Cell) -> Cell { Cell { x: @x + offset.x, y: @y + offset.y } }

pub fn Cell.minus(self, other: Cell) -> Cell { Cell { x: @x - other.x, y: @y - other.y } }

// The same offset with across and down exchanged.
pub fn Cell.turned(self) -> Cell { Cell { x: @y, y: @x } }

pub fn Cell.neighbors(self) -> [Cell; 4] {
  claim every other: Cell { result.has(other) == @touches(other) }

  [@step(:across), @step(:down), @step(:across, count: -1), @step(:down, count: -1)]
}

// A rectangle of cells, which includes both of its corners.
pub data Bounds { first: Cell, last: Cell }

// The smallest rectangle that holds all the cells. With no cells, it's just the origin.
pub fn Bounds.around(cells: [Cell]) -> Bounds {
  (xs, ys) = (cells.map(cell => cell.x), cells.map(cell => cell.y))
  Bounds {
    first: Cell { x: xs.min() else 0, y: ys.min() else 0 },
    last: Cell { x: xs.max() else 0, y: ys.max() else 0 },
  }
}

pub fn Bounds.width(self) -> Int { @last.x - @first.x + 1 }

pub fn Bounds.height(self) -> Int { @last.y - @first.y + 1 }

expect Bounds.around([Cell { x: 2, y: -1 }, Cell { x: -3, y: 0 }]).width() == 6
expect Bounds.around([Cell { x: 2, y: -1 }, Cell { x: -3, y: 0 }]).height() == 2
