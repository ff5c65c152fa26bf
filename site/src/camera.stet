// Which part of the endless table is in the frame.
import extra/gestures { Placement }
import ./glass { side }
import ./rules/grid { Bounds, Cell }

// The camera keeps at least this many cells in view each way, and this margin round the panes.
const fewest_cells = 8.5
const margin = 1.0
const largest_scale = 1.2

pub var place = Placement {}
var width = 0.0
var height = 0.0

pub fn resize(width: F64, height: F64, bounds: Bounds) {
  (@width, @height) = (width, height)
  fit(bounds)
}

pub fn fit(bounds: Bounds) {
  (columns, rows) = (F64(bounds.width()), F64(bounds.height()))
  room_across = @width / max(columns + 2.0 * margin, fewest_cells)
  room_down = @height / max(rows + 2.0 * margin, fewest_cells)
  scale = (min(room_across, room_down) / side).clamp(0.05, largest_scale)
  @place = Placement {
    x: @width / 2.0 - (F64(bounds.first.x) + columns / 2.0) * side * scale,
    y: @height / 2.0 - (F64(bounds.first.y) + rows / 2.0) * side * scale,
    scale,
  }
}

// Moves only if something is out of the frame, since a table that keeps shifting is hard to work
// on.
pub fn keep_in_view(bounds: Bounds) {
  if not shows(bounds.first) or not shows(bounds.last) { fit(bounds) }
}

fn shows(cell: Cell) -> Bool {
  size = side * @place.scale
  (x, y) = (@place.x + F64(cell.x) * size, @place.y + F64(cell.y) * size)
  0.3 * size <= x <= @width - 1.3 * size and 0.3 * size <= y <= @height - 1.3 * size
}

// The cell under a point of the frame.
pub fn cell_at(x: F64, y: F64) -> Cell {
  (left, top) = @place.point_under(x, y)
  Cell { x: cell_index(left), y: cell_index(top) }
}

fn cell_index(distance: F64) -> Int { (distance / side).floor().to_int() else 0 }
