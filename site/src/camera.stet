// Which part of the endless table is in the frame.
import extra/gestures { Motion, Placement }
import ./glass { side }
import ./rules/grid { Bounds, Cell }

// The camera keeps at least this many cells in view each way, and this margin round the panes.
const fewest_cells = 8.5
const margin = 1.0
const smallest_scale = 0.1
const largest_scale = 1.2

// The player may zoom in further than the camera goes by itself.
const closest_scale = 2.0 * largest_scale

pub var place = Placement {}
var width = 0.0
var height = 0.0

// Once the player has panned or zoomed, the camera keeps their scale until they ask to see it all.
pub var is_steered = false

pub fn resize(width: F64, height: F64, bounds: Bounds, cursor: Cell) {
  (@width, @height) = (width, height)
  if not @is_steered { fit(bounds, cursor) }
}

// If there's too much to show even at the smallest scale, the cursor comes first.
pub fn fit(bounds: Bounds, cursor: Cell) {
  room_across = @width / max(F64(bounds.width()) + 2.0 * margin, fewest_cells)
  room_down = @height / max(F64(bounds.height()) + 2.0 * margin, fewest_cells)
  center_on(bounds, (min(room_across, room_down) / side).clamp(smallest_scale, largest_scale))
  keep_cursor(cursor)
  @is_steered = false
}

pub fn steer(motion: Motion) {
  @place.follow(motion, min_scale: smallest_scale, max_scale: closest_scale)
  @is_steered = true
}

// Zooms with the cursor in the middle, since that's where a player with no pointer is looking.
pub fn zoom(factor: F64, cursor: Cell) {
  center_on(Bounds.around([cursor]), (@place.scale * factor).clamp(smallest_scale, closest_scale))
  @is_steered = true
}

// A table that keeps shifting is hard to work on, so this moves only if something is out of sight.
pub fn keep_in_view(bounds: Bounds, cursor: Cell) {
  if @is_steered {
    keep_cursor(cursor)
  } else if not shows(bounds.first) or not shows(bounds.last) {
    fit(bounds, cursor)
  }
}

fn keep_cursor(cursor: Cell) {
  if not shows(cursor) { center_on(Bounds.around([cursor]), @place.scale) }
}

fn center_on(bounds: Bounds, scale: F64) {
  @place = Placement {
    x: @width / 2.0 - (F64(bounds.first.x) + F64(bounds.width()) / 2.0) * side * scale,
    y: @height / 2.0 - (F64(bounds.first.y) + F64(bounds.height()) / 2.0) * side * scale,
    scale,
  }
}

fn shows(cell: Cell) -> Bool {
  size = side * @place.scale
  (x, y) = (@place.x + F64(cell.x) * size, @place.y + F64(cell.y) * size)
  0.3 * size <= x <= @width - 1.3 * size and 0.3 * size <= y <= @height - 1.3 * size
}

// The cell under a point of the frame.
pub fn cell_at(x: F64, y: F64) -> Cell {
  (left, top) = @place.point_under(x, y)
  Cell { x: cell_index(left), y: cell_index(top) }
}

fn cell_index(distance: F64) -> Int { (distance / side).floor().to_int() else 0 }
