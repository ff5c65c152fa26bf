// What the pointer is carrying. Nothing on the table changes until it's dropped.
import page
import ./camera
import ./game
import ./glass { Glass, left_of, side, top_of }
import ./play
import ./rules/grid { Cell, origin }
import ./rules/joins
import ./rules/pane { Pane }
import ./rules/pieces { Move }
import ./rules/table { Table }

pub type Load = loose(id: Int) | piece(cells: List<Cell>, held_by: Cell)

type Target = table(Cell) | rack | nowhere

data Grip {
  load: Load,
  table: Table,
  pointer: Int,
  x: F64,
  y: F64,
  is_lifted: Bool = false,
  target: Target = :nowhere,
}

var held: Grip? = none

// A key or another tab may change the table in the middle of a drag, which ends the drag.
live carried: Grip? = if @held is some(it) and it.is_lifted and it.table == game.table {
  it
} else {
  none
}

// The held pane may be gone by then, and with it the handler that would hear the pointer let go.
task end_drag {
  restart on game.table

  cancel()
}

pub live is_carrying = @carried is not none
pub live is_over_rack = @carried?.target == :rack

// The table without the piece that's in the air.
pub live table_left = without(@carried?.load)

fn without(load: Load?) -> Table {
  var table = copy game.table
  if load is some(:piece(cells, _)) { table.lift_all(cells) }
  table
}

pub fn is_carrying_pane(id: Int) -> Bool {
  match (@carried else return false).load {
    :loose(other) => other == id
    :piece(cells, _) => cells.any(cell => game.table.laid.get(cell) == id)
  }
}

pub fn pick_up(load: Load, event: PointerEvent) {
  @held = Grip { load, table: game.table, pointer: event.id, x: event.client_x, y: event.client_y }
}

// Call this once extra/gestures says that the press has moved too far to be a tap.
pub fn follow(event: PointerEvent) {
  grip = @held else return
  (x, y) = (event.client_x, event.client_y)
  if grip.pointer != event.id { return }
  @held = Grip { ..grip, x, y, is_lifted: true, target: target_at(x, y) }
}

// Returns whether the press had become a drag.
pub fn let_go(event: PointerEvent) -> Bool {
  grip = @held else return false
  if grip.pointer != event.id { return false }
  is_live = @is_carrying
  @held = none
  if is_live { drop(grip.load, target_at(event.client_x, event.client_y)) }
  grip.is_lifted
}

pub fn cancel() { @held = none }

fn drop(load: Load, target: Target) {
  match (load, target) {
    (:loose(id), :table(cell)) => play.drop_loose(id, cell)
    (:piece(cells, from), :table(to)) => play.drop_piece(cells, Move { from, to })
    (:piece(cells, _), :rack) => play.put_back_piece(cells)
    (:loose(_), :rack) | (_, :nowhere) => {}
  }
}

fn target_at(x: F64, y: F64) -> Target {
  if point_in("#table", x, y) is some((left, top)) { return :table(camera.cell_at(left, top)) }
  if point_in("#rack", x, y) is not none { :rack } else { :nowhere }
}

// The point, measured from the element's corner, if it's inside the element.
fn point_in(selector: Str, x: F64, y: F64) -> (F64, F64)? {
  box = try page.rect(selector)
  (left, top) = (x - box.x, y - box.y)
  if 0.0 <= left < box.width and 0.0 <= top < box.height { (left, top) } else { none }
}

// The carried panes, each with its offset from the one that's held.
fn panes_of(grip: Grip) -> List<(Cell, Pane)> {
  match grip.load {
    :loose(id) => [(origin, grip.table.panes[id])]
    :piece(cells, held_by) =>
      cells.map(cell => (cell.minus(held_by), grip.table.panes[grip.table.laid[cell]]))
  }
}

fn can_land(grip: Grip, to: Cell) -> Bool {
  :piece(cells, from) = grip.load else return true
  _ = joins.dropped(grip.table, cells, Move { from, to }) catch _ { return false }
  true
}

// The carried glass, above the whole page.
pub view Carried() {
  grip = @carried else return

  <svg class="carried" aria-hidden="true">
    <g transform="translate({grip.x} {grip.y}) scale({camera.place.scale}) translate(-30 -30)">
      for i, (offset, pane) in panes_of(grip) key i {
        <g transform="translate({left_of(offset)} {top_of(offset)})"><Glass pane={pane}/></g>
      }
    </g>
  </svg>
}

// Its shadow on the table, where it would land.
pub view Landing() {
  grip = @carried else return
  :table(to) = grip.target else return

  <g class="landing" class.blocked={not can_land(grip, to)}>
    for i, (offset, _) in panes_of(grip) key i {
      <rect
        x={left_of(to.plus(offset))}
        y={top_of(to.plus(offset))}
        width={side}
        height={side}
        rx="5"
      />
    }
  </g>
}
