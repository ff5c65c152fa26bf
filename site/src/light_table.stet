// The light table. A press on a pane picks it up, and one on bare table pans or pinches.
import browser
import icons { Icon }
import extra/gestures
import ./camera
import ./game
import ./glass { left_of, side, top_of }
import ./hand
import ./marks { ChalkMarks, Cursor, HintGlow, Leads, Panes }
import ./play
import ./rules/grid { Bounds, Cell }
import ./rules/pieces
import ./rules/runs

// The camera also makes room for the chalk, and for a word to be laid from the cursor.
live work_area =
  Bounds.around(game.table.laid.keys() + runs.chalk_marks(game.table).keys() + [game.bench.cursor])

fn watch_size(frame: HTMLElement) {
  ResizeObserver(_ => resize(F64(frame.client_width), F64(frame.client_height))).observe(frame)
}

fn resize(width: F64, height: F64) { camera.resize(width, height, @work_area, game.bench.cursor) }

pub fn show_all() { camera.fit(@work_area, game.bench.cursor) }

var pointers = gestures.Pointers.new()

// Whether the press began on a pane. It doesn't turn into a pan if the drag is called off.
var is_dragging = false

fn press(event: PointerEvent) {
  if event.button != 0 { return }
  @pointers.press(event)
  cell = camera.cell_at(event.x, event.y)
  @is_dragging = @pointers.count() == 1 and game.table.laid.has(cell)
  if not @is_dragging { return hand.cancel() }
  cells: List<Cell> = if event.shift { [cell] } else { pieces.piece_at(game.table, cell) }
  hand.pick_up(:piece(cells, cell), event)
}

fn move(event: PointerEvent) {
  motion = @pointers.move(event) else return
  if @is_dragging { hand.follow(event) } else { camera.steer(motion) }
}

fn lift(event: PointerEvent) {
  is_tap = @pointers.lift(event)
  if not hand.let_go(event) and is_tap { play.choose(camera.cell_at(event.x, event.y)) }
}

pub view LightTable() {
  task frame_new_window {
    restart on game.puzzle

    show_all()
  }

  task follow_work {
    restart on @work_area, game.bench.cursor

    camera.keep_in_view(@work_area, game.bench.cursor)
  }

  <div class="frame">
    <div
      id="table"
      role="application"
      aria-label="Light table. Type to lay panes, and move with the arrow keys."
      tabindex="0"
      class.carrying={hand.is_carrying}
      on.mount={watch_size(element)}
      on.pointerdown={press(event)}
      on.pointermove={move(event)}
      on.pointerup={lift(event)}
      on.pointercancel={
        @pointers.cancel(event)
        hand.cancel()
      }
      on.wheel.prevent={camera.steer(gestures.wheel(event))}
    >
      <svg>
        <g
          class="surface"
          class.gliding={not camera.is_steered}
          style.transform="translate({camera.place.x}px, {camera.place.y}px) scale({camera.place.scale})"
        >
          <Squares/>
          <ChalkMarks table={hand.table_left}/>
          <Panes table={game.table}/>
          <Leads table={hand.table_left}/>
          if not hand.is_carrying { <Cursor/> }
          <HintGlow/>
          <hand.Landing/>
        </g>
      </svg>
    </div>
    if camera.is_steered {
      <button class="show-all small" on.click={show_all()}>
        <Icon name={icons.scan}/>"Show all"
      </button>
    }
  </div>
}

// The squares are drawn well past the frame, around wherever the camera is.
view Squares() {
  live corner = camera.cell_at(0.0, 0.0).minus(Cell { x: 40, y: 40 })

  <pattern id="squares" width={side} height={side} patternUnits="userSpaceOnUse">
    <path class="square" d="M0 60V0H60"/>
  </pattern>
  <rect class="origin" width={side} height={side}/>
  <rect
    class="squares"
    x={left_of(@corner)}
    y={top_of(@corner)}
    width={240.0 * side}
    height={240.0 * side}
  />
}
