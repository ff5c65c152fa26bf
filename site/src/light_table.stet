// The light table, with its panes, their leads, the chalk marks and the cursor.
import browser
import ./camera
import ./game
import ./glass { Glass, left_of, side, top_of }
import ./rules/grid { Bounds, Cell }
import ./rules/runs
import ./rules/table { Table }

// The camera also makes room for the chalk, and for a word to be laid from the cursor.
live work_area =
  Bounds.around(game.table.laid.keys() + runs.chalk_marks(game.table).keys() + [game.bench.cursor])

fn watch_size(frame: HTMLElement) {
  ResizeObserver(_ => camera.resize(F64(frame.client_width), F64(frame.client_height), @work_area))
    .observe(frame)
}

pub view LightTable() {
  task follow_work {
    restart on @work_area

    camera.keep_in_view(@work_area)
  }

  <div class="frame">
    <div
      id="table"
      role="presentation"
      on.mount={watch_size(element)}
      on.click={game.choose(camera.cell_at(event.x, event.y))}
    >
      <svg role="group" aria-label="Light table">
        <g
          class="surface"
          style.transform="translate({camera.place.x}px, {camera.place.y}px) scale({camera.place.scale})"
        >
          <Squares/>
          <ChalkMarks table={game.table}/>
          <Panes table={game.table}/>
          <Leads table={game.table}/>
          <Cursor/>
        </g>
      </svg>
    </div>
  </div>
}

// The squares are drawn well past the frame, around wherever the camera is.
view Squares() {
  live corner = camera.cell_at(0.0, 0.0).minus(Cell { x: 40, y: 40 })

  <pattern id="squares" width={side} height={side} patternUnits="userSpaceOnUse">
    <path class="square" d="M0 60V0H60"/>
  </pattern>
  <rect
    class="squares"
    x={left_of(@corner)}
    y={top_of(@corner)}
    width={240.0 * side}
    height={240.0 * side}
  />
}

view ChalkMarks(table: Table) {
  for cell, chalk in runs.chalk_marks(table) key (cell.x, cell.y) {
    <g
      class="chalk tint-{glass.tint_of(chalk.number)}"
      transform="translate({left_of(cell)} {top_of(cell)})"
      aria-hidden="true"
    >
      <rect x="6" y="6" width="48" height="48" rx="6"/>
      <text x="30" y="38">"{chalk.number}"</text>
    </g>
  }
}

view Panes(table: Table) {
  for id, pane in table.panes key id {
    cell = table.place_of(id) else continue
    <g
      class="pane"
      class.in-word={game.words_made.any(word => word.cells().has(cell))}
      role="img"
      aria-label={pane.label()}
      data-cell="{cell.x},{cell.y}"
      style.transform="translate({left_of(cell)}px, {top_of(cell)}px)"
    >
      <Glass pane={pane}/>
    </g>
  }
}

// A strip of lead joins panes whose numbers agree, and a whole word is leaded all round.
view Leads(table: Table) {
  for word in game.words_made key (word.start.x, word.start.y, word.axis) {
    (x, y, length) = (left_of(word.start), top_of(word.start), F64(word.panes.size) * side)
    (width, height) = if word.axis == :across { (length, side) } else { (side, length) }
    <rect class="word-lead" x={x} y={y} width={width} height={height} rx="2" pathLength="1"/>
  }
  for seam in runs.seams(table) key (seam.cell.x, seam.cell.y, seam.axis) {
    <g transform="translate({left_of(seam.cell) + 30.0} {top_of(seam.cell) + 30.0}) rotate({if seam.axis == :down { 90 } else { 0 }})">
      if seam.is_sound {
        <path class="lead" d="M30 -28V28"/>
      } else {
        <g class="clash"><circle cx="30" r="7.5"/><path d="M27 -3l6 6m0 -6l-6 6"/></g>
      }
    </g>
  }
}

view Cursor() {
  live cell = game.bench.cursor

  <g
    class="cursor"
    data-cell="{@cell.x},{@cell.y}"
    data-axis={game.bench.axis.name}
    style.transform="translate({left_of(@cell)}px, {top_of(@cell)}px)"
  >
    <rect x="-1" y="-1" width="62" height="62" rx="6"/>
    if game.bench.axis == :across {
      <path d="M62 21l11 9l-11 9Z"/>
    } else {
      <path d="M21 62l9 11l9 -11Z"/>
    }
  </g>
}
