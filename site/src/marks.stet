// What's drawn on the light table: the panes, their leads, the chalk and the cursor.
import ./game
import ./glass { Glass, left_of, side, top_of }
import ./hand
import ./messages
import ./rules/runs
import ./rules/table { Table }

pub view ChalkMarks(table: Table) {
  for cell, chalk in runs.chalk_marks(table) key (cell.x, cell.y) {
    <g
      class="chalk tint-{glass.tint_of(chalk.number)}"
      transform="translate({left_of(cell)} {top_of(cell)})"
      aria-hidden="true"
    >
      <rect x="6" y="6" width="48" height="48" rx="6"/>
      <text x="30" y="38">"{chalk.number}"</text>
    </g>
  }
}

pub view Panes(table: Table) {
  for id, pane in table.panes key id {
    cell = table.place_of(id) else continue
    <g
      class="pane"
      class.hinted={messages.hinted_cell is not none}
      class.lifted={hand.is_carrying_pane(id)}
      class.in-word={game.words_made.any(word => word.cells().has(cell))}
      role="img"
      aria-label={pane.label()}
      data-cell="{cell.x},{cell.y}"
      style.transform="translate({left_of(cell)}px, {top_of(cell)}px)"
    >
      <Glass pane={pane}/>
    </g>
  }
}

// A strip of lead joins panes whose numbers agree, and a whole word is leaded all round.
pub view Leads(table: Table) {
  for word in runs.words_made(table) key (word.start.x, word.start.y, word.axis) {
    (x, y, length) = (left_of(word.start), top_of(word.start), F64(word.panes.size) * side)
    (width, height) = if word.axis == :across { (length, side) } else { (side, length) }
    <rect class="word-lead" x={x} y={y} width={width} height={height} rx="2" pathLength="1"/>
  }
  for seam in runs.seams(table) key (seam.cell.x, seam.cell.y, seam.axis) {
    <g transform="translate({left_of(seam.cell) + 30.0} {top_of(seam.cell) + 30.0}) rotate({if seam.axis == :down { 90 } else { 0 }})">
      if seam.is_sound {
        <path class="lead" d="M30 -28V28"/>
      } else {
        <g class="clash"><circle cx="30" r="7.5"/><path d="M27 -3l6 6m0 -6l-6 6"/></g>
      }
    </g>
  }
}

pub view Cursor() {
  live cell = game.bench.cursor

  <g
    class="cursor"
    data-cell="{@cell.x},{@cell.y}"
    data-axis={game.bench.axis.name}
    style.transform="translate({left_of(@cell)}px, {top_of(@cell)}px)"
  >
    <rect x="-1" y="-1" width="62" height="62" rx="6"/>
    if game.bench.axis == :across {
      <path d="M62 21l11 9l-11 9Z"/>
    } else {
      <path d="M21 62l9 11l9 -11Z"/>
    }
  </g>
}

pub view HintGlow() {
  cell = messages.hinted_cell else return

  <rect
    key={game.hints_taken}
    class="hint-glow"
    x={left_of(cell)}
    y={top_of(cell)}
    width={side}
    height={side}
    rx="5"
  />
}
