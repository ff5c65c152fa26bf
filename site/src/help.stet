// How to play, which also welcomes a first visit.
import ./glass { Glass, left_of, side, top_of }
import ./keys { KeySheet }
import ./rules/drawing { Drawing }
import ./rules/own { fewest_words, most_words }
import ./panel { Panel }

pub view Help(on.close) {
  <Panel title="The drawing is lost" on.close={on.close()}>
    <p class="story">
      "A crossword window has been taken down, and only its loose panes are left. Use every one, in a single connected window, and the sun will come through."
    </p>
    <div class="lessons">
      <figure>
        <Example rows="GLOW"/>
        <figcaption>
          "A pane's number is its place in its word. The word may run across or down."
        </figcaption>
      </figure>
      <figure>
        <Example rows="..I/SUN/..K"/>
        <figcaption>
          "A crossing has two numbers, one across and one down. Words join only there."
        </figcaption>
      </figure>
    </div>
    <p>
      "Tap loose panes to lay them in a row, or drag them, or just type. Tap a square to work there, and tap it again to go the other way. The window's title is a clue to its words."
    </p>
    <details>
      <summary>"Moving glass, and the keys"</summary>
      <ul>
        <li>
          "Panes whose numbers follow on are dragged as one piece. Hold Shift to take just one, or tap it and choose Put back."
        </li>
        <li>
          "Drop or slide a run across another at their shared letter. They join if a crossing pane keeps both counting up, as they lie or after one Turn. That pane is one of the two that meet, or else comes from the rack, and any that it replaces go back."
        </li>
        <li>
          "When the rack has more than it shows, swipe up or down to scroll it. To drag a pane out of it then, set off sideways."
        </li>
        <li>"Drag the bare table to move it, and pinch to zoom."</li>
        <li>"The arrow keys move the blue square, and with Shift they slide the piece there."</li>
      </ul>
      <KeySheet/>
    </details>
    <details>
      <summary>"Making and sending a window"</summary>
      <ul>
        <li>
          "In the chapel, choose Make a window, and give it a title and {fewest_words} to {most_words} built-in words. It hangs under Your windows until you remove it."
        </li>
        <li>
          "Rename, under any of your windows, changes its title and keeps your work. A link that you copied earlier still opens the old title."
        </li>
        <li>
          "Copy link, the chain at the top, sends whichever window is open. Your friend gets the same panes, and none of your work."
        </li>
      </ul>
    </details>
    <button class="primary begin" autofocus on.click={on.close()}>"To the light table"</button>
  </Panel>
}

// An example is cut as a real window is, so its numbers can't be wrong.
view Example(rows: Str) {
  drawing = Drawing.read(rows)
  table = drawing.cut()
  (width, height) = (F64(drawing.bounds().width()) * side, F64(drawing.bounds().height()) * side)

  <svg viewBox="0 0 {width} {height}" width={0.85 * width} aria-hidden="true">
    for cell, id in table.laid key id {
      <g transform="translate({left_of(cell)} {top_of(cell)})"><Glass pane={table.panes[id]}/></g>
    }
  </svg>
}
