// Draws a pane. Its color only repeats its number, so it tells the player nothing more.
import ./rules/grid { Cell }
import ./rules/pane { Pane }

// The width of a cell in every drawing.
pub const side = 60.0

pub const tint_count = 8

pub fn left_of(cell: Cell) -> F64 { F64(cell.x) * side }

pub fn top_of(cell: Cell) -> F64 { F64(cell.y) * side }

pub fn tint_of(number: Int) -> Int { (number - 1).floor_mod(tint_count) + 1 }

pub view Glass(pane: Pane) {
  <g class="glass">
    <rect
      class="tint tint-{tint_of(pane.number(:across))}"
      x="2"
      y="2"
      width="56"
      height="56"
      rx="3"
    />
    if pane.is_crossing() {
      <path class="tint tint-{tint_of(pane.number(:down))}" d="M57 3 58 5V55q0 3-3 3H5L3 57Z"/>
    }
    <Flaws seed={Int(pane.letter) * 7 + pane.number(:down) * 13}/>
    <rect class="sheen" x="2" y="2" width="56" height="56" rx="3"/>
    <text class="letter" class.broad={pane.letter is 'M' | 'W'} x="30" y="42">
      "{Char(pane.letter)}"
    </text>
    <Numbers pane={pane}/>
  </g>
}

// Two digits are set at a fixed width, clear of the letter, the arrow and the pane's edge.
view Numbers(pane: Pane) {
  (across, down) = (pane.number(:across), pane.number(:down))

  if across < 10 {
    <text class="number" x="11" y="18">"{across}"</text>
  } else {
    <TwoDigits number={across} x={13} y={17}/>
  }
  if pane.is_crossing() {
    <path class="arrow" d="M{if across < 10 { 17.5 } else { 23.5 }} 8.5l6 3.5l-6 3.5Z"/>
    if down < 10 {
      <text class="number" x="50" y="46">"{down}"</text>
      <path class="arrow" d="M46.5 49h7l-3.5 6Z"/>
    } else {
      <TwoDigits number={down} x={48} y={55}/>
      <path class="arrow" d="M31 49h7l-3.5 6Z"/>
    }
  }
}

view TwoDigits(number: Int, x: Int, y: Int) {
  <text class="number" x={x} y={y} textLength="18" lengthAdjust="spacingAndGlyphs">"{number}"</text>
}

// Hand-blown glass has a streak and a few bubbles.
view Flaws(seed: Int) {
  <path class="streak" d="M3 {14 + seed % 30}q{14 + seed % 11} {seed % 23 - 16} 27 -2t27 -4"/>
  <circle class="bubble" cx={8 + seed % 9} cy={38 + seed % 14} r="1.4"/>
  <circle class="bubble" cx={42 + seed % 11} cy={8 + seed % 13} r="1"/>
}

// The page draws this once, and every pane refers to it.
pub view Sheen() {
  <svg class="definitions" aria-hidden="true">
    <radialGradient id="sheen" cx="0.42" cy="0.4" r="0.78">
      <stop offset="0" stop-color="#fff" stop-opacity="0.5"/>
      <stop offset="0.55" stop-color="#fff" stop-opacity="0.06"/>
      <stop offset="1" stop-color="#2a1030" stop-opacity="0.26"/>
    </radialGradient>
  </svg>
}
