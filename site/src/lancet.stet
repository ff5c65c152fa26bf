// A pointed window, 400 wide and 620 high, with a finished crossword set in its plain glass.
import ./glass { Glass, left_of, side, top_of }
import ./rules/choice { Choice }
import ./rules/grid { Bounds }
import ./rules/table { Table }
import ./rules/themes { Theme }

pub const arch = "M20 600V260Q20 96 200 14Q380 96 380 260V600Z"

// The crossword is centered in a square field below the rose.
const field_side = 316.0
const field_x = 200.0
const field_y = 420.0
const largest_scale = 1.15

const own_hue = 70

// Where the crossword goes in the window.
pub data Framing { x: F64, y: F64, scale: F64 }

pub fn Framing.of(table: Table) -> Framing {
  bounds = Bounds.around(table.laid.keys())
  (width, height) = (F64(bounds.width()) * side, F64(bounds.height()) * side)
  scale = min(field_side / max(width, height), largest_scale)
  Framing {
    x: field_x - (left_of(bounds.first) + width / 2.0) * scale,
    y: field_y - (top_of(bounds.first) + height / 2.0) * scale,
    scale,
  }
}

// The plain glass is blue, turned this many degrees round the color wheel.
pub fn ground_hue(choice: Choice) -> Int { choice.theme().map(subject_hue) else own_hue }

table subject_hue(theme: Theme) -> Int {
  :pets or :harbor or :sky or :cathedral => 0
  :orchard or :farm or :garden           => -85
  :weather or :birds                     => -35
  :music                                 => 45
  :kitchen or :castle                    => 100
}

// With no table, the window is boarded up.
pub view Lancet(table: Table?, hue: Int) {
  <path class="stonework" d={arch}/>
  if table is some(finished) {
    <g style.filter="hue-rotate({hue}deg) brightness(0.8)">
      <path class="quarries" d={arch}/>
      <path class="daylight" d={arch}/>
    </g>
    <Border/>
    <Rose/>
    <Crossword table={finished}/>
  } else {
    <path class="boards" d={arch}/>
  }
  <path class="rim" d={arch}/>
}

view Border() {
  <g transform="translate(200 330) scale(0.955 0.974) translate(-200 -330)">
    <path class="border-lead" d={arch}/>
    <path class="border-glass ruby" d={arch} pathLength="120"/>
    <path class="border-glass amber" d={arch} pathLength="120"/>
  </g>
}

// The rose has a petal in each position's color.
view Rose() {
  <g class="rose" transform="translate(200 158)">
    <circle class="rose-ground" r="84"/>
    for tint in 1..=glass.tint_count {
      <g transform="rotate({(tint - 1) * 45})">
        <path class="petal tint-{tint}" d="M0 -18C-30 -42 -22 -68 0 -82C22 -68 30 -42 0 -18Z"/>
        <circle class="bead" transform="rotate(22.5)" cy="-71" r="7"/>
      </g>
    }
    <circle class="bead" r="22"/>
    <circle class="rose-light" r="82"/>
  </g>
}

view Crossword(table: Table) {
  framing = Framing.of(table)

  <g class="crossword" transform="translate({framing.x} {framing.y}) scale({framing.scale})">
    for cell, id in table.laid key id {
      <g
        class="set-pane"
        data-letter="{Char(table.panes[id].letter)}"
        transform="translate({left_of(cell)} {top_of(cell)})"
      >
        <Glass pane={table.panes[id]}/>
        <rect class="came" width={side} height={side}/>
      </g>
    }
  </g>
}

// The page draws these once, and every window refers to them.
pub view Patterns() {
  <svg class="definitions" aria-hidden="true">
    <pattern
      id="quarries"
      width="60"
      height="60"
      patternUnits="userSpaceOnUse"
      patternTransform="translate(200 0) scale(0.8 1.15) rotate(45)"
    >
      for k in 0..9 {
        <rect
          class="quarry shade-{k * k % 7 % 4 + k / 5}"
          x={k % 3 * 20}
          y={k / 3 * 20}
          width="20"
          height="20"
        />
      }
    </pattern>
    <pattern
      id="boards"
      width="400"
      height="62"
      patternUnits="userSpaceOnUse"
      patternTransform="rotate(-4)"
    >
      <rect width="400" height="62" fill="#33261c"/>
      <path d="M0 2H400" stroke="#140e0a" stroke-width="5"/>
      <path
        d="M0 22q90 6 190 0t210 2M0 44q120 -6 220 0t180 -2"
        fill="none"
        stroke="#2a1f17"
        stroke-width="3"
      />
    </pattern>
    <radialGradient id="daylight" cx="0.42" cy="0.3" r="0.75">
      <stop offset="0" stop-color="#dff0ff" stop-opacity="0.6"/>
      <stop offset="0.5" stop-color="#8fb8ff" stop-opacity="0.12"/>
      <stop offset="1" stop-color="#05051e" stop-opacity="0.45"/>
    </radialGradient>
  </svg>
}
