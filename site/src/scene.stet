// The finished window in its wall, with the sun coming through it.
import ./glass { left_of, side, tint_of, top_of }
import ./lancet { Lancet, Framing }
import ./rules/table { Table }

// These are in the window's own units.
const sill = 600.0
const floor = 660.0
const view_box = "-150 -30 640 880"
const mote_count = 36

data Point { x: F64, y: F64 }

fn Point.text(self) -> Text { "{@x.to_fixed(1)},{@y.to_fixed(1)}" }

// Where the light from a point of the window lands. The higher the glass, the further it's thrown.
fn on_floor(point: Point) -> Point {
  height = sill - point.y
  Point {
    x: 200.0 + (point.x - 200.0) * (1.15 + height / 900.0) - 40.0 - height * 0.36,
    y: floor + 14.0 + height * 0.4,
  }
}

// A pane's corners in the window, clockwise from its top left.
data Opening { corners: List<Point>, tint: Int }

fn openings(table: Table) -> List<Opening> {
  framing = Framing.of(table)
  size = side * framing.scale
  table.laid.map((cell, id) => {
    (left, top) =
      (framing.x + left_of(cell) * framing.scale, framing.y + top_of(cell) * framing.scale)
    corners = [(left, top), (left + size, top), (left + size, top + size), (left, top + size)]
    Opening {
      corners: corners.map(((x, y)) => Point { x, y }),
      tint: tint_of(table.panes[id].number(:across)),
    }
  })
}

fn outline(points: [Point]) -> Text { points.map(point => point.text()).join(" ") }

fn Opening.patch(self) -> Text { outline(@corners.map(on_floor)) }

fn Opening.beam(self) -> Text {
  outline([@corners[3], @corners[2], on_floor(@corners[2]), on_floor(@corners[3])])
}

pub view Scene(table: Table, hue: Int) {
  live lights = openings(table)

  <div class="scene">
    <svg viewBox={view_box} role="img" aria-label="Sunlight pours through the finished window">
      <Stonework/>
      <ellipse class="halo sunlit" cx="200" cy="340" rx="520" ry="560"/>
      <g class="patches sunlit">
        <polygon
          class="wash"
          style.filter="blur(7px) hue-rotate({hue}deg)"
          points={outline(whole_window.map(on_floor))}
        />
        for i, light in @lights key i {
          <polygon class="tint-{light.tint}" points={light.patch()}/>
        }
      </g>
      <g class="glazing"><Lancet table={copy table} hue={hue}/></g>
      <g class="beams sunlit" mask="url(#beam-fade)">
        for i, light in @lights key i { <polygon class="tint-{light.tint}" points={light.beam()}/> }
      </g>
      <Shafts/>
    </svg>
    <Motes/>
  </div>
}

const whole_window: List<Point> = [
  Point { x: 20.0, y: 600.0 },
  Point { x: 20.0, y: 200.0 },
  Point { x: 200.0, y: 14.0 },
  Point { x: 380.0, y: 200.0 },
  Point { x: 380.0, y: 600.0 },
]

view Stonework() {
  <defs>
    <pattern id="ashlar" width="150" height="132" patternUnits="userSpaceOnUse">
      <path class="joint" d="M0 1H150M0 67H150M30 1V67M105 67V132"/>
    </pattern>
    <radialGradient id="halo">
      <stop offset="0.25" stop-color="#ffc978" stop-opacity="0.34"/>
      <stop offset="1" stop-color="#ffc978" stop-opacity="0"/>
    </radialGradient>
    <linearGradient id="shaft" x1="0" y1="0" x2="0" y2="1">
      <stop offset="0" stop-color="#fff6d8" stop-opacity="0.75"/>
      <stop offset="1" stop-color="#ffd98a" stop-opacity="0"/>
    </linearGradient>
    <linearGradient id="fade-in" x1="0" y1="0" x2="0" y2="1">
      <stop offset="0.35" stop-color="#181818"/>
      <stop offset="0.65" stop-color="#fff"/>
    </linearGradient>
    <mask id="beam-fade">
      <rect x="-400" y="250" width="1000" height="620" fill="url(#fade-in)"/>
    </mask>
  </defs>
  <rect class="wall" x="-2400" y="-1500" width="5200" height={floor + 1500.0}/>
  <rect class="floor" x="-2400" y={floor} width="5200" height="1500"/>
  for k in -14..=14 {
    <path class="joint" d="M{200 + k * 130} {floor}l{k * 420} 900"/>
  }
  for depth in [0, 34, 88, 170, 290, 470] {
    <path class="joint" d="M-2400 {floor + F64(depth)}h5200"/>
  }
  <rect class="sill" x="-14" y="612" width="428" height="16" rx="3"/>
}

// Broad rays fan out from the rose.
view Shafts() {
  <g class="shafts sunlit">
    for k in 0..5 {
      <path d="M{168 + k * 14} 150h12L{-250 + k * 135} 830h{-60 - k % 2 * 30}Z"/>
    }
  </g>
}

// The dust has a layer of its own, so that its drifting doesn't repaint the blurred light below.
view Motes() {
  <svg class="motes" viewBox={view_box} aria-hidden="true">
    for k in 0..mote_count {
      y = 180 + k * 97 % 560
      <circle
        cx={60 + k * 53 % 340 - y / 4}
        cy={y}
        r={0.9 + F64(k % 3) * 0.55}
        style.animation-delay="{-k * 730}ms"
      />
    }
  </svg>
}
