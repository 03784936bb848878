// The parts of the scene that never change shape.
import ./drawing { coordinates, polygon, project }

const left = -260.0
const front = -72.0
const back = 92.0
const thickness = 15.0

pub view Desk() {
  <defs>
    <linearGradient id="varnish" x1="0" y1="0" x2="0" y2="1">
      <stop offset="0" stop-color="#c48d50"/>
      <stop offset="1" stop-color="#e6b877"/>
    </linearGradient>
  </defs>
  for depth in [back - 22.0, front + 8.0] key depth.to_fixed(0) {
    at = project(-26.0, -thickness, depth)
    <rect class="leg" class.far={depth > 0.0} x={at.x} y={at.y - 4.0} width="13" height="160"/>
  }
  <polygon class="desk-side" points={wall(0.0, front, 0.0, back)}/>
  <polygon class="desk-front" points={wall(left, front, 0.0, front)}/>
  <polygon class="desk-top" fill="url(#varnish)" points={top()}/>
  <path class="grain" d={grain()}/>
  <text class="carving" transform="translate(-172 -32) skewX(-36) scale(1 0.6)">"so bored"</text>
}

fn top() -> Text {
  corners = [(left, front), (0.0, front), (0.0, back), (left, back)]
  polygon(corners.map(((x, depth)) => project(x, 0.0, depth)))
}

fn wall(from_x: F64, from_depth: F64, to_x: F64, to_depth: F64) -> Text {
  polygon([
    project(from_x, 0.0, from_depth),
    project(to_x, 0.0, to_depth),
    project(to_x, -thickness, to_depth),
    project(from_x, -thickness, from_depth),
  ])
}

fn grain() -> Text {
  var path = ""
  for line in 1..17 {
    depth = front + F64(line) * 9.5 + 3.0 * F64(line * line).sin()
    wander = 9.0 * (F64(line) * 0.9).sin()
    path += "M{coordinates(project(left, 0.0, depth))}"
    path += "C{coordinates(project(-150.0, 0.0, depth + wander))}"
    path += " {coordinates(project(-80.0, 0.0, depth - wander))}"
    path += " {coordinates(project(0.0, 0.0, depth))}"
  }

  path
}

// The tip of its finger is at the origin.
pub view Hand() {
  <ellipse class="shadow" cx="1" cy="0.5" rx="8" ry="3"/>
  <g transform="rotate(-24)">
    <path
      class="skin"
      d="M-33 -62V-39a5 5 0 0 0 10 0v3a5.5 5.5 0 0 0 11 0v2a4 5 0 0 0 6 4V-5a6 6 0 0 0 12 0V-40c5 4 12 3 12 -4c0 -12 -6 -22 -12 -32H-28Z"
    />
    <path
      class="crease"
      d="M-23 -39v-9M-12 -36v-11M-6 -30v-16M6 -40v-9M-3 -19h6M-3 -30h6M-3 -32.5h6"
    />
    <rect class="nail" x="-3.6" y="-10" width="7.2" height="8.5" rx="3.2"/>
    <path class="sleeve" d="M-34 -84L-42 -210H18L12 -84Z"/>
    <rect class="cuff" x="-33" y="-86" width="44" height="13" rx="3"/>
  </g>
}
