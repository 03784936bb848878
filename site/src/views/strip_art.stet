// The strip, as it's drawn on the desk.
import math { pi }
import ./drawing { coordinates, polygon, project, segment }
import ../rules/setup { Setup }
import ../rules/shape { Bend, Point, belly, height, misses_wood, underside }
import ../rules/strips { Strip }

// A slice across the strip.
data Rib { x: F64, bottom: F64, top: F64, half_width: F64 }

fn ribs(setup: Setup, bend: Bend) -> List<Rib> {
  // Neither the bottom nor the top of what's drawn passes through the wood.
  claim every i in 1..result.size {
    (a, b) = (result[i - 1], result[i])
    misses_wood(Point { x: a.x, y: a.bottom }, Point { x: b.x, y: b.bottom })
      and misses_wood(Point { x: a.x, y: a.top }, Point { x: b.x, y: b.top })
  }

  underside(setup, bend).map(point => rib_at(setup, point))
}

fn rib_at(setup: Setup, point: Point) -> Rib {
  claim identical((result.x, result.bottom), (point.x, point.y))
  claim if point.y >= 0.0 { result.top >= 0.0 }

  from_tip = setup.overhang - point.x
  Rib {
    x: point.x,
    bottom: point.y,
    top: point.y + belly(setup.strip, from_tip) + setup.strip.thickness,
    half_width: half_width(setup.strip, from_tip),
  }
}

fn half_width(strip: Strip, from_tip: F64) -> F64 {
  plain = strip.width / 2.0
  match strip {
    :spoon => {
      bowl = 19.0 * oval(from_tip, 0.0, strip.bowl + 2.0)
      handle = (3.0 + 6.5 * (from_tip / strip.length).powi(3)) * rounded_ends(strip, from_tip, 9.0)
      max(bowl, handle)
    }
    :hacksaw_blade => plain * rounded_ends(strip, from_tip, plain)
    else => plain
  }
}

// A half circle's height, from zero at each end to one in the middle.
fn oval(at: F64, from: F64, to: F64) -> F64 {
  max(0.0, 1.0 - (2.0 * (at - from) / (to - from) - 1.0).powi(2)).sqrt()
}

fn rounded_ends(strip: Strip, from_tip: F64, radius: F64) -> F64 {
  oval(min(min(from_tip, strip.length - from_tip), radius), -0.5, 2.0 * radius)
}

fn top_face(slices: [Rib]) -> Text {
  polygon(
    slices.map(rib => project(rib.x, rib.top, -rib.half_width))
      + slices.reversed().map(rib => project(rib.x, rib.top, rib.half_width))
  )
}

fn front_face(slices: [Rib]) -> Text {
  polygon(
    slices.map(rib => project(rib.x, rib.top, -rib.half_width))
      + slices.reversed().map(rib => project(rib.x, rib.bottom, -rib.half_width))
  )
}

// Where a point of the strip's top face is drawn.
pub fn on_top(setup: Setup, bend: Bend, from_tip: F64, depth: F64) -> Point {
  x = setup.overhang - from_tip
  project(x, height(setup, bend, x) + setup.strip.thickness, depth)
}

// The drawing is rounded to hundredths, so the tests read the exact length from `data-overhang`.
pub view StripArt(setup: Setup, bend: Bend) {
  live slices = ribs(setup, bend)

  <g class="strip {setup.strip.name}" data-overhang={setup.overhang}>
    <polygon class="front" points={front_face(@slices)}/>
    <polygon class="top" points={top_face(@slices)}/>
    match setup.strip {
      :plastic_ruler | :wooden_ruler => <Scale setup={setup} bend={bend}/>
      :spoon => <polygon class="hollow" points={hollow(setup, bend)}/>
      :hacksaw_blade => <Teeth setup={setup} bend={bend}/>
    }
  </g>
}

// What the eye sees of a fast swing: the strip, faintly, in many places at once.
pub view Blur(setup: Setup, swing: F64) {
  <g class="strip blur {setup.strip.name}">
    for i in 0..10 key i {
      wave = (pi * F64(i) / 9.0).cos()
      bend = Bend { half: if wave > 0.0 { :up } else { :down }, amount: swing * wave.abs() }
      <polygon
        class="top"
        points={top_face(ribs(setup, bend).filter(rib => rib.x >= -setup.hold))}
      />
    }
  </g>
}

// The scale starts at the tip, so the mark at the desk's edge gives the overhang.
view Scale(setup: Setup, bend: Bend) {
  <path class="marks" d={scale_marks(setup, bend)}/>
  for centimeters in 2..30 by 2 {
    at = on_top(setup, bend, F64(centimeters * 10), 1.5)
    <text class="numeral" transform="translate({coordinates(at)}) skewX(-30)">"{centimeters}"</text>
  }
}

fn scale_marks(setup: Setup, bend: Bend) -> Text {
  front = -setup.strip.width / 2.0
  var marks = ""
  for step in 1..120 {
    from_tip = F64(step) * 2.5
    length = if step % 4 == 0 { 12.0 } else if step % 2 == 0 { 8.0 } else { 4.5 }
    marks += segment(
      on_top(setup, bend, from_tip, front),
      on_top(setup, bend, from_tip, front + length),
    )
  }

  marks
}

view Teeth(setup: Setup, bend: Bend) {
  <polygon class="teeth" points={teeth(setup, bend)}/>
  for from_tip in [7.0, setup.strip.length - 7.0] key from_tip.to_fixed(0) {
    at = on_top(setup, bend, from_tip, 0.5)
    <ellipse class="hole" cx={at.x} cy={at.y} rx="2.4" ry="1.4"/>
  }
}

fn teeth(setup: Setup, bend: Bend) -> Text {
  front = -setup.strip.width / 2.0
  var tips = List<Point>(), roots = List<Point>()
  for tooth in 5..96 {
    from_tip = F64(tooth) * 3.0
    tips.extend([on_top(setup, bend, from_tip, front), on_top(setup, bend, from_tip, front - 3.5)])
    roots.push(on_top(setup, bend, from_tip, front + 3.0))
  }

  polygon(tips + roots.reversed())
}

fn hollow(setup: Setup, bend: Bend) -> Text {
  middle = setup.strip.bowl / 2.0
  polygon(List.filled_by(32, i => {
    angle = pi * F64(i) / 16.0
    on_top(setup, bend, middle + (middle - 3.0) * angle.cos(), 15.5 * angle.sin())
  }))
}
