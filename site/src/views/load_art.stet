// The putty and the coin. Each is drawn standing on the origin.
import ./drawing { coordinates }
import ../rules/motion { Motion }
import ../rules/setup { Place, Setup }
import ../rules/shape { Point, height }

pub const coin_radius = 11.0

pub fn putty_radius(grams: F64) -> F64 { 5.0 * grams.cbrt() }

// The transform that stands something on the strip, tilted with it and raised by `lift`.
pub fn standing_on(strip: Motion, place: Place, lift: F64) -> Text {
  (setup, bend) = (strip.setup, strip.bend())
  x = setup.overhang - place
  slope = (height(setup, bend, x + 1.0) - height(setup, bend, x - 1.0)) / 2.0
  at = Point { x, y: -(height(setup, bend, x) + setup.strip.thickness + lift) }
  "translate({coordinates(at)}) rotate({(-slope.atan().to_degrees()).to_fixed(2)})"
}

// The coin is raised by its hop, and by any putty that's in its way.
pub fn coin_lift(strip: Motion, place: Place) -> F64 {
  strip.coin.hop + putty_under(strip.setup, place)
}

fn putty_under(setup: Setup, place: Place) -> F64 {
  putty = setup.putty else return 0.0
  radius = putty_radius(putty.grams)
  gap = max((putty.place - place).abs() - coin_radius, 0.0)
  max(radius * radius - gap * gap, 0.0).sqrt()
}

// From above, the front of its base can be seen too.
pub view PuttyArt(grams: F64, is_from_above: Bool) {
  <g class="putty" transform="scale({putty_radius(grams) / 10.0})">
    <path d="M-10 0C-11 -5 -7 -8.5 -3 -9.3S3 -10.5 6 -8S11 -3 10 0Q0 {if is_from_above { 7 } else { 0 }} -10 0Z"/>
    <path class="shine" d="M-6 -4.5q1.5 -2.8 5 -3M2 -3.5q2 1.4 4 -0.4"/>
  </g>
}

pub view CoinArt(is_from_above: Bool) {
  <g class="coin">
    if is_from_above {
      <ellipse class="rim" rx={coin_radius} ry="5.6"/>
      <ellipse class="face" cy="-1.8" rx={coin_radius} ry="5.6"/>
      <ellipse class="stamp" cy="-1.8" rx="8.4" ry="4.1"/>
      <path class="stamp" d="M-2 -3l3 -1l-1.5 4.4m-2 0h4"/>
    } else {
      <rect class="face" x={-coin_radius} y="-2" width={2.0 * coin_radius} height="2" rx="0.4"/>
    }
  </g>
}
