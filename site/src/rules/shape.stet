// The shape of a bent strip, seen from the side. The desk's edge is at the origin, x runs out from
// it and y runs up, so the wood is wherever x and y are both below zero.
import ./pitch { Half, free_length, share_of_bend }
import ./setup { Setup, within }
import ./strips { Strip, bowl_depth }

// The tip can be pulled down by this share of the overhang.
const deepest_dip = 0.24

const tail_segments = 48
const lifting_segments = 16
const air_segments = 72

pub type Fraction = F64 where 0.0 <= it <= 1.0

pub fn fraction(value: F64) -> Fraction { within(value, 0.0, 1.0) }

// Which way the strip is bent, and by what share of the most that it can be.
pub data Bend { half: Half = :down, amount: Fraction = 0.0 }

pub data Point { x: F64, y: F64 }

// How far the tip goes at a full bend. The longer length is softer, so the energy that the strip
// stores on the way down carries it farther up.
pub fn travel(setup: Setup, half: Half) -> F64 {
  claim 0.0 <= result <= 1000.0

  ratio = free_length(setup, half) / setup.overhang
  deepest_dip * setup.overhang * ratio * ratio.sqrt()
}

// The finger or the desk's edge pins everything behind it.
pub fn clamped_at(setup: Setup, half: Half) -> F64 {
  if half == :up { -setup.hold } else { 0.0 }
}

// The height of the strip's line at x.
pub fn height(setup: Setup, bend: Bend, x: F64) -> F64 {
  require -300.0 <= x <= 300.0
  claim if x <= 0.0 { result >= 0.0 }

  if x <= clamped_at(setup, bend.half) { return 0.0 }

  share = share_of_bend(setup.overhang - x, free_length(setup, bend.half))
  distance = travel(setup, bend.half) * bend.amount * share
  if bend.half == :up { distance } else { -distance }
}

// How far the bottom of a spoon's bowl hangs below the strip's line.
pub fn belly(strip: Strip, from_tip: F64) -> F64 {
  claim if from_tip >= strip.bowl { result == 0.0 }
  claim result >= 0.0

  if not (0.0 < from_tip < strip.bowl) { return 0.0 }
  along = from_tip / strip.bowl
  4.0 * bowl_depth * along * (1.0 - along)
}

fn point_under(setup: Setup, bend: Bend, x: F64) -> Point {
  require -300.0 <= x <= 300.0
  claim result.x == x
  claim if x <= 0.0 { result.y >= 0.0 }

  Point { x, y: height(setup, bend, x) - belly(setup.strip, setup.overhang - x) }
}

// A straight line misses the wood if all of it is above the desk, or all of it is past the edge.
// It isn't enough for its two ends to be clear, since it could cut the corner between them.
pub spec fn misses_wood(from: Point, to: Point) -> Bool {
  (from.y >= 0.0 and to.y >= 0.0) or (from.x >= 0.0 and to.x >= 0.0)
}

// The strip's underside from its tail to its tip, as points to be joined by straight lines.
pub fn underside(setup: Setup, bend: Bend) -> List<Point> {
  claim every i in 1..result.size { misses_wood(result[i - 1], result[i]) }
  claim result.size > 2
  claim result[0].x == setup.overhang - setup.strip.length
  claim result[result.size - 1].x == setup.overhang

  // It has a point at each of the two places that it bends from, so either length can be drawn.
  claim any point in result { point.x == -setup.hold }
  claim any point in result { point.x == 0.0 }

  tail = setup.overhang - setup.strip.length
  var pinned: List<Point> = [point_under(setup, bend, tail)]
  for i in reverse 1..tail_segments {
    invariant every point in pinned { point.y >= 0.0 }

    behind_finger = (tail + setup.hold) * F64(i) / F64(tail_segments)
    pinned.push(point_under(setup, bend, behind_finger - setup.hold))
  }

  var lifting: List<Point> = [point_under(setup, bend, -setup.hold)]
  for i in reverse 1..lifting_segments {
    invariant every point in lifting { point.y >= 0.0 }

    lifting.push(point_under(setup, bend, -setup.hold * F64(i) / F64(lifting_segments)))
  }

  var in_air = List<Point>()
  for i in 1..air_segments {
    invariant every point in in_air { point.x >= 0.0 }

    in_air.push(point_under(setup, bend, setup.overhang * F64(i) / F64(air_segments)))
  }

  (edge, tip) = (point_under(setup, bend, 0.0), point_under(setup, bend, setup.overhang))
  pinned + lifting + [edge] + in_air + [tip]
}
