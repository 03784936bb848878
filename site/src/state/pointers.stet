// What each pointer is doing to the things on the desk. Points are in the scene's millimeters, with
// y running down the screen.
import ./loads { Load }
import ./orders
import ./speaker
import ../rules/setup { farthest_place }
import ../rules/pitch { Half }
import ../rules/shape { Bend, Point, fraction, travel }

// A press that moves less than this is a tap.
const tap_distance = 4.0

// A short strip bends so little that a pointer couldn't control it at its true size.
const shortest_pull = 22.0

// When a pull goes this far past a full bend, the tip slips off.
const slips_at = 1.3

// A load that's carried settles on the strip when it's this near: above and below the desk's top,
// past the tip, and behind the farthest place that it can go.
const settles_above = 35.0
const settles_below = 18.0
const settles_past_tip = 15.0
const settles_behind = 30.0

// What a press takes hold of. In the scene, each has a zone or a picture of the same name.
pub type Part =
  // It can be tapped, pulled or slid.
  | free_end
  // The blackboard around that is the same, except that a finger going up or down scrolls the page.
  | near_free_end
  // The strip's other end and the wood around it, which slide it.
  | shaft
  | hand
  | load(Load)

type Grip =
  // The free end can be tapped, pulled or slid, and the first movement says which.
  | undecided(from: Point, can_pull: Bool)
  | scrolling
  | pulling(from_y: F64)
  | sliding(offset: F64)
  | holding(offset: F64)
  // A load can be tapped or carried.
  | touching(load: Load, from: Point)
  | carrying(load: Load, at: Point)

var grips = Map<Int, Grip>()

pub fn press(pointer: Int, part: Part, at: Point, is_finger: Bool) {
  // A grip remembers exactly where the strip or the finger was beside the pointer.
  claim if part == :hand {
    identical(@grips.get(pointer), some(:holding(orders.arranged.hold + at.x)))
  }

  claim if part == :shaft {
    identical(@grips.get(pointer), some(:sliding(orders.arranged.overhang - at.x)))
  }

  @grips[pointer] = match part {
    :free_end => :undecided(at, can_pull: true)
    :near_free_end => :undecided(at, can_pull: not is_finger)
    :shaft => sliding_from(at)
    :hand => :holding(orders.arranged.hold + at.x)
    :load(load) => :touching(load, at)
  }
}

// Where a load is, if it's being carried.
pub fn carried_to(load: Load) -> Point? {
  for _, grip in @grips {
    if grip is :carrying(carried, at) and carried == load { return at }
  }

  none
}

fn sliding_from(at: Point) -> Grip {
  claim result is :sliding(offset) and identical(offset, orders.arranged.overhang - at.x)

  :sliding(orders.arranged.overhang - at.x)
}

pub fn move(pointer: Int, to: Point) {
  // A dragged strip or finger goes just where the pointer takes it, with no rounding.
  claim if old @grips.get(pointer) is some(:sliding(offset)) {
    orders.arranged == (old orders.arranged).slid_to(to.x + offset)
      and identical(@grips, old @grips)
  }

  claim if old @grips.get(pointer) is some(:holding(offset)) {
    orders.arranged == (old orders.arranged).held_at(offset - to.x)
      and identical(@grips, old @grips)
  }

  if @grips.get(pointer) is some(:undecided(from, can_pull)) {
    @grips[pointer] = decide(from, to, can_pull)
  }

  match @grips.get(pointer) else return {
    :undecided(_, _) | :scrolling => {}
    :pulling(from_y) => pull(pointer, to.y - from_y, to)
    :sliding(offset) => orders.slide_to(to.x + offset)
    :holding(offset) => orders.arrange(orders.arranged.held_at(offset - to.x))
    :touching(load, from) => if not is_tap(from, to) { carry(pointer, load, to) }
    :carrying(load, _) => carry(pointer, load, to)
  }
}

fn is_tap(from: Point, to: Point) -> Bool { (to.x - from.x).hypot(to.y - from.y) < tap_distance }

fn carry(pointer: Int, load: Load, to: Point) {
  @grips[pointer] = :carrying(load, to)
  from_tip = orders.arranged.overhang - to.x
  if -settles_above < to.y < settles_below
      and -settles_past_tip < from_tip < farthest_place + settles_behind {
    loads.put_at(load, from_tip)
  } else {
    loads.set_on(load, false)
  }
}

fn decide(from: Point, to: Point, can_pull: Bool) -> Grip {
  if is_tap(from, to) { return :undecided(from, can_pull) }
  (across, down) = ((to.x - from.x).abs(), (to.y - from.y).abs())
  if across > 1.5 * down { return sliding_from(from) }
  if can_pull { :pulling(from.y) } else { :scrolling }
}

// Once the tip has slipped off, the same drag slides the strip. So one stroke can make the swoop.
// It doesn't slip while the browser would keep that twang from being heard.
fn pull(pointer: Int, distance: F64, at: Point) {
  half = if distance >= 0.0 { Half.down } else { Half.up }
  share = distance.abs() / max(travel(orders.arranged, half), shortest_pull)
  orders.pull(Bend { half, amount: fraction(share) })
  if share > slips_at and not speaker.waits_for_lift {
    orders.release()
    @grips[pointer] = sliding_from(at)
  }
}

pub fn lift(pointer: Int) {
  match @grips.swap_remove(pointer) else return {
    :undecided(_, _) => orders.twang()
    :pulling(_) => orders.release()
    :touching(load, _) => loads.set_on(load, not loads.is_on(load))
    else => {}
  }
}

// An interrupted pull eases the strip back, without a twang.
pub fn cancel(pointer: Int) {
  if @grips.swap_remove(pointer) is some(:pulling(_)) { orders.hush() }
}

task let_go_on_leaving {
  loop {
    await Window.wait_for(["blur"])
    for pointer in @grips.keys() { cancel(pointer) }
  }
}
