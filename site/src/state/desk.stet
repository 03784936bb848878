// What's on the desk now, and the orders that are on their way to it.
import ../rules/motion { Motion, Order, ticks_a_second }
import ../rules/setup { Setup }
import ../rules/shape { Bend }

const flick = Bend { half: :down, amount: 0.9 }

// What the player has asked for. A swinging strip takes a moment to glide there.
pub var arranged = Setup {}

pub var strip = Motion(Setup {})
var orders: List<Order> = []

live is_busy = @strip.state == :swinging or not @orders.is_empty()

pub fn arrange(wanted: Setup) {
  @arranged = wanted
  @orders.push(:arrange(wanted))
}

pub fn slide_to(overhang: F64) { arrange(@arranged.slid_to(overhang)) }

pub fn twang() { @orders.extend([:pull(flick), :release]) }

task keep_time {
  run while @is_busy

  var last_frame = await Window.next_frame()
  loop {
    now = await Window.next_frame()
    advance((now - last_frame) / 1000.0)
    last_frame = now
  }
}

fn advance(seconds: F64) {
  var moved = @strip

  // A hidden tab gets no frames, so a long gap counts as a short one.
  ticks = (seconds * F64(ticks_a_second)).round().to_int_clamped(0, ticks_a_second / 4)
  for _ in 0..ticks { _ = moved.step() }
  for order in @orders { moved.obey(order) }
  @orders.clear()
  @strip = moved
}
