// T or a digit twangs the strip, and the left and right arrows slide it while they're held.
import ./frames { each_frame }
import ./orders
import ../rules/shape { Bend, fraction }

var is_left_down = false
var is_right_down = false

live direction = (if @is_right_down { 1.0 } else { 0.0 }) - (if @is_left_down { 1.0 } else { 0.0 })

pub fn key_down(event: KeyEvent) {
  if event.ctrl or event.meta or event.alt { return }
  match event.key {
    "t" | "T" => if not event.repeat { orders.twang() }
    "ArrowLeft" => @is_left_down = true
    "ArrowRight" => @is_right_down = true
    else => {
      bend = bend_for(event) else return
      if not event.repeat { orders.twang(bend: bend) }
    }
  }

  event.prevent_default()
}

// A digit pulls the tip by that many ninths, so 0 only catches it. Shift lifts it instead, and
// changes what the key types, so this goes by where the key is.
fn bend_for(event: KeyEvent) -> Bend? {
  ninths = try (event.code.strip_prefix("Digit") else event.key).to_int()
  Bend { half: if event.shift { :up } else { :down }, amount: fraction(F64(ninths) / 9.0) }
}

pub fn key_up(event: KeyEvent) {
  if event.key == "ArrowLeft" { @is_left_down = false }
  if event.key == "ArrowRight" { @is_right_down = false }
}

// A slider that has the focus needs the arrows for itself.
pub fn keep_arrows(event: KeyEvent) {
  if event.key.starts_with("Arrow") { event.stop_propagation() }
}

// It starts slowly, so that a tap makes a fine adjustment. The speed is a share of the overhang,
// which makes the pitch rise evenly.
task slide {
  run while @direction != 0.0
  restart on @direction

  var held_for = 0.0
  await each_frame(seconds => {
    held_for += seconds
    speed = min(0.1 + 3.0 * held_for, 1.0)
    orders.slide_to(orders.arranged.overhang * (@direction * speed * seconds).exp())
  })
}

// A key that's let go in another window is never reported.
task let_go_on_leaving {
  loop {
    await Window.wait_for(["blur"])
    (@is_left_down, @is_right_down) = (false, false)
  }
}
