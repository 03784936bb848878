// When the page looks at the strip, and how far it moves the strip itself while there's no sound.
import tab
import ./desk
import ./frames { seconds_between }
import ./orders
import ./speaker
import ../rules/motion { ticks_a_second }

// How often a hidden tab looks at its recording. A browser may stretch that to a second.
const hidden_look_gap = 250ms

// Why the page has woken to look. Its own time passes only with frames, so in a hidden tab a silent
// strip waits.
pub type Wakeup = frame(seconds: F64) | while_hidden

var last_frame = 0.0

live is_busy = desk.is_moving() or not orders.commands.is_empty()

// A hidden tab gets no frames, but its commands still have to be obeyed, and a recording that the
// audio thread goes on with has to be kept when it ends.
live is_needed_unseen = not tab.visible
  and (not orders.commands.is_empty() or (desk.deck.mode == :recording and speaker.is_wanted))

// Waits until there's something to do.
pub fn next_wakeup() -> Wakeup {
  await until @is_busy
  await race(
    () => {
      now = await Window.next_frame()
      Wakeup.frame(seconds_between(replace(edit @last_frame, now), now))
    },
    () => {
      await until @is_needed_unseen
      if orders.commands.is_empty() { await sleep(hidden_look_gap) }
      Wakeup.while_hidden
    },
  )
}

pub fn play_silently() {
  loop { move_silently(await next_wakeup()) }
}

pub fn move_silently(wakeup: Wakeup) {
  // A twang waits for a speaker that's waking up, so that its first slaps aren't lost.
  if wakeup is :frame(seconds) and not speaker.wake.running {
    desk.run_for((seconds * F64(ticks_a_second)).round().to_int_clamped())
  } else if not orders.commands.is_empty() {
    desk.run_for(0)
  }
}
