// The slow-motion camera. While the strip swings, it keeps up by skipping whole cycles. Afterward
// it replays the twang from the start, and skips nothing.
import ./desk
import ./frames { each_frame }
import ./sharing
import ../rules/film { phase_of }
import ../rules/motion { ticks_a_second }
import ../rules/pitch { pitch }

// The strip is slowed to this many cycles a second, whatever its pitch.
const shown_hertz = 0.8

// The tick of the film that's showing. It moves by a fraction of a tick when the pitch is high.
var playhead = 0.0

// A page that's opened by a link keeps still until it's played.
pub var is_paused = prefers_stillness() or sharing.sent is not none

pub live is_live = desk.strip.state == :swinging and not @is_paused
pub live moment = @playhead.to_int_clamped(0, desk.film.ticks)
pub live shown = if desk.strip.state == :held { desk.strip } else { desk.film.between(@playhead) }
pub live slowdown = pitch(@shown.setup) / shown_hertz

live twang = desk.strip.twangs

fn prefers_stillness() -> Bool { Window.matches_media("(prefers-reduced-motion: reduce)") }

pub fn pause_or_play() { @is_paused = not @is_paused }

pub fn scrub_to(tick: Int) {
  @is_paused = true
  @playhead = F64(tick)
}

// After the last slap, this goes back to the first.
pub fn show_next_slap() {
  @is_paused = true
  @playhead = desk.film.next_slap(@playhead) else desk.film.next_slap(0.0) else 0.0
}

task start_each_twang {
  restart on @twang

  if @twang == 0 { return }
  @playhead = 0.0
  if not prefers_stillness() { @is_paused = false }
}

task follow_live {
  run while @is_live
  restart on @twang

  var phase = phase_of(desk.film.frames[0])
  await each_frame(seconds => {
    phase = (phase + seconds * shown_hertz).floor_mod(1.0)
    @playhead = desk.film.latest_at_phase(phase)
  })
}

task replay {
  run while not @is_live and not @is_paused

  await each_frame(seconds => {
    @playhead += seconds * F64(ticks_a_second) / @slowdown
    if @playhead > F64(desk.film.ticks) { @playhead = 0.0 }
  })
}

// The live view stops at the end of the film, with nothing left to show.
task rewind_after_twang {
  restart on @is_live

  if not @is_live and not @is_paused { @playhead = 0.0 }
}
